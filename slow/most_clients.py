#!/usr/bin/env python3
"""Tries the most clients against the most parties. Declaring them takes too long for the gate, so
after `stet build`, run this from the project's top:

    DATA=$(mktemp -d) PORT=8091 PROGRAM=tmp/main kit/bin/with-database slow/most_clients.py
"""
import sys
from pathlib import Path

sys.path.append(str(Path(__file__).parent.parent / "test"))
from harness import ADMIN, add_interpreter, booked, call, hearing, run, span, timed


def most_clients_and_parties(clerk):
    """These names are as long as they may be, and only their last words tell them apart."""
    common = " ".join(first + second for first in "bdfghjkm" for second in "aeiouyxz")
    call(ADMIN, "POST", "/languages", {"code": "quc", "name": "K'iche'", "is_signed": False}, 201)
    number = add_interpreter([("quc", "en")])

    def declare(party):
        call(ADMIN, "POST", f"/interpreters/{number}/work", {"party": party, "kind": "private"}, 201)

    with timed("9,999 private clients are declared"):
        for n in range(9999):
            declare(f"{common} cl-{n:05}")

    parties = [f"{common} pa-{n:05}" for n in range(300)]
    request = hearing([["quc"]] * 100, span(0, 1), parties=parties[:200])
    for person, name in zip(request["participants"], parties[200:]):
        person.update(name=name, role="party")
    with timed("none of them is one of 300 parties"):
        shown = call(clerk, "POST", "/hearings", request, 201)
    assert booked(shown) == [number]

    with timed("a search and a move find the same"):
        found = call(clerk, "POST", f"/hearings/{shown['id']}/times", {"windows": [span(0, 200)], "limit": 20})
        assert booked(call(clerk, "POST", f"/hearings/{shown['id']}/move", found["items"][-1])) == [number]

    with timed("the 10,000th is"):
        declare("00299, Pa")
    assert call(clerk, "GET", f"/hearings/{shown['id']}")["status"] == "unserved"


run(most_clients_and_parties)
