#!/usr/bin/env python3
"""Searches 200 hours among 2,000 interpreters, and races moves, on two copies of the built server."""
import time

from harness import (
    ADMIN, RARE, SEARCHED, add_interpreter, at_once, beside_a_colleague, booked, call, hearing,
    own_hours, requesting, rng, run, search, send, span, timed,
)


def schedule(clerk, languages):
    return call(clerk, "POST", "/hearings", hearing(languages, span(SEARCHED + 100, 2)), 201)["id"]


def move_as_listed(clerk, number, item):
    shown = call(clerk, "POST", f"/hearings/{number}/move", item)
    kinds = [paths[side]["kind"] for paths in shown["paths"] for side in ("speak", "understand")]
    assert (shown["status"], kinds.count("relay")) == (item["status"], item["relays"])


def five_participants(clerk):
    """Fourteen people can't fill five teams, which is when the planner is at its slowest."""
    scarce = ["quc", "cak", "kek", "kjb", "ixl"]
    for code in scarce:
        call(ADMIN, "POST", "/languages", {"code": code, "name": code, "is_signed": False}, 201)
    for _ in range(14):
        add_interpreter([(code, "es") for code in scarce], own_hours(SEARCHED))

    def search_and_move(number, status, label):
        with timed(label):
            start = time.monotonic()
            items = search(clerk, number)["items"]
            assert time.monotonic() - start < 3
        assert [item["status"] for item in items] == [status] * 20
        move_as_listed(clerk, number, items[-1])

    for status, languages in [
        ("ready", [rng.sample(RARE, 4) + ["es"] for _ in range(5)]),
        ("short_handed", [[code] for code in scarce]),
    ]:
        number = schedule(clerk, languages)
        search_and_move(number, status, f"a search for five people, who would be {status}")
        requesting(clerk, number, add_interpreter([(languages[0][0], "en")], span(SEARCHED, 200)))
        search_and_move(number, status, "the same, requesting someone with a rare language")


def largest_hearing(clerk):
    number = schedule(clerk, [rng.sample(RARE, 5) for _ in range(100)])
    with timed("a search for 100 people, while another clerk works"):
        [found] = beside_a_colleague(1, lambda: search(clerk, number))
    assert len(found["items"]) == 20
    with timed("they're moved"):
        move_as_listed(clerk, number, found["items"][-1])

    wanted = add_interpreter([(code, "en") for code in RARE[:50]], span(SEARCHED, 200))
    with timed("they request someone, and are searched for and moved again"):
        assert wanted in booked(requesting(clerk, number, wanted))
        move_as_listed(clerk, number, search(clerk, number)["items"][-1])


def moves_race(clerk):
    french = [add_interpreter([("fr", "en")], span(0, 20)) for _ in range(4)]
    before = [call(clerk, "POST", "/hearings", hearing([["fr"]], span(n, 1)), 201) for n in range(12)]
    asked = {"time": span(15, 1), "status": "ready", "relays": 0}
    with timed("12 moves race for 4 interpreters"):
        replies = at_once(lambda old: send(clerk, "POST", f"/hearings/{old['id']}/move", asked), before, 12)
    assert sorted(status for status, _ in replies) == [200] * 4 + [409] * 8

    taken = []
    for old, (status, text) in zip(before, replies):
        shown = call(clerk, "GET", f"/hearings/{old['id']}")
        if status == 200:
            taken += booked(shown)
        else:
            assert shown == old and b"time_unavailable" in text
    assert sorted(taken) == french


run(five_participants, largest_hearing, moves_race)
