#!/usr/bin/env python3
"""Floods the server with more searches than it can finish, and waits for them to run out of time.
After `stet build`, run this from the project's top:

    DATA=$(mktemp -d) PORT=8091 PROGRAM=tmp/main kit/bin/with-database slow/hardest_search.py
"""
import json
import sys
import time
from pathlib import Path

sys.path.append(str(Path(__file__).parent.parent / "test"))
from harness import beside_a_colleague, run, scarce_polyglots, send_search, span, timed

TIME_LIMIT = 30
LEEWAY = 2  # The client's clock also counts connecting, and reading the reply.


def hardest_searches(clerk):
    """Whether one of these searches finishes in time depends on the machine. But a clerk's run two at
    once, and waiting counts, so most of 600 run out of time even if each takes only a second."""
    number = scarce_polyglots(clerk, span(6000, 200))

    def runs_out_of_time():
        start = time.monotonic()
        status, text = send_search(clerk, number, 6000)
        seconds = time.monotonic() - start
        assert seconds < TIME_LIMIT + LEEWAY, (status, seconds)
        if status == 200:
            assert [item["status"] for item in json.loads(text)["items"]] == ["short_handed"] * 20
        else:
            assert status == 504 and seconds >= TIME_LIMIT, (status, seconds)
        return status == 504

    with timed("most of 600 searches for that hearing run out of time, while another clerk works"):
        assert sum(beside_a_colleague(600, runs_out_of_time)) > 500


run(hardest_searches)
