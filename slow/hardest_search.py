#!/usr/bin/env python3
"""Floods the server with searches that can't finish, and waits for them to run out of time. After
`stet build`, run this from the project's top:

    DATA=$(mktemp -d) PORT=8091 PROGRAM=tmp/main kit/bin/with-database slow/hardest_search.py
"""
import sys
from pathlib import Path

sys.path.append(str(Path(__file__).parent.parent / "test"))
from harness import beside_a_colleague, run, scarce_polyglots, search, span, timed


def hardest_searches(clerk):
    number = scarce_polyglots(clerk, span(6000, 200))
    with timed("600 searches for that hearing run out of time, while another clerk works"):
        beside_a_colleague(600, lambda: search(clerk, number, 6000, status=504))


run(hardest_searches)
