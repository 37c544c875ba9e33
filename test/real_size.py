#!/usr/bin/env python3
"""Runs two copies of the built server on one database, with thousands of interpreters, clerks who
race each other, and the largest requests that the limits allow."""
import threading
import time
from concurrent.futures import ThreadPoolExecutor
from contextlib import contextmanager
from datetime import datetime, timedelta, timezone

from harness import (
    ADMIN, RARE, add_account, add_interpreter, at_once, booked, call, hearing, listing, requesting,
    rng, run, scarce_polyglots, span, timed,
)


def clerks_race(clerk):
    french = [add_interpreter([("fr", "en")]) for _ in range(20)]
    with timed("24 hearings race for 20 interpreters"):
        request = hearing([["fr"]], span(0, 1))
        shown = at_once(lambda _: call(clerk, "POST", "/hearings", request, 201), range(24), 24)
    assert sorted(number for each in shown for number in booked(each)) == french


def around_now(before, after):
    now = datetime.now(timezone.utc)
    ends = [(now + timedelta(seconds=offset)).isoformat() for offset in (-before, after)]
    return {"starts_at": ends[0], "ends_at": ends[1]}


def stand_ins_race(clerk):
    team = [add_interpreter([("fr", "en")], around_now(0, 7200)) for _ in range(4)]
    earlier = call(clerk, "POST", "/hearings", hearing([["fr"]], around_now(7200, 5)), 201)
    time.sleep(5)
    with timed("12 hearings that have begun race for 4 who have just come free"):
        request = hearing([["fr"]], around_now(600, 600))
        shown = at_once(lambda _: call(clerk, "POST", "/hearings", request, 201), range(12), 12)
    assert sorted(number for each in shown for number in booked(each)) == team
    assert booked(call(clerk, "GET", f"/hearings/{earlier['id']}")) == team


def largest_hearing(clerk):
    names = [chr(0x20000 + n) * 200 for n in range(200)]
    for label, languages in [
        ("100 people, each with a rare language", [[code] for code in RARE[:100]]),
        ("100 people, each with five", [rng.sample(RARE, 5) for _ in range(100)]),
    ]:
        with timed(label):
            shown = call(clerk, "POST", "/hearings", hearing(languages, span(2, 8), names[0], names), 201)
        assert not shown["report"]["unserved"] and len(booked(shown)) > 100
        call(clerk, "DELETE", f"/hearings/{shown['id']}", status=204)


def hardest_request(clerk, when=span(6000, 8)):
    """No usual relay goes through German, so people are shared out twice, or thrice given a client."""
    number = scarce_polyglots(clerk, when)
    call(ADMIN, "POST", "/languages", {"code": "de", "name": "German", "is_signed": False}, 201)
    add_interpreter([(code, "de") for code in RARE[:50]], when)
    wanted = add_interpreter([("de", "en")], when)
    with timed("that hearing requests someone whose relay would lack its partners"):
        assert requesting(clerk, number, wanted)["request_outcome"] == "no_place"

    call(ADMIN, "POST", f"/interpreters/{wanted}/work", {"party": "Acme", "kind": "private"}, 201)
    with timed("and again, once a party is their client"):
        assert requesting(clerk, number, wanted)["request_outcome"] == "no_place"

    for _ in range(4):
        add_interpreter([(code, "de") for code in RARE[:50]], when)
        wanted = add_interpreter([("de", "en")], when)
    with timed("that hearing requests someone whose relay would have them"):
        assert requesting(clerk, number, wanted)["request_outcome"] == "booked"

    call(ADMIN, "POST", f"/interpreters/{wanted}/work", {"party": "Acme", "kind": "private"}, 201)
    with timed("and again, once a party is their client"):
        assert requesting(clerk, number, wanted)["request_outcome"] == "unavailable"


@contextmanager
def while_scheduling(clerk):
    """Has the clerk schedule other hearings, each of which has to be staffed too."""
    add_interpreter([("fr", "en")])
    done = threading.Event()

    def schedule():
        for hour in range(2000, 2600):
            request = hearing([["fr"]], span(hour, 1))
            assert call(clerk, "POST", "/hearings", request, 201)["status"] == "ready"
            if done.wait(0.2):
                return

    with ThreadPoolExecutor(1) as pool:
        scheduling = pool.submit(schedule)
        try:
            yield
        finally:
            done.set()
        scheduling.result()


def busy_interpreter_withdraws(clerk):
    number, token = add_account(name="Bo", role="interpreter")
    path = f"/interpreters/{number}"
    pairs = [("mam", "es")] + [("fr", code) for code in RARE[:49]]
    call(token, "PUT", path, listing(pairs, [span(20 + 2 * n, 1) for n in range(500)]), 204)
    with timed("300 relays through Spanish, one after another"):
        for n in range(300):
            shown = call(clerk, "POST", "/hearings", hearing([["mam"]], span(20 + 2 * n, 1)), 201)
            assert shown["status"] == "ready" and number in booked(shown)

    replacement = add_interpreter([("mam", "es")])
    with while_scheduling(clerk), timed("one conflict restaffs all 300, while a clerk works"):
        call(token, "POST", f"{path}/work", {"party": "ACME", "kind": "private"}, 201)
    assert call(token, "GET", f"{path}/bookings")["items"] == []
    assert replacement in booked(call(clerk, "GET", f"/hearings/{shown['id']}"))


run(clerks_race, stand_ins_race, largest_hearing, hardest_request, busy_interpreter_withdraws)
