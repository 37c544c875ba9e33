#!/usr/bin/env python3
"""Runs two copies of the built server on one database, with thousands of interpreters, clerks who
race each other, and the largest requests that the limits allow."""
import http.client
import json
import os
import random
import secrets
import subprocess
import threading
import time
from concurrent.futures import ThreadPoolExecutor
from contextlib import contextmanager
from datetime import datetime, timedelta, timezone

ADMIN = secrets.token_hex(16)
PORTS = [int(os.environ["PORT"]), int(os.environ["PORT"]) + 1]
TOMORROW = datetime.now(timezone.utc).replace(microsecond=0) + timedelta(days=1)
RARE = [f"rare-{n}".ljust(35, "x") for n in range(200)]
SEARCHED = 7000  # From this hour on, everyone's hours differ.
rng, hours_rng = random.Random(1), random.Random(2)


def send(token, method, path, body=None, port=None):
    connection = http.client.HTTPConnection("127.0.0.1", port or random.choice(PORTS), timeout=60)
    headers = {"authorization": f"Bearer {token}", "content-type": "application/json"}
    connection.request(method, path, body and json.dumps(body), headers)
    reply = connection.getresponse()
    text = reply.read()
    connection.close()
    return reply.status, text


def call(token, method, path, body=None, status=200, port=None):
    got, text = send(token, method, path, body, port)
    assert got == status, (method, path, got, text[:300])
    return json.loads(text) if text.startswith(b"{") else None


def at_once(function, items, threads=4):
    with ThreadPoolExecutor(threads) as pool:
        return list(pool.map(function, items))


@contextmanager
def timed(label):
    start = time.monotonic()
    yield
    print(f"{time.monotonic() - start:6.2f} s  {label}", flush=True)


def span(start, hours):
    ends = [(TOMORROW + timedelta(hours=hour)).isoformat() for hour in (start, start + hours)]
    return {"starts_at": ends[0], "ends_at": ends[1]}


def own_hours(start):
    """Returns most of the 200 hours from `start`, and a different part each time."""
    return span(start + hours_rng.uniform(0, 40), hours_rng.uniform(120, 160))


def add_account(**fields):
    number = call(ADMIN, "POST", "/accounts", fields, 201)["id"]
    return number, call(ADMIN, "POST", f"/accounts/{number}/token", status=201)["token"]


def listing(pairs, times):
    skills = [
        {"from": source, "to": target, "credential": "certified"}
        for a, b in pairs
        for source, target in [(a, b), (b, a)]
    ]
    return {"has_video": True, "skills": skills, "availability": times}


def add_interpreter(pairs, when=span(0, 5000), also=()):
    number = call(ADMIN, "POST", "/accounts", {"name": "Ann", "role": "interpreter"}, 201)["id"]
    call(ADMIN, "PUT", f"/interpreters/{number}", listing(pairs, [when, *also]), 204)
    return number


def hearing(languages, when, name="Wen", parties=("Acme",)):
    people = [
        {"name": name, "role": "witness", "speaks": own, "understands": own, "has_video": True}
        for own in languages
    ]
    return {
        "case_name": name, "time": when, "has_video": True, "parties": parties, "participants": people
    }


def booked(shown):
    return [person["id"] for person in shown["interpreters"]]


def set_up():
    for code in ["en", "es", "fr", "mam"] + RARE:
        call(ADMIN, "POST", "/languages", {"code": code, "name": code, "is_signed": False}, 201)
    policy = {"credentials": ["certified"], "partners_after_minutes": 60, "team_size": 4}
    court = call(ADMIN, "POST", "/courts", {"name": "Alder", "language": "en", "policy": policy}, 201)
    with timed("2,000 interpreters list their skills"):
        common = [[("es", "en")]] * 1500
        rare = [[(rng.choice(RARE), rng.choice(["en", "es", "es"])) for _ in range(3)] for _ in range(500)]
        for pairs in common + rare:
            add_interpreter(pairs, also=[own_hours(SEARCHED)])
    return add_account(name="Cleo", role="clerk", court_id=court["id"])[1]


def clerks_race(clerk):
    french = [add_interpreter([("fr", "en")]) for _ in range(20)]
    with timed("24 hearings race for 20 interpreters"):
        request = hearing([["fr"]], span(0, 1))
        shown = at_once(lambda _: call(clerk, "POST", "/hearings", request, 201), range(24), 24)
    assert sorted(number for each in shown for number in booked(each)) == french


def around_now(before, after):
    now = datetime.now(timezone.utc)
    ends = [(now + timedelta(seconds=offset)).isoformat() for offset in (-before, after)]
    return {"starts_at": ends[0], "ends_at": ends[1]}


def stand_ins_race(clerk):
    team = [add_interpreter([("fr", "en")], around_now(0, 7200)) for _ in range(4)]
    earlier = call(clerk, "POST", "/hearings", hearing([["fr"]], around_now(7200, 5)), 201)
    time.sleep(5)
    with timed("12 hearings that have begun race for 4 who have just come free"):
        request = hearing([["fr"]], around_now(600, 600))
        shown = at_once(lambda _: call(clerk, "POST", "/hearings", request, 201), range(12), 12)
    assert sorted(number for each in shown for number in booked(each)) == team
    assert booked(call(clerk, "GET", f"/hearings/{earlier['id']}")) == team


def largest_hearing(clerk):
    names = [chr(0x20000 + n) * 200 for n in range(200)]
    for label, languages in [
        ("100 people, each with a rare language", [[code] for code in RARE[:100]]),
        ("100 people, each with five", [rng.sample(RARE, 5) for _ in range(100)]),
    ]:
        with timed(label):
            shown = call(clerk, "POST", "/hearings", hearing(languages, span(2, 8), names[0], names), 201)
        assert not shown["report"]["unserved"] and len(booked(shown)) > 100
        call(clerk, "DELETE", f"/hearings/{shown['id']}", status=204)


def scarce_polyglots(clerk, when=span(6000, 8)):
    """Seating has most to search when everyone needs a relay, and too few people can do many."""
    own, shared = RARE[:150], RARE[150:]
    for _ in range(100):
        add_interpreter([(rng.choice(own), rng.choice(shared)) for _ in range(50)], when)
    for _ in range(30):
        add_interpreter([(code, "en") for code in rng.sample(shared, 25)], when)
    with timed("100 relays among 130 polyglots"):
        shown = call(clerk, "POST", "/hearings", hearing([rng.sample(own, 5) for _ in range(100)], when), 201)
    assert shown["status"] == "short_handed"
    return shown["id"]


def requesting(clerk, number, interpreter):
    shown = call(clerk, "GET", f"/hearings/{number}")
    notice = {field: shown[field] for field in ["case_name", "time", "has_video", "parties", "participants"]}
    return call(clerk, "PUT", f"/hearings/{number}", dict(notice, requested_interpreter=interpreter))


def hardest_request(clerk, when=span(6000, 8)):
    """No usual relay goes through German, so people are shared out twice, or thrice given a client."""
    number = scarce_polyglots(clerk, when)
    call(ADMIN, "POST", "/languages", {"code": "de", "name": "German", "is_signed": False}, 201)
    add_interpreter([(code, "de") for code in RARE[:50]], when)
    wanted = add_interpreter([("de", "en")], when)
    with timed("that hearing requests someone whose relay would lack its partners"):
        assert requesting(clerk, number, wanted)["request_outcome"] == "no_place"

    call(ADMIN, "POST", f"/interpreters/{wanted}/work", {"party": "Acme", "kind": "private"}, 201)
    with timed("and again, once a party is their client"):
        assert requesting(clerk, number, wanted)["request_outcome"] == "no_place"

    for _ in range(4):
        add_interpreter([(code, "de") for code in RARE[:50]], when)
        wanted = add_interpreter([("de", "en")], when)
    with timed("that hearing requests someone whose relay would have them"):
        assert requesting(clerk, number, wanted)["request_outcome"] == "booked"

    call(ADMIN, "POST", f"/interpreters/{wanted}/work", {"party": "Acme", "kind": "private"}, 201)
    with timed("and again, once a party is their client"):
        assert requesting(clerk, number, wanted)["request_outcome"] == "unavailable"


@contextmanager
def while_scheduling(clerk):
    """Has the clerk schedule other hearings, each of which has to be staffed too."""
    add_interpreter([("fr", "en")])
    done = threading.Event()

    def schedule():
        for hour in range(2000, 2600):
            request = hearing([["fr"]], span(hour, 1))
            assert call(clerk, "POST", "/hearings", request, 201)["status"] == "ready"
            if done.wait(0.2):
                return

    with ThreadPoolExecutor(1) as pool:
        scheduling = pool.submit(schedule)
        try:
            yield
        finally:
            done.set()
        scheduling.result()


def busy_interpreter_withdraws(clerk):
    number, token = add_account(name="Bo", role="interpreter")
    path = f"/interpreters/{number}"
    pairs = [("mam", "es")] + [("fr", code) for code in RARE[:49]]
    call(token, "PUT", path, listing(pairs, [span(20 + 2 * n, 1) for n in range(500)]), 204)
    with timed("300 relays through Spanish, one after another"):
        for n in range(300):
            shown = call(clerk, "POST", "/hearings", hearing([["mam"]], span(20 + 2 * n, 1)), 201)
            assert shown["status"] == "ready" and number in booked(shown)

    replacement = add_interpreter([("mam", "es")])
    with while_scheduling(clerk), timed("one conflict restaffs all 300, while a clerk works"):
        call(token, "POST", f"{path}/work", {"party": "ACME", "kind": "private"}, 201)
    assert call(token, "GET", f"{path}/bookings")["items"] == []
    assert replacement in booked(call(clerk, "GET", f"/hearings/{shown['id']}"))


def wait_for(port):
    for _ in range(300):
        try:
            return call(ADMIN, "GET", "/healthz", port=port)
        except (OSError, AssertionError):
            time.sleep(0.1)
    raise SystemExit("the server didn't start")


def run(*scenes):
    servers = []
    try:
        for port in PORTS:
            settings = dict(os.environ, PORT=str(port), ADMIN_TOKEN=ADMIN)
            log = open(f"server-{port}.log", "w")
            servers.append(subprocess.Popen([os.environ["PROGRAM"]], env=settings, stderr=log, stdout=log))
            wait_for(port)
        clerk = set_up()
        for scene in scenes:
            scene(clerk)
    finally:
        for server in servers:
            server.terminate()
            server.wait()


if __name__ == "__main__":
    run(clerks_race, stand_ins_race, largest_hearing, hardest_request, busy_interpreter_withdraws)
