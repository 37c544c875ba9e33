"""Helpers for the scripts here and in slow/. `run` starts two copies of the built server on one
database, signs up 2,000 interpreters, and gives each scene a clerk."""
import http.client
import json
import os
import random
import secrets
import subprocess
import threading
import time
from concurrent.futures import ThreadPoolExecutor
from contextlib import contextmanager
from datetime import datetime, timedelta, timezone

ADMIN = secrets.token_hex(16)
PORTS = [int(os.environ["PORT"]), int(os.environ["PORT"]) + 1]
TOMORROW = datetime.now(timezone.utc).replace(microsecond=0) + timedelta(days=1)
RARE = [f"rare-{n}".ljust(35, "x") for n in range(200)]
SEARCHED = 7000  # From this hour on, everyone's hours differ.
rng, hours_rng = random.Random(1), random.Random(2)


def send(token, method, path, body=None, port=None):
    connection = http.client.HTTPConnection("127.0.0.1", port or random.choice(PORTS), timeout=60)
    headers = {"authorization": f"Bearer {token}", "content-type": "application/json"}
    connection.request(method, path, body and json.dumps(body), headers)
    reply = connection.getresponse()
    text = reply.read()
    connection.close()
    return reply.status, text


def call(token, method, path, body=None, status=200, port=None):
    got, text = send(token, method, path, body, port)
    assert got == status, (method, path, got, text[:300])
    return json.loads(text) if text.startswith(b"{") else None


def at_once(function, items, threads=4):
    with ThreadPoolExecutor(threads) as pool:
        return list(pool.map(function, items))


@contextmanager
def timed(label):
    start = time.monotonic()
    yield
    print(f"{time.monotonic() - start:6.2f} s  {label}", flush=True)


def span(start, hours):
    ends = [(TOMORROW + timedelta(hours=hour)).isoformat() for hour in (start, start + hours)]
    return {"starts_at": ends[0], "ends_at": ends[1]}


def own_hours(start):
    """Returns most of the 200 hours from `start`, and a different part each time."""
    return span(start + hours_rng.uniform(0, 40), hours_rng.uniform(120, 160))


def add_account(**fields):
    number = call(ADMIN, "POST", "/accounts", fields, 201)["id"]
    return number, call(ADMIN, "POST", f"/accounts/{number}/token", status=201)["token"]


def listing(pairs, times):
    skills = [
        {"from": source, "to": target, "credential": "certified"}
        for a, b in pairs
        for source, target in [(a, b), (b, a)]
    ]
    return {"has_video": True, "skills": skills, "availability": times}


def add_interpreter(pairs, when=span(0, 5000), also=()):
    number = call(ADMIN, "POST", "/accounts", {"name": "Ann", "role": "interpreter"}, 201)["id"]
    call(ADMIN, "PUT", f"/interpreters/{number}", listing(pairs, [when, *also]), 204)
    return number


def hearing(languages, when, name="Wen", parties=("Acme",)):
    people = [
        {"name": name, "role": "witness", "speaks": own, "understands": own, "has_video": True}
        for own in languages
    ]
    return {
        "case_name": name, "time": when, "has_video": True, "parties": parties, "participants": people
    }


def booked(shown):
    return [person["id"] for person in shown["interpreters"]]


def requesting(clerk, number, interpreter):
    shown = call(clerk, "GET", f"/hearings/{number}")
    notice = {field: shown[field] for field in ["case_name", "time", "has_video", "parties", "participants"]}
    return call(clerk, "PUT", f"/hearings/{number}", dict(notice, requested_interpreter=interpreter))


def send_search(clerk, number, start):
    wanted = {"windows": [span(start + 2 * n, 2) for n in range(100)], "minutes": 120, "limit": 20}
    return send(clerk, "POST", f"/hearings/{number}/times", wanted, PORTS[0])


def search(clerk, number):
    status, text = send_search(clerk, number, SEARCHED)
    assert status == 200, (status, text[:300])
    return json.loads(text)


def scarce_polyglots(clerk, when=span(6000, 8)):
    """Seating has most to search when everyone needs a relay, and too few people can do many."""
    own, shared = RARE[:150], RARE[150:]
    for _ in range(100):
        add_interpreter([(rng.choice(own), rng.choice(shared)) for _ in range(50)], when)
    for _ in range(30):
        add_interpreter([(code, "en") for code in rng.sample(shared, 25)], when)
    with timed("100 relays among 130 polyglots"):
        shown = call(clerk, "POST", "/hearings", hearing([rng.sample(own, 5) for _ in range(100)], when), 201)
    assert shown["status"] == "short_handed"
    return shown["id"]


def beside_a_colleague(count, long_search):
    """Sends searches all at once, while another clerk of that court uses the same copy of the server."""
    other = add_account(name="Dov", role="clerk", court_id=1)[1]
    with ThreadPoolExecutor(count) as pool:
        searches = [pool.submit(long_search) for _ in range(count)]
        while not all(each.done() for each in searches):
            request = hearing([["es"]], span(SEARCHED + 100, 2))
            number = call(other, "POST", "/hearings", request, 201, PORTS[0])["id"]
            call(other, "POST", f"/hearings/{number}/move", search(other, number)["items"][-1], port=PORTS[0])
            call(other, "DELETE", f"/hearings/{number}", status=204, port=PORTS[0])
            time.sleep(0.2)
        return [each.result() for each in searches]


def set_up():
    for code in ["en", "es", "fr", "mam"] + RARE:
        call(ADMIN, "POST", "/languages", {"code": code, "name": code, "is_signed": False}, 201)
    policy = {"credentials": ["certified"], "partners_after_minutes": 60, "team_size": 4}
    court = call(ADMIN, "POST", "/courts", {"name": "Alder", "language": "en", "policy": policy}, 201)
    with timed("2,000 interpreters list their skills"):
        common = [[("es", "en")]] * 1500
        rare = [[(rng.choice(RARE), rng.choice(["en", "es", "es"])) for _ in range(3)] for _ in range(500)]
        for pairs in common + rare:
            add_interpreter(pairs, also=[own_hours(SEARCHED)])
    return add_account(name="Cleo", role="clerk", court_id=court["id"])[1]


def wait_for(port):
    for _ in range(300):
        try:
            return call(ADMIN, "GET", "/healthz", port=port)
        except (OSError, AssertionError):
            time.sleep(0.1)
    raise SystemExit("the server didn't start")


def run(*scenes):
    servers = []
    try:
        for port in PORTS:
            settings = dict(os.environ, PORT=str(port), ADMIN_TOKEN=ADMIN)
            log = open(f"server-{port}.log", "w")
            servers.append(subprocess.Popen([os.environ["PROGRAM"]], env=settings, stderr=log, stdout=log))
            wait_for(port)
        clerk = set_up()
        for scene in scenes:
            scene(clerk)
    finally:
        for server in servers:
            server.terminate()
            server.wait()
