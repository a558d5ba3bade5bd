#!/usr/bin/env python3
"""Takes the largest drawing that the limits allow from its plan to its signature, and then races
two copies of the built server on one database."""
import json
import os
import secrets
import subprocess
import time
import urllib.error
import urllib.request
from concurrent.futures import ThreadPoolExecutor

ADMIN = secrets.token_hex(16)
PORTS = [int(os.environ["PORT"]), int(os.environ["PORT"]) + 1]
REQUIREMENTS, OPERATIONS, VALUES, MAX_BODY = 5000, 500, 200, 4 << 20


def call(token, path, body=None, port=PORTS[0]):
    data = None if body is None else json.dumps(body, ensure_ascii=False).encode()
    headers = {"authorization": f"Bearer {token}", "content-type": "application/json"}
    request = urllib.request.Request(f"http://127.0.0.1:{port}{path}", data, headers)
    try:
        with urllib.request.urlopen(request, timeout=60) as reply:
            return reply.status, reply.read()
    except urllib.error.HTTPError as refusal:
        return refusal.code, refusal.read()


def ok(token, path, body=None):
    status, reply = call(token, path, body)
    assert status in (200, 201), (path, status, reply)
    return json.loads(reply)


def wait_until_up(port):
    for _ in range(300):
        try:
            return call(ADMIN, "/healthz", port=port)
        except OSError:
            time.sleep(0.1)
    raise TimeoutError("the server didn't start")


def hire(role):
    account = ok(ADMIN, "/accounts", {"name": filled(role, 200), "roles": [role]})
    return ok(ADMIN, f"/accounts/{account['id']}/token", {})["token"]


def filled(text, size):
    """Pads with characters of four bytes, since the limits count characters."""
    return str(text).ljust(size, "\U0001F529")


def revision(number, operations, requirements):
    plan = {"operations": operations, "requirements": requirements}
    return {"revision": number, "drawing": "A", "reason": "ECO", "plan": plan}


def submission(numbers, reading):
    results = [{"requirement": n, "reading": reading, "gauge": filled("G", 200)} for n in numbers]
    return {"serial": filled("SN", 64), "reference": filled("IR", 200), "results": results}


def largest_drawing(engineer, inspector, writer):
    part = ok(engineer, "/parts", {"number": "CASE-1", "name": "Fan case"})
    revisions = f"/parts/{part['id']}/revisions"
    name = filled("", 200)
    operations = [
        {"code": str(n), "process": name, "tool": name, "factory": name} for n in range(OPERATIONS)
    ]
    numbers = [str(n) for n in range(REQUIREMENTS)]
    criterion = {"kind": "dimension", "nominal": 0, "plus": 9e9, "minus": 9e9, "unit": "in"}
    requirements = [
        {
            "number": n,
            "description": "d" * 420,
            "operation": str(int(n) % OPERATIONS),
            "criterion": criterion,
        }
        for n in numbers
    ]
    first = revision(1, operations, requirements)
    assert len(json.dumps(first, ensure_ascii=False).encode()) > MAX_BODY * 0.98
    ok(engineer, revisions, first)
    assert len(ok(writer, f"{revisions}/1/open")["open"]) == REQUIREMENTS

    # One submission has every line, and the rest replace those with the longest readings.
    short = {"kind": "measured", "values": [1], "unit": "mm"}
    whole = submission(numbers, short)
    for result in whole["results"]:
        del result["gauge"]
    saved = ok(inspector, f"{revisions}/1/submissions", whole)
    kept = ok(writer, f"/parts/{part['id']}/submissions/{saved['id']}")
    assert len(kept["results"]) == REQUIREMENTS
    long = {**short, "values": ["-1234567890.123456789"] * VALUES}
    for at in range(0, REQUIREMENTS, 700):
        ok(inspector, f"{revisions}/1/submissions", submission(numbers[at : at + 700], long))

    operations[0]["tool"] = "T-2"
    impact = ok(engineer, revisions, revision(2, operations, requirements))
    assert ok(writer, f"{revisions}/2/changes") == impact
    assert len(ok(writer, f"{revisions}/2/plan")["requirements"]) == REQUIREMENTS
    reopened = [line["requirement"]["number"] for line in ok(writer, f"{revisions}/2/open")["open"]]
    assert reopened == numbers[::OPERATIONS]
    assert call(writer, f"{revisions}/2/signature", {})[0] == 409

    ok(inspector, f"{revisions}/2/submissions", submission(reopened, long))
    ok(writer, f"{revisions}/2/signature", {})
    lines = ok(writer, f"{revisions}/2/report")["lines"]
    assert [line["requirement"]["number"] for line in lines] == numbers
    assert all(line["evidence"]["reading"] == long for line in lines)
    assert sum(line["is_carried_forward"] for line in lines) == REQUIREMENTS - len(reopened)


def race_a_failure_with_a_signature(engineer, inspector, writer, number):
    part = ok(engineer, "/parts", {"number": number, "name": "Pin"})
    revisions = f"/parts/{part['id']}/revisions"
    turn = {"code": "10", "process": "Turn", "tool": "T-1", "factory": "Wichita"}
    note = {"number": "1", "description": "No burrs", "operation": "10"}
    ok(engineer, revisions, revision(1, [turn], [{**note, "criterion": {"kind": "attribute"}}]))
    ok(inspector, f"{revisions}/1/submissions", submission(["1"], {"kind": "passed"}))

    failure = submission(["1"], {"kind": "failed"})
    with ThreadPoolExecutor(2) as pool:
        calls = [
            pool.submit(call, inspector, f"{revisions}/1/submissions", failure, PORTS[0]),
            pool.submit(call, writer, f"{revisions}/1/signature", {}, PORTS[1]),
        ]
    assert sorted(each.result()[0] for each in calls) == [201, 409]
    report = ok(writer, f"{revisions}/1/report")
    assert ("signature" in report) == (report["open_lines"] == 0)


servers = [
    subprocess.Popen(
        [os.environ["PROGRAM"]], env={**os.environ, "ADMIN_TOKEN": ADMIN, "PORT": str(port)}
    )
    for port in PORTS
]
try:
    for port in PORTS:
        wait_until_up(port)
    people = [hire(role) for role in ("engineer", "inspector", "writer")]
    largest_drawing(*people)
    for attempt in range(40):
        race_a_failure_with_a_signature(*people, f"PIN-{attempt}")
finally:
    for server in servers:
        server.terminate()
    for server in servers:
        server.wait()
