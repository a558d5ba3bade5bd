"""Starts the built server for the scripts here and in slow/, and calls it."""
import contextlib
import json
import os
import secrets
import subprocess
import time
import urllib.error
import urllib.request

ADMIN = secrets.token_hex(16)
PORTS = [int(os.environ["PORT"]), int(os.environ["PORT"]) + 1]
REQUIREMENTS = 5000


@contextlib.contextmanager
def started(ports):
    """Runs a copy on each port."""
    servers = [
        subprocess.Popen(
            [os.environ["PROGRAM"]], env={**os.environ, "ADMIN_TOKEN": ADMIN, "PORT": str(port)}
        )
        for port in ports
    ]
    try:
        for port in ports:
            wait_until_up(port)
        yield
    finally:
        for server in servers:
            server.terminate()
        for server in servers:
            server.wait()


@contextlib.contextmanager
def running(ports):
    """Likewise, and yields the tokens of an engineer, an inspector and a writer."""
    with started(ports):
        yield [hire(role) for role in ("engineer", "inspector", "writer")]


def call(token, path, body=None, port=PORTS[0], method=None):
    data = None if body is None else json.dumps(body, ensure_ascii=False).encode()
    headers = {"authorization": f"Bearer {token}", "content-type": "application/json"}
    request = urllib.request.Request(f"http://127.0.0.1:{port}{path}", data, headers, method=method)
    try:
        with urllib.request.urlopen(request, timeout=60) as reply:
            return reply.status, reply.read()
    except urllib.error.HTTPError as refusal:
        return refusal.code, refusal.read()


def ok(token, path, body=None):
    status, reply = call(token, path, body)
    assert status in (200, 201), (path, status, reply)
    return json.loads(reply)


def wait_until_up(port):
    for _ in range(300):
        try:
            return call(ADMIN, "/healthz", port=port)
        except OSError:
            time.sleep(0.1)
    raise TimeoutError("the server didn't start")


def hire(*roles):
    account = ok(ADMIN, "/accounts", {"name": filled(roles[0], 200), "roles": roles})
    return ok(ADMIN, f"/accounts/{account['id']}/token", {})["token"]


def rename_everyone(name):
    for account in ok(ADMIN, "/accounts")["items"]:
        path = f"/accounts/{account['id']}/name"
        assert call(ADMIN, path, {"name": name}, method="PUT")[0] == 200


def filled(text, size):
    """Pads with characters of four bytes, since the limits count characters."""
    return str(text).ljust(size, "\U0001F529")


def revision(number, operations, requirements):
    plan = {"operations": operations, "requirements": requirements}
    return {"revision": number, "drawing": "A", "reason": "ECO", "plan": plan}


def submission(numbers, reading):
    results = [{"requirement": n, "reading": reading, "gauge": filled("G", 200)} for n in numbers]
    return {"serial": filled("SN", 64), "reference": filled("IR", 200), "results": results}
