"""Starts the built server, and calls it."""
import contextlib
import http.client
import json
import os
import secrets
import subprocess
import time
from concurrent.futures import ThreadPoolExecutor

ADMIN = secrets.token_hex(16)
PORT = int(os.environ["PORT"])
FAR = "2999-01-01T00:00:00Z"


def call(token, method, path, body=None, copy=0, keys=()):
    """Returns the status and the JSON body of a reply from one copy of the server."""
    with contextlib.closing(http.client.HTTPConnection("127.0.0.1", PORT + copy, timeout=60)) as link:
        sent = b"" if body is None else json.dumps(body).encode()
        link.putrequest(method, path)
        link.putheader("authorization", f"Bearer {token}")
        link.putheader("content-type", "application/json")
        link.putheader("content-length", len(sent))
        for key in keys:
            link.putheader("idempotency-key", key)
        link.endheaders(sent)
        reply = link.getresponse()
        return reply.status, json.loads(reply.read() or "null")


def must(token, method, path, body=None, copy=0, keys=()):
    status, reply = call(token, method, path, body, copy, keys)
    assert status in (200, 201), (method, path, status, reply)
    return reply


def health(copy=0):
    with contextlib.closing(http.client.HTTPConnection("127.0.0.1", PORT + copy, timeout=60)) as link:
        link.request("GET", "/healthz")
        return link.getresponse().status


def within(seconds, *request):
    """Like `must`, for a request that has only so long."""
    began = time.monotonic()
    reply = must(*request)
    took = time.monotonic() - began
    print(f"{took:6.2f} s  {request[1]} {request[2]}", flush=True)
    assert took < seconds
    return reply


def together(count, action, workers=32):
    with ThreadPoolExecutor(workers) as pool:
        return list(pool.map(action, range(count)))


def add_engineer(team_name):
    """Adds a team, and returns the token of an engineer in it."""
    team = must(ADMIN, "POST", "/teams", {"name": team_name})
    account = must(ADMIN, "POST", "/accounts", {"name": "eng", "role": "engineer", "team_id": team["id"]})
    return must(ADMIN, "POST", f"/accounts/{account['id']}/token")["token"]


def add_target(name):
    return must(ADMIN, "POST", "/targets", {"name": name, "ceiling": 1_000_000_000})["id"]


def add_targets(count):
    return [add_target(secrets.token_hex()) for _ in range(count)]


def wait_until_serving(copy):
    for _ in range(600):
        with contextlib.suppress(OSError):
            if call(ADMIN, "GET", "/teams", copy=copy)[0] == 200:
                return
        time.sleep(0.1)
    raise AssertionError("the server didn't start")


@contextlib.contextmanager
def servers(count, first_url=None):
    """Runs that many copies of the server on one database, and gives their processes."""
    running = []
    try:
        for copy in range(count):
            settings = {**os.environ, "PORT": str(PORT + copy), "ADMIN_TOKEN": ADMIN}
            if copy == 0 and first_url:
                settings["DATABASE_URL"] = first_url
            with open(f"server-{copy}.log", "w") as log:
                running.append(subprocess.Popen([os.environ["PROGRAM"]], env=settings, stderr=log))
        for copy in range(count):
            wait_until_serving(copy)
        yield running
    finally:
        for server in running:
            server.kill()
            server.wait()
