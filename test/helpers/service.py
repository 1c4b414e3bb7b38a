"""Starts the built server, and calls it."""
import contextlib
import http.client
import json
import math
import os
import secrets
import subprocess
import time
from concurrent.futures import ThreadPoolExecutor

ADMIN = secrets.token_hex(16)
PORT = int(os.environ["PORT"])
FAR = "2999-01-01T00:00:00Z"


def call(token, method, path, body=None, copy=0, keys=()):
    """Returns the status and the JSON body of a reply from one copy of the server."""
    with contextlib.closing(http.client.HTTPConnection("127.0.0.1", PORT + copy, timeout=60)) as link:
        sent = b"" if body is None else json.dumps(body).encode()
        link.putrequest(method, path)
        link.putheader("authorization", f"Bearer {token}")
        link.putheader("content-type", "application/json")
        link.putheader("content-length", len(sent))
        for key in keys:
            link.putheader("idempotency-key", key)
        link.endheaders(sent)
        reply = link.getresponse()
        return reply.status, json.loads(reply.read() or "null")


def must(token, method, path, body=None, copy=0, keys=(), status=None):
    """Returns the body of a reply that has to have that status, or else 200 or 201."""
    answer, reply = call(token, method, path, body, copy, keys)
    assert answer in ([status] if status else [200, 201]), (method, path, answer, reply)
    return reply


def timed(token, method, path, body=None, within=math.inf, **options):
    """Like `must`, and prints how long it took, which has to be under `within` seconds."""
    began = time.monotonic()
    reply = must(token, method, path, body, **options)
    took = time.monotonic() - began
    print(f"{took:6.2f} s  {method} {path}", flush=True)
    assert took < within
    return reply


def health(copy=0):
    with contextlib.closing(http.client.HTTPConnection("127.0.0.1", PORT + copy, timeout=60)) as link:
        link.request("GET", "/healthz")
        return link.getresponse().status


def together(count, action, workers=32):
    with ThreadPoolExecutor(workers) as pool:
        return list(pool.map(action, range(count)))


def add_team(name):
    return must(ADMIN, "POST", "/teams", {"name": name})["id"]


def add_account(role, team=None):
    """Returns the new account's id and its token."""
    account = must(ADMIN, "POST", "/accounts", {"name": role, "role": role, "team_id": team})["id"]
    return account, must(ADMIN, "POST", f"/accounts/{account}/token")["token"]


def add_engineer(team_name):
    """Adds a team, and returns the token of an engineer in it."""
    _, token = add_account("engineer", add_team(team_name))
    return token


def add_target(name, ceiling=1_000_000_000):
    return must(ADMIN, "POST", "/targets", {"name": name, "ceiling": ceiling})["id"]


def add_targets(count):
    return [add_target(secrets.token_hex()) for _ in range(count)]


def wait_until_serving(copy):
    for _ in range(600):
        with contextlib.suppress(OSError):
            if call(ADMIN, "GET", "/teams", copy=copy)[0] == 200:
                return
        time.sleep(0.1)
    raise AssertionError("the server didn't start")


@contextlib.contextmanager
def servers(count, first_url=None):
    """Runs that many copies of the server on one database, and gives their processes."""
    running = []
    try:
        for copy in range(count):
            settings = {**os.environ, "PORT": str(PORT + copy), "ADMIN_TOKEN": ADMIN}
            if copy == 0 and first_url:
                settings["DATABASE_URL"] = first_url
            with open(f"server-{copy}.log", "w") as log:
                running.append(subprocess.Popen([os.environ["PROGRAM"]], env=settings, stderr=log))
        for copy in range(count):
            wait_until_serving(copy)
        yield running
    finally:
        for server in running:
            server.kill()
            server.wait()
