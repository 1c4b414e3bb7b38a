"""What the scripts share: starting the built server, and calling it and its database."""
import contextlib
import http.client
import json
import os
import secrets
import subprocess
import time
from concurrent.futures import ThreadPoolExecutor

ADMIN = secrets.token_hex(16)
PORT = int(os.environ["PORT"])


def call(token, method, path, body=None, copy=0, keys=()):
    """Returns the status and the JSON body of a reply from one copy of the server."""
    with contextlib.closing(http.client.HTTPConnection("127.0.0.1", PORT + copy, timeout=60)) as link:
        sent = b"" if body is None else json.dumps(body).encode()
        link.putrequest(method, path)
        link.putheader("authorization", f"Bearer {token}")
        link.putheader("content-type", "application/json")
        link.putheader("content-length", len(sent))
        for key in keys:
            link.putheader("idempotency-key", key)
        link.endheaders(sent)
        reply = link.getresponse()
        return reply.status, json.loads(reply.read() or "null")


def must(token, method, path, body=None, copy=0, keys=()):
    status, reply = call(token, method, path, body, copy, keys)
    assert status in (200, 201), (method, path, status, reply)
    return reply


def health(copy=0):
    with contextlib.closing(http.client.HTTPConnection("127.0.0.1", PORT + copy, timeout=60)) as link:
        link.request("GET", "/healthz")
        return link.getresponse().status


def run_sql(statements):
    command = ["psql", "-qAt", "-v", "ON_ERROR_STOP=1", os.environ["DATABASE_URL"]]
    return subprocess.run(command, input=statements, stdout=subprocess.PIPE, text=True, check=True).stdout


@contextlib.contextmanager
def holding(lock, commits=False):
    """Runs a query that takes a lock and returns 1, and keeps its transaction open."""
    command = ["psql", "-qAt", os.environ["DATABASE_URL"]]
    with subprocess.Popen(command, stdin=subprocess.PIPE, stdout=subprocess.PIPE, text=True) as other:
        print(f"begin; {lock};", file=other.stdin, flush=True)
        assert other.stdout.readline().strip() == "1"
        yield
        if commits:
            print("commit;", file=other.stdin, flush=True)


def target_locked(target):
    return holding(f"select 1 from target where id = {target} for update")


def backup_running():
    """Keeps one snapshot open, as a backup does, so Postgres can't discard a row's old versions."""
    return holding("set transaction isolation level repeatable read, read only; select sign(count(*)) from team")


def within(seconds, *request):
    """Like `must`, for a request that has only so long."""
    began = time.monotonic()
    reply = must(*request)
    took = time.monotonic() - began
    print(f"{took:6.2f} s  {request[1]} {request[2]}", flush=True)
    assert took < seconds
    return reply


def statistics(query):
    """Returns each table's count so far. A connection only has to report its own as it closes, so this
    waits for all but a backup's."""
    others = """select count(*) from pg_stat_activity where datname = current_database()
        and backend_type = 'client backend' and pid <> pg_backend_pid() and state <> 'idle in transaction'"""
    while int(run_sql(others)) > 0:
        time.sleep(0.1)
    time.sleep(1)  # Postgres 14 collects them in another process.
    return {table: int(count) for table, count in (line.split("|") for line in run_sql(query).split())}


def lock_waiters():
    waiting = "select count(*) from pg_stat_activity where datname = current_database() and wait_event_type = 'Lock'"
    return int(run_sql(waiting))


def together(count, action, workers=32):
    with ThreadPoolExecutor(workers) as pool:
        return list(pool.map(action, range(count)))


def add_engineer(team_name):
    """Adds a team, and returns the token of an engineer in it."""
    team = must(ADMIN, "POST", "/teams", {"name": team_name})
    account = must(ADMIN, "POST", "/accounts", {"name": "eng", "role": "engineer", "team_id": team["id"]})
    return must(ADMIN, "POST", f"/accounts/{account['id']}/token")["token"]


def wait_until_serving(copy):
    for _ in range(600):
        with contextlib.suppress(OSError):
            if call(ADMIN, "GET", "/teams", copy=copy)[0] == 200:
                return
        time.sleep(0.1)
    raise AssertionError("the server didn't start")


@contextlib.contextmanager
def servers(count, first_url=None):
    """Runs that many copies of the server on one database, and gives their processes."""
    running = []
    try:
        for copy in range(count):
            settings = {**os.environ, "PORT": str(PORT + copy), "ADMIN_TOKEN": ADMIN}
            if copy == 0 and first_url:
                settings["DATABASE_URL"] = first_url
            with open(f"server-{copy}.log", "w") as log:
                running.append(subprocess.Popen([os.environ["PROGRAM"]], env=settings, stderr=log))
        for copy in range(count):
            wait_until_serving(copy)
        yield running
    finally:
        for server in running:
            server.kill()
            server.wait()
