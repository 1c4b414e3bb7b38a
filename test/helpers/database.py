"""Reaches the server's database as another program would."""
import contextlib
import os
import subprocess
import time


def run_sql(statements):
    command = ["psql", "-qAt", "-v", "ON_ERROR_STOP=1", os.environ["DATABASE_URL"]]
    return subprocess.run(command, input=statements, stdout=subprocess.PIPE, text=True, check=True).stdout


def run_without_triggers(tables, statements):
    """Runs the statements in one transaction, with the database's rules on those tables turned off."""
    off = "".join(f"alter table {table} disable trigger user;" for table in tables)
    on = "".join(f"alter table {table} enable trigger user;" for table in tables)
    run_sql(f"begin; {off} {statements}; {on} commit;")


def for_each_table(statement):
    run_sql(f"select format('{statement}', relname) from pg_stat_user_tables \\gexec")


@contextlib.contextmanager
def holding(lock, commits=False):
    """Runs a query that takes a lock and returns 1, and keeps its transaction open."""
    command = ["psql", "-qAt", os.environ["DATABASE_URL"]]
    with subprocess.Popen(command, stdin=subprocess.PIPE, stdout=subprocess.PIPE, text=True) as other:
        print(f"begin; {lock};", file=other.stdin, flush=True)
        assert other.stdout.readline().strip() == "1"
        yield
        if commits:
            print("commit;", file=other.stdin, flush=True)


def target_locked(target):
    return holding(f"select 1 from target where id = {target} for update")


def statistics(query):
    """Returns each table's count so far. A connection only has to report its own as it closes, so this
    waits for all but a backup's."""
    others = """select count(*) from pg_stat_activity where datname = current_database()
        and backend_type = 'client backend' and pid <> pg_backend_pid() and state <> 'idle in transaction'"""
    while int(run_sql(others)) > 0:
        time.sleep(0.1)
    time.sleep(1)  # Postgres 14 collects them in another process.
    return {table: int(count) for table, count in (line.split("|") for line in run_sql(query).split())}


def wait_until_blocked(count, requests):
    """Returns once that many sessions are waiting for a lock, or one of these futures has ended."""
    waiting = "select count(*) from pg_stat_activity where datname = current_database() and wait_event_type = 'Lock'"
    while int(run_sql(waiting)) < count and not any(request.done() for request in requests):
        time.sleep(0.02)
