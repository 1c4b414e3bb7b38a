"""Generators that keep their side: each renews every 10 s, and tries again a second after a 5xx."""
import time
from collections import Counter

from service import ADMIN, call, must, run_sql, together

FAR = "2999-01-01T00:00:00Z"


def add_target(name):
    return must(ADMIN, "POST", "/targets", {"name": name, "ceiling": 1_000_000_000})["id"]


def age_leases(minutes, left="30s"):
    """Gives each live lease a version for every 10 s that has passed, and then that long from now."""
    renewals = "".join(
        f"update lease set expires_at = now() - interval '{ago}s' where status = 'live';"
        for ago in range(minutes * 60, 0, -10)
    )
    run_sql(f"""
        begin;
        alter table lease disable trigger user;
        {renewals}
        update lease set expires_at = clock_timestamp() + interval '{left}' where status = 'live';
        alter table lease enable trigger user;
        commit;
        """)


def age_turns(target, turns):
    """Leaves the versions of a target's turn that so many renewals would."""
    run_sql(f"""
        do $$
        declare place tid := (select ctid from target_turn where target_id = {target});
        begin
          set local enable_seqscan = off;
          for n in 1..{turns} loop
            update target_turn set turn = turn + 1 where ctid = place returning ctid into place;
          end loop;
        end $$
        """)


class Fleet:
    """One team's generators on a target. Each has a lease of 10, on a reservation with plenty of room."""

    def __init__(self, token, target, size):
        self.token, self.target = token, target
        booking = {"target_id": target, "rate": 100_000_000, "ends_at": FAR}
        self.wanted = {"reservation_id": must(token, "POST", "/reservations", booking)["id"], "rate": 10}
        self.leases = together(size, lambda _: self.take_lease(), workers=4)
        self.answers = []  # each renewal's status, and the seconds that it took

    def take_lease(self):
        return must(self.token, "POST", "/leases", self.wanted)

    def renew(self, index, raises):
        """Returns whether the generator still has its lease."""
        lease = self.leases[index]
        body = {"sequence": lease["sequence"] + 1, "rate": lease["rate"] + 1 if raises else None}
        while True:
            began = time.monotonic()
            status, reply = call(self.token, "POST", f"/leases/{lease['id']}/renew", body)
            self.answers.append((status, time.monotonic() - began))
            if status == 200:
                self.leases[index] = reply
            if status < 500:
                return status == 200
            time.sleep(1)

    def run(self, seconds):
        """Spreads the renewals evenly over each 10 s. Every third one raises its lease by 1."""
        began, size = time.monotonic(), len(self.leases)

        def generate(index):
            for turn in range(seconds // 10):
                time.sleep(max(0, began + 10 * (turn + index / size) - time.monotonic()))
                if not self.renew(index, raises=(turn + index) % 3 == 0):
                    return

        together(size, generate, workers=size)

    def report(self, latest=0):
        """Prints and returns the statuses that the renewals got, and the longest that one took."""
        answers = self.answers[-latest:]
        statuses = Counter(status for status, _ in answers)
        times = sorted(took for _, took in answers)
        print(f"{dict(statuses)}, median {times[len(times) // 2]:.3f} s, slowest {times[-1]:.3f} s", flush=True)
        return set(statuses), times[-1]

    def expect_all_renewed(self, within):
        statuses, slowest = self.report()
        assert statuses == {200} and slowest < within
