"""Generators that keep their side: each renews every 10 s, and tries again a second after a 5xx."""
import time
from collections import Counter
from concurrent.futures import ThreadPoolExecutor

from helpers.database import target_locked
from helpers.service import FAR, add_engineer, add_target, call, health, must, together


class Fleet:
    """One team's generators on a target. Each has a lease of 10, on a reservation with plenty of room."""

    def __init__(self, token, target, size):
        self.token, self.target = token, target
        booking = {"target_id": target, "rate": 100_000_000, "ends_at": FAR}
        self.wanted = {"reservation_id": must(token, "POST", "/reservations", booking)["id"], "rate": 10}
        self.leases = together(size, lambda _: self.take_lease(), workers=4)
        self.answers = []  # each renewal's status, and the seconds that it took

    def take_lease(self):
        return must(self.token, "POST", "/leases", self.wanted)

    def renew(self, index, raises):
        """Returns whether the generator still has its lease."""
        lease = self.leases[index]
        body = {"sequence": lease["sequence"] + 1, "rate": lease["rate"] + 1 if raises else None}
        while True:
            began = time.monotonic()
            status, reply = call(self.token, "POST", f"/leases/{lease['id']}/renew", body)
            self.answers.append((status, time.monotonic() - began))
            if status == 200:
                self.leases[index] = reply
            if status < 500:
                return status == 200
            time.sleep(1)

    def run(self, seconds):
        """Spreads the renewals evenly over each 10 s. Every third one raises its lease by 1."""
        began, size = time.monotonic(), len(self.leases)

        def generate(index):
            for turn in range(seconds // 10):
                time.sleep(max(0, began + 10 * (turn + index / size) - time.monotonic()))
                if not self.renew(index, raises=(turn + index) % 3 == 0):
                    return

        together(size, generate, workers=size)

    def report(self, latest=0):
        """Prints and returns the statuses that the renewals got, and the longest that one took."""
        answers = self.answers[-latest:]
        statuses = Counter(status for status, _ in answers)
        times = sorted(took for _, took in answers)
        print(f"{dict(statuses)}, median {times[len(times) // 2]:.3f} s, slowest {times[-1]:.3f} s", flush=True)
        return set(statuses), times[-1]

    def expect_all_renewed(self, within):
        statuses, slowest = self.report()
        assert statuses == {200} and slowest < within


def renew_beside_stuck_target(seconds):
    """Holds one target's row for that long. Every renewal on another target has to succeed."""
    a, b, x, y = add_engineer("a"), add_engineer("b"), add_target("x"), add_target("y")
    stuck, others = Fleet(a, x, 300), [Fleet(a, y, 50), Fleet(b, y, 50)]
    with ThreadPoolExecutor(3) as pool, target_locked(x):
        ends = time.monotonic() + seconds
        running = [pool.submit(fleet.run, seconds) for fleet in [stuck, *others]]
        while time.monotonic() < ends:
            assert health() == 200
            time.sleep(0.5)
    for fleet in running:
        fleet.result()
    assert 503 in stuck.report()[0]
    for fleet in others:
        fleet.expect_all_renewed(within=10)
