#!/usr/bin/env python3
"""Cuts one of two copies off from the database, first by ending its connections and then in silence."""
import contextlib
import os
import socket
import threading
import time
from urllib.parse import urlparse

from helpers.service import health, servers


class Link:
    """Relays connections to the database, while its state is "up". What's sent in a silence is lost."""

    def __init__(self, url):
        self.state, self.open = "up", []
        self.database = urlparse(url)
        self.listener = socket.create_server(("127.0.0.1", 0))
        self.url = url.replace(f":{self.database.port}/", f":{self.listener.getsockname()[1]}/")
        threading.Thread(target=self.accept, daemon=True).start()

    def accept(self):
        while True:
            near, _ = self.listener.accept()
            if self.state == "closed":
                near.close()
                continue
            far = socket.create_connection((self.database.hostname, self.database.port))
            self.open += [near, far]
            for ends in (near, far), (far, near):
                threading.Thread(target=self.relay, args=ends, daemon=True).start()

    def relay(self, source, sink):
        with contextlib.suppress(OSError):
            while sent := source.recv(65536):
                if self.state == "up":
                    sink.sendall(sent)
            sink.shutdown(socket.SHUT_RDWR)

    def set(self, state):
        self.state = state
        for end in self.open if state == "closed" else []:
            with contextlib.suppress(OSError):
                end.shutdown(socket.SHUT_RDWR)


def expect_health(status):
    """The first copy has 15 s to come to that status, and the second stays healthy."""
    began = time.monotonic()
    while True:
        time.sleep(0.5)  # The server reuses an answer for 0.25 s.
        found, took = health(copy=0), time.monotonic() - began
        assert took < 15 and health(copy=1) == 200, found
        if found == status:
            return print(f"{status} after {took:.1f} s")


link = Link(os.environ["DATABASE_URL"])
with servers(2, first_url=link.url):
    for loss in "closed", "silent":
        expect_health(200)
        link.set(loss)
        for _ in range(3):
            expect_health(503)
        link.set("up")
    expect_health(200)
