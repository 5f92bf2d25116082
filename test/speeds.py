#!/usr/bin/env python3
"""Has sample callers upload over links of several speeds, behind a known age limit of 2 s."""
import concurrent.futures
import contextlib
import select
import socket
import sys
import time

from support import SERVER, Connection, Gateway, Uploader, make_cuts, photo_to_upload, server, token


class Link(Gateway):
    """A gateway that delivers each packet once it has been carried, and then delayed."""

    def __init__(self, speed, delay=0, pause=0, max_age=2):
        self.delay = delay
        self.pause = pause  # It comes once, when a connection has sent 4,500 bytes.
        super().__init__("reset", max_age=max_age, speed=speed)

    def forward_until_limit(self, other_end):
        caller = next(iter(other_end))
        deadline = time.monotonic() + self.max_age
        free_at, in_flight, sent = dict.fromkeys(other_end, 0), [], 0
        for end in other_end:
            end.setsockopt(socket.IPPROTO_TCP, socket.TCP_NODELAY, 1)
        while (now := time.monotonic()) < deadline:
            while in_flight and in_flight[0][0] <= now:
                _, end, packet = in_flight.pop(0)
                if not packet:
                    return False
                end.sendall(packet)
            wake_at = min(in_flight[0][0], deadline) if in_flight else deadline
            for end in select.select(list(free_at), [], [], wake_at - now)[0]:
                packet = end.recv(1400)
                free_at[end] = max(free_at[end], time.monotonic()) + len(packet) / self.speed
                sent += len(packet) if end is caller else 0
                if sent > 4_500:
                    free_at[end], self.pause = free_at[end] + self.pause, 0
                in_flight.append((free_at[end] + self.delay, other_end[end], packet))
                if not packet:
                    del free_at[end]
            in_flight.sort(key=lambda delivery: delivery[0])
        return True


def teach_limit(site, max_age=2):
    connections = [Connection(SERVER, token(site)) for _ in range(2)]
    deadline = time.monotonic() + max_age
    while (left := deadline - time.monotonic()) > 0:
        time.sleep(min(left, 0.1))
        for connection in connections:
            connection.ask("PING")
    assert make_cuts(site, connections)["max_age_ms"] != "none"


@contextlib.contextmanager
def caller_on(link, site):
    uploader = Uploader(link.address, token(site))
    yield uploader
    uploader.leave()


def seconds_to_upload(uploader, site, size):
    with photo_to_upload(site, size) as name:
        started = time.monotonic()
        uploader.upload(name)
        return time.monotonic() - started


def check_slow_moment(site):
    with caller_on(Link(500_000, delay=0.02, pause=1.3), site) as uploader:
        assert seconds_to_upload(uploader, site, 7_000) > 1.3
        seconds = seconds_to_upload(uploader, site, 500_000)
        assert seconds < 3 and uploader.cuts == 0, (seconds, uploader.cuts)


def check_slow_caller(site, link, size):
    with caller_on(link, site) as uploader:
        seconds_to_upload(uploader, site, size)
        assert uploader.cuts <= 1, uploader.cuts


def check_beside_fast_caller(site):
    def join_in():
        time.sleep(1)
        check_slow_caller(site, Link(20_000), 60_000)

    with concurrent.futures.ThreadPoolExecutor() as pool, caller_on(Link(300_000), site) as fast:
        slow = pool.submit(join_in)
        while not slow.done():
            seconds_to_upload(fast, site, 500_000)
        slow.result()


def check_slowest_link(site):
    with caller_on(Link(600), site) as uploader:
        seconds_to_upload(uploader, site, 1_000)


CHECKS = {
    "moment": check_slow_moment,
    "beside": check_beside_fast_caller,
    "alone": lambda site: check_slow_caller(site, Link(4_000), 9_000),
    "slowest": check_slowest_link,
    # This gateway passes a packet on at once, and makes the next one wait for it.
    "bursts": lambda site: check_slow_caller(site, Gateway("reset", max_age=2, speed=4_000), 9_000),
}

if __name__ == "__main__":
    with server(CHECKS):
        for site in sys.argv[1:] or CHECKS:
            teach_limit(site)
            CHECKS[site](site)
