#!/usr/bin/env python3
"""Has sample callers upload over links of several speeds, behind a known age limit of 2 s."""
import concurrent.futures
import contextlib
import functools
import sys
import time

from support import (
    SERVER, Connection, Gateway, Steady, Uploader, make_cuts, photo_to_upload, server, token,
)


def steady_gateway(speed, delay=0, pause=0):
    timing = functools.partial(Steady, delay=delay, pauses=[pause])
    return Gateway("reset", max_age=2, speed=speed, timing=timing)


def teach_limit(site, max_age=2):
    connections = [Connection(SERVER, token(site)) for _ in range(2)]
    deadline = time.monotonic() + max_age
    while (left := deadline - time.monotonic()) > 0:
        time.sleep(min(left, 0.1))
        for connection in connections:
            connection.ask("PING")
    assert make_cuts(site, connections)["max_age_ms"] != "none"


@contextlib.contextmanager
def caller_on(gateway, site):
    uploader = Uploader(gateway.address, token(site))
    yield uploader
    uploader.leave()


def seconds_to_upload(uploader, site, size):
    with photo_to_upload(site, size) as name:
        started = time.monotonic()
        uploader.upload(name)
        return time.monotonic() - started


def check_slow_moment(site):
    with caller_on(steady_gateway(500_000, delay=0.02, pause=1.3), site) as uploader:
        assert seconds_to_upload(uploader, site, 7_000) > 1.3
        seconds = seconds_to_upload(uploader, site, 500_000)
        assert seconds < 3 and uploader.cuts == 0, (seconds, uploader.cuts)


def check_slow_caller(site, gateway, size):
    with caller_on(gateway, site) as uploader:
        seconds_to_upload(uploader, site, size)
        assert uploader.cuts <= 1, uploader.cuts


def check_beside_fast_caller(site):
    def join_in():
        time.sleep(1)
        check_slow_caller(site, steady_gateway(20_000), 60_000)

    gateway = steady_gateway(300_000)
    with concurrent.futures.ThreadPoolExecutor() as pool, caller_on(gateway, site) as fast:
        slow = pool.submit(join_in)
        while not slow.done():
            seconds_to_upload(fast, site, 500_000)
        slow.result()


def check_slowest_link(site):
    with caller_on(steady_gateway(600), site) as uploader:
        seconds_to_upload(uploader, site, 1_000)


CHECKS = {
    "moment": check_slow_moment,
    "beside": check_beside_fast_caller,
    "alone": lambda site: check_slow_caller(site, steady_gateway(4_000), 9_000),
    "slowest": check_slowest_link,
    # Unlike the others, this gateway has the usual bursty timing.
    "bursts": lambda site: check_slow_caller(site, Gateway("reset", max_age=2, speed=4_000), 9_000),
}

if __name__ == "__main__":
    with server(CHECKS):
        for site in sys.argv[1:] or CHECKS:
            teach_limit(site)
            CHECKS[site](site)
