#!/usr/bin/env python3
"""Has callers send 100,000 requests and read no replies, which takes a minute to get them dropped.

Run it in an empty folder, with the built server in PROGRAM and a free port in PORT.
"""
import concurrent.futures
import contextlib
import pathlib
import sys
import time

sys.path.insert(0, str(pathlib.Path(__file__).resolve().parent.parent / "test"))
from support import SERVER, Connection, report, report_lost, reset, server, token


def endings(site):
    return [line.split()[0] for line in report(site) if line.startswith(("cut ", "break "))]


def endings_around_lost(site):
    """The site's name says what happens once the server has stopped taking requests."""
    connection = Connection(SERVER, token(site), timeout=10)
    with contextlib.suppress(TimeoutError):
        for _ in range(100_000):
            connection.send(f"BEGIN a.jpg 2000 {'0' * 64}".ljust(500))

    if site == "slowly-read":  # This keeps one write waiting for over a minute.
        time.sleep(30)
        connection.replies.read(400_000)
        time.sleep(30)
    if site in ["reset", "slowly-read"]:
        assert " open=1 " in report(site)[0], report(site)
        reset(connection)
    if site == "reported":
        report_lost(site, [connection])

    deadline = time.monotonic() + 120
    while " open=0 " not in report(site)[0]:
        assert time.monotonic() < deadline, report(site)
        time.sleep(1)
    before = endings(site)
    report_lost(site, [connection])
    return before, endings(site)


EXPECTED = {
    "dropped": ([], []),
    "reset": (["break"], ["cut"]),
    "slowly-read": (["break"], ["cut"]),
    "reported": (["cut"], ["cut"]),
}

with server(EXPECTED), concurrent.futures.ThreadPoolExecutor(len(EXPECTED)) as pool:
    outcomes = dict(zip(EXPECTED, pool.map(endings_around_lost, EXPECTED)))
assert outcomes == EXPECTED, outcomes
