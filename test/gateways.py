#!/usr/bin/env python3
"""Uploads through real gateways that cut connections, and closes real sockets in several ways."""
import concurrent.futures
import socket
import time

from support import (
    SERVER, Connection, Gateway, Uploader, photo_to_upload, report, report_lost, server, token,
    wait_until_closed,
)


def upload_until_handed_over(site, gateway):
    uploader = Uploader(gateway.address, token(site))
    for _ in range(30):
        with photo_to_upload(site, 1_500_000) as name:
            uploader.upload(name)
        if uploader.handovers >= 3:
            uploader.leave()
            print(f"{site}: {uploader.cuts} cuts, {uploader.handovers} handovers")
            return uploader
    raise AssertionError(report(site))


def suspected_range(site, label):
    lines = report(site)
    suspects = [line for line in lines if line.startswith(f"suspect {label}=")]
    assert len(suspects) == 1, lines
    return map(int, suspects[0].split()[1].split("=")[1].split(".."))


def check_byte_limit(manner):
    uploader = upload_until_handed_over(manner, Gateway(manner, max_bytes=300_000))
    assert uploader.cuts == 2, report(manner)
    low, high = suspected_range(manner, "bytes")
    assert 298_000 <= low <= 300_000 <= high <= 332_000


def check_age_limit(site):
    # Real timing depends on the machine's load, so src/scenes/handovers.tests counts these cuts.
    upload_until_handed_over(site, Gateway("silent", max_age=2))


def check_idle_limit(site):
    gateway = Gateway("reset", max_idle=3)
    for _ in range(2):
        connection = Connection(gateway.address, token(site))
        wait_until_closed(site)
        connection.close()
        report_lost(site, [connection])
    low, high = suspected_range(site, "idle_ms")
    assert low <= 3000 <= high


def check_deliberate_closes(site):
    # Closing with replies unread sends a reset, which can get ahead of the BYE before it.
    for pause in [0, 0.0002, 0.001, 0.005] * 10:
        connection = Connection(SERVER, token(site))
        connection.socket.setsockopt(socket.IPPROTO_TCP, socket.TCP_NODELAY, 1)
        for line in ["PING", "PING", "BYE"]:
            time.sleep(pause)
            connection.send(line)
        connection.close()
    Connection(SERVER, token(site)).close()
    wait_until_closed(site)
    summary, _, *breaks = report(site)
    assert " cuts=0 " in summary, report(site)
    assert [line.split()[:2] for line in breaks] == [["break", "41"]], breaks  # It alone said no BYE.


def check_quitting(site):
    # The server's reply to a closed socket draws a reset, though the caller closed it normally.
    for _ in range(10):
        connection = Connection(SERVER, token(site))
        connection.ask(f"BEGIN pool.jpg 200000 {'0' * 64}")
        for offset in [0, 50_000]:
            connection.send_part("pool.jpg", offset, bytes(50_000))
        connection.close()
    wait_until_closed(site)
    summary, _, *breaks = report(site)
    assert summary.endswith(" cuts=0 likeliest=none"), report(site)
    assert [line.split()[:2] for line in breaks] == [["break", str(n)] for n in range(1, 11)], breaks


def cuts_after_upload(site, uploader, size):
    with open(f"{site}.jpg", "wb") as file:
        file.write(bytes(size))
    uploader.upload(file.name)
    uploader.leave()
    wait_until_closed(site)
    return [line.split()[1] for line in report(site) if line.startswith("cut ")]


def check_interrupted_report(site):
    # The first successor breaks before it can say LOST, so the next one has two losses to report.
    uploader = Uploader(Gateway("reset", max_bytes=300_000).address, token(site))
    connect = uploader.connect

    def connect_and_break():
        uploader.connect = lambda: Connection(SERVER, token(site))
        connection = connect()
        connection.socket.shutdown(socket.SHUT_RDWR)
        return connection

    uploader.connect = connect_and_break
    assert cuts_after_upload(site, uploader, 500_000) == ["1", "2"], report(site)


def check_refused_successor(site):
    # Each handover's first try is refused, while the old connection is still fine.
    uploader = Uploader(Gateway("reset", max_bytes=300_000).address, token(site))
    connect, refused = uploader.connect, set()

    def connect_at_second_try():
        old = uploader.connection.fields
        if old["handover"] == "now" and old["connection"] not in refused:
            refused.add(old["connection"])
            raise ConnectionRefusedError
        return connect()

    uploader.connect = connect_at_second_try
    cuts = cuts_after_upload(site, uploader, 1_500_000)
    trials = [line.split()[1] for line in report(site) if " kind=bytes " in line]
    assert refused and cuts == ["1", "2"] + trials[:1], report(site)


def check_own_failures(site):
    # Each step of an upload fails in turn, though nothing is wrong with the connection.
    for failing in range(3):
        uploader = Uploader(SERVER, token(site))
        receive, replies = uploader.connection.receive, []

        def receive_and_fail():
            replies.append(receive())
            if len(replies) == failing + 1:
                raise OSError("the photo's disk failed")
            return replies[-1]

        uploader.connection.receive = receive_and_fail
        assert cuts_after_upload(site, uploader, 1_000) == [], report(site)
        assert len(replies) > failing + 1
        cleaner = Connection(SERVER, token(site))
        cleaner.ask(f"DELETE {site}.jpg")
        cleaner.leave()


CHECKS = {
    "reset": check_byte_limit,
    "close": check_byte_limit,
    "silent": check_byte_limit,
    "age": check_age_limit,
    "idle": check_idle_limit,
    "deliberate": check_deliberate_closes,
    "quitting": check_quitting,
    "interrupted": check_interrupted_report,
    "own": check_own_failures,
    "refused": check_refused_successor,
}

with server(CHECKS), concurrent.futures.ThreadPoolExecutor(len(CHECKS)) as pool:
    for outcome in [pool.submit(check, site) for site, check in CHECKS.items()]:
        outcome.result()
