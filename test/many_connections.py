#!/usr/bin/env python3
"""Many callers at once, and sites whose whole history is cuts or breaks."""
import concurrent.futures
import hashlib
import os
import pathlib
import socket
import time

from support import SERVER, Connection, report, server, token, wait_until_closed

PART = 1 << 20


def check_many_callers():
    parts = [os.urandom(PART) for _ in range(50)]
    whole = b"".join(parts)
    connections = [Connection(SERVER, token("busy")) for _ in range(4 * len(parts))]
    connections[0].ask(f"BEGIN all.zip {len(whole)} {hashlib.sha256(whole).hexdigest()}")

    def carry(number):
        index = number // 4  # Four connections carry each part.
        connections[number].send_part("all.zip", index * PART, parts[index])
        return int(connections[number].receive()["committed"])

    with concurrent.futures.ThreadPoolExecutor(len(connections)) as pool:
        committed = sorted(pool.map(carry, range(len(connections))))
    assert committed == [0] * 150 + [PART] * 50
    connections[0].ask("FINISH all.zip")
    assert pathlib.Path("photos/finished/busy/all.zip").read_bytes() == whole
    assert all([connection.leave() for connection in connections])


def check_full_history():
    successor = Connection(SERVER, token("unlucky"))
    for _ in range(600):
        connection = Connection(SERVER, token("unlucky"))
        connection.send(f"PART a.jpg 0 {PART} {'0' * 64}", bytes(200_000))
        connection.socket.shutdown(socket.SHUT_WR)
        assert connection.replies.read() == b""
        connection.close()
        successor.ask(f"LOST {connection.fields['connection']}")

    started = time.monotonic()
    lines = report("unlucky")
    print(f"a report of {len(lines)} lines took {time.monotonic() - started:.3f} s")
    assert lines[0] == "site unlucky connections=500 open=1 cuts=499 likeliest=bytes", lines[0]
    assert successor.leave()


def check_clearing_a_full_history():
    for _ in range(600):
        Connection(SERVER, token("quitting")).close()
    wait_until_closed("quitting")
    assert len(report("quitting")) == 502

    staff = Connection(SERVER, token("sam"))
    started = time.monotonic()
    assert staff.ask("CLEAR quitting")["cleared"] == "500"
    print(f"clearing 500 breaks took {time.monotonic() - started:.3f} s")
    assert staff.leave()
    summary, _advice = report("quitting")
    assert summary == "site quitting connections=0 open=0 cuts=0 likeliest=none", summary


with server(["busy", "unlucky", "quitting"]):
    check_many_callers()
    check_full_history()
    check_clearing_a_full_history()
