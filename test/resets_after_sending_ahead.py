#!/usr/bin/env python3
"""Resets connections that have sent requests ahead, before the server has read them.

A simulated reset drops what's unread, but a real one leaves it for the server to read.
"""
import hashlib
import os
import random
import signal
import socket

from support import SERVER, Connection, report, report_lost, reset, server, token, wait_until_closed


def part(offset, body):
    return f"PART a.txt {offset} {len(body)} {hashlib.sha256(body).hexdigest()}\n".encode() + body


def reset_and_report(process, site, requests):
    """Stops the server while a connection sends these and is reset, and then says LOST.

    Returns the connection's number, and how many bytes it had carried before these.
    """
    connection = Connection(SERVER, token(site))
    connection.socket.setsockopt(socket.IPPROTO_TCP, socket.TCP_NODELAY, 1)
    process.send_signal(signal.SIGSTOP)
    os.waitpid(process.pid, os.WUNTRACED)
    connection.socket.sendall(requests)
    reset(connection)
    process.send_signal(signal.SIGCONT)
    wait_until_closed(site)
    report_lost(site, [connection])

    welcome = " ".join(f"{name}={value}" for name, value in connection.fields.items())
    return connection.fields["connection"], len(f"HELLO {token(site)}\nOK {welcome}\n")


def check_byte_limit(process, site):
    parts = b"".join(part(offset, bytes(2_000)) for offset in range(0, 40_000, 2_000))
    for _ in range(2):
        reset_and_report(process, site, parts[:30_000])
    assert any(line.startswith("suspect bytes=30") for line in report(site)), report(site)


def draw_request(rng):
    return rng.choice([b"PING\n", b"FINISH a.txt\r\n", part(0, bytes(rng.randint(1, 8_000)))])


def check_every_byte_counts(process, site):
    rng = random.Random(1)
    for _ in range(30):
        requests = b"".join(draw_request(rng) for _ in range(rng.randint(1, 6)))
        sent = requests[:rng.randint(1, len(requests))]
        number, greeting_size = reset_and_report(process, site, sent)
        [cut] = [line for line in report(site) if line.startswith(f"cut {number} ")]
        assert f" bytes={greeting_size + len(sent)} " in cut, (greeting_size, len(sent), cut)


def check_goodbye_in_a_file(process, site):
    reset_and_report(process, site, b"PING\n" + part(0, b"Thanks for staying. GOODBYE\n"))
    assert " cuts=1 " in report(site)[0], report(site)


def check_only_a_bye_is_deliberate(process, site):
    rng = random.Random(2)
    lookalikes = [b"DELETE BYE\n", b"FINISH GOODBYE\r\n", part(0, b"BYE\n"), part(0, b"\nBYE\r\n")]
    for _ in range(30):
        requests = [draw_request(rng) for _ in range(rng.randint(1, 5))] + [rng.choice(lookalikes)]
        bye = rng.choice([b"", b"", b"BYE", b"BYE\n", b"BYE\r\n", b"BYE \n", b"BYE\nPING\n"])
        number, _ = reset_and_report(process, site, b"".join(requests) + bye)
        is_cut = any(line.startswith(f"cut {number} ") for line in report(site))
        assert is_cut == (b"\n" not in bye), (requests[-1], bye, is_cut)


CHECKS = {
    "limit": check_byte_limit,
    "bytes": check_every_byte_counts,
    "goodbye": check_goodbye_in_a_file,
    "bye": check_only_a_bye_is_deliberate,
}

with server(CHECKS) as process:
    for site, check in CHECKS.items():
        check(process, site)
