#!/usr/bin/env python3
"""Resets connections that have sent requests ahead, before the server has read them.

A simulated reset drops what's unread, but a real one leaves it for the server to read.
"""
import hashlib
import os
import signal
import socket

from support import SERVER, Connection, report, reset_on_close, server, token, wait_until_closed


def part(offset, body):
    return f"PART a.txt {offset} {len(body)} {hashlib.sha256(body).hexdigest()}\n".encode() + body


def reset_and_report(process, site, requests):
    """Stops the server while a connection sends these and is reset, and then says LOST."""
    connection = Connection(SERVER, token(site))
    connection.socket.setsockopt(socket.IPPROTO_TCP, socket.TCP_NODELAY, 1)
    process.send_signal(signal.SIGSTOP)
    os.waitpid(process.pid, os.WUNTRACED)
    connection.socket.sendall(requests)
    reset_on_close(connection.socket)
    connection.close()
    process.send_signal(signal.SIGCONT)
    wait_until_closed(site)

    successor = Connection(SERVER, token(site))
    successor.ask(f"LOST {connection.fields['connection']}")
    successor.leave()
    return connection.fields["connection"]


def check_byte_limit(process, site):
    parts = b"".join(part(offset, bytes(2_000)) for offset in range(0, 40_000, 2_000))
    for _ in range(2):
        reset_and_report(process, site, parts[:30_000])
    assert any(line.startswith("suspect bytes=30") for line in report(site)), report(site)


CHECKS = {"limit": check_byte_limit}

with server(CHECKS) as process:
    for site, check in CHECKS.items():
        check(process, site)
