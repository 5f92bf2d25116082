#!/usr/bin/env python3
"""Changes things under the sample caller while it uploads."""
import hashlib
import itertools
import os
import pathlib
import shutil
import socket

from support import SERVER, Connection, Rejected, Uploader, make_cuts, run_caller, server, token


def digest_of(contents):
    return hashlib.sha256(contents).hexdigest()


def watched_uploader(site, before_request):
    """Returns a caller that calls before_request(connection, command) as it sends each request."""
    uploader = Uploader(SERVER, token(site))

    def watch(connection):
        send = connection.send

        def watch_and_send(line, body=b""):
            before_request(connection, line.split()[0])
            send(line, body)

        connection.send = watch_and_send
        return connection

    watch(uploader.connection)
    uploader.connect = lambda: watch(Connection(SERVER, token(site)))
    return uploader


def rejection_of(uploader, contents):
    """Uploads a.jpg, and returns why that was rejected, if it was."""
    pathlib.Path("a.jpg").write_bytes(contents)
    try:
        uploader.upload("a.jpg")
    except Rejected as rejection:
        return str(rejection)
    finally:
        uploader.connection.leave()


def check_replaced_photo(site):
    other = Connection(SERVER, token(site))
    for late in ["PART", "FINISH"]:
        def replace(_, command):
            if command == late:
                other.ask("DELETE a.jpg")
                other.ask(f"BEGIN a.jpg 8 {digest_of(b'BBBBBBBB')}")

        assert rejection_of(watched_uploader(site, replace), b"AAAAAAAA") == "conflict"
        assert other.ask(f"BEGIN a.jpg 8 {digest_of(b'BBBBBBBB')}")["gaps"] == "0-8"
        other.ask("DELETE a.jpg")
    other.leave()


def check_cleared_file(site):
    contents = os.urandom(1_000)
    pathlib.Path("a.jpg").write_bytes(contents)
    earlier = Connection(SERVER, token(site))
    earlier.ask(f"BEGIN a.jpg 1000 {digest_of(contents)}")
    earlier.send_part("a.jpg", 0, contents[:500])
    earlier.receive()
    earlier.leave()
    os.remove(f"photos/incoming/{site}/a.jpg")

    caller = run_caller(site, SERVER, "a.jpg")
    assert (caller.returncode, caller.stdout) == (0, "done, with 0 cuts and 0 handovers\n"), caller
    assert pathlib.Path(f"photos/finished/{site}/a.jpg").read_bytes() == contents


def check_one_more_try(site):
    # The file is lost just before a FINISH, and the connection may be lost before the next one.
    for losses, is_cut in itertools.product(range(4), [False, True]):
        commands = []

        def interfere(connection, command):
            commands.append(command)
            if command == "FINISH" and commands.count("FINISH") <= losses:
                shutil.rmtree(f"photos/incoming/{site}")
            if is_cut and command == "BEGIN" and commands.count("BEGIN") == 2:
                connection.socket.shutdown(socket.SHUT_RDWR)

        rejection = rejection_of(watched_uploader(site, interfere), b"AAAAAAAA")
        assert rejection == (None if losses < 2 else "digest"), (losses, rejection)
        assert commands.count("PART") == min(losses + 1, 2), commands
        assert os.path.exists(f"photos/finished/{site}/a.jpg") == (losses < 2)
        cleaner = Connection(SERVER, token(site))
        cleaner.ask("DELETE a.jpg")
        cleaner.leave()


def check_prompt_handovers(site):
    # The third cut is a trial's, so that the caller isn't offered one that would clear the limit.
    for is_trial in [False, False, True]:
        lost = Connection(SERVER, token(site))
        if is_trial:
            lost.ask("TRIAL bytes")
        for _ in range(9):
            lost.ask("PING" + " " * 400)
        make_cuts(site, [lost], end=Connection.close)

    def expect_no_handover(connection, command):
        assert command == "BYE" or connection.fields["handover"] == "no", command

    uploader = watched_uploader(site, expect_no_handover)
    for size in range(100, 1_000, 20):
        pathlib.Path(f"{size}.jpg").write_bytes(os.urandom(size))
        uploader.upload(f"{size}.jpg")
    uploader.connection.leave()
    assert uploader.handovers >= 10


CHECKS = {
    "replaced": check_replaced_photo,
    "cleared": check_cleared_file,
    "again": check_one_more_try,
    "prompt": check_prompt_handovers,
}

with server(CHECKS):
    for site, check in CHECKS.items():
        check(site)
