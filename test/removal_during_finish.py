#!/usr/bin/env python3
"""Takes a file away while a FINISH is reading it, which takes no time in a simulation."""
import contextlib
import hashlib
import os
import pathlib
import time

from support import SERVER, Connection, server, token

# The file is stretched to this size, so that it's slow to check without being slow to upload.
SIZE = 1 << 30
BEGIN = f"BEGIN a.jpg 8 {hashlib.sha256(bytes(SIZE)).hexdigest()}"


def wait_until_open(process, path):
    open_files = pathlib.Path(f"/proc/{process.pid}/fd")
    for _ in range(30_000):
        with contextlib.suppress(FileNotFoundError):
            if any(file.samefile(path) for file in open_files.iterdir()):
                return
        time.sleep(0.001)
    raise AssertionError(f"{path} wasn't opened")


def finish_during(process, site, interfere):
    """Returns the reply to the FINISH, and then the upload's gaps."""
    connection = Connection(SERVER, token(site))
    connection.ask(BEGIN)
    connection.send_part("a.jpg", 0, bytes(8))
    connection.receive()
    path = f"photos/incoming/{site}/a.jpg"
    os.truncate(path, SIZE)

    connection.send("FINISH a.jpg")
    wait_until_open(process, path)
    interfere(path)
    reply = connection.replies.readline().decode().split(" part=")[0].strip()
    connection.close()

    successor = Connection(SERVER, token(site))
    gaps = successor.ask(BEGIN)["gaps"]
    successor.leave()
    return reply, gaps


with server(["untouched", "removed", "away"]) as process:
    for site, interfere, expected in [
        ("untouched", lambda _: None, ("OK", "none")),
        ("removed", os.remove, ("ERR digest", "0-8")),
        ("away", lambda _: os.rename("photos", "away"), ("ERR down", "none")),
    ]:
        outcome = finish_during(process, site, interfere)
        assert outcome == expected, (site, outcome)
