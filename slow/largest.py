#!/usr/bin/env python3
"""Sends an upload of the largest size. It needs 4 GiB of disk, and can take over a minute.

Run it in an empty folder, with the built server in PROGRAM and a free port in PORT.
"""
import filecmp
import pathlib
import sys

sys.path.insert(0, str(pathlib.Path(__file__).resolve().parent.parent / "test"))
from support import SERVER, Uploader, server, token

with open("all.zip", "wb") as file:
    for offset in range(0, 4 << 30, 1 << 20):
        file.seek(offset)
        file.write(b"%d" % offset)
    file.truncate(4 << 30)

with server(["seaview"]):
    Uploader(SERVER, token("seaview")).upload("all.zip")
assert filecmp.cmp("all.zip", "photos/finished/seaview/all.zip", shallow=False)
