"""What the scripts in this folder share."""
import contextlib
import os
import pathlib
import socket
import struct
import subprocess
import sys
import time

sys.path.insert(0, str(pathlib.Path(__file__).resolve().parent.parent / "demo"))
from upload import Connection, Rejected, Uploader

SERVER = ("127.0.0.1", int(os.environ["PORT"]))


def token(name):
    return f"{name}-0123456789abcdef"


@contextlib.contextmanager
def server(sites):
    settings = {
        "DATA": "data",
        "SITE_TOKENS": ",".join(f"{site}:{token(site)}" for site in sites),
        "STAFF_TOKENS": f"sam:{token('sam')}",
    }
    command = [os.environ["PROGRAM"], "--listen", "%s:%d" % SERVER, "--photos", "photos"]
    process = subprocess.Popen(command, env=os.environ | settings, stdout=subprocess.PIPE)
    try:
        assert process.stdout.readline().startswith(b"listening")
        yield process
        process.terminate()
        assert process.wait(30) == 0
    finally:
        process.kill()


def report(site):
    staff = Connection(SERVER, token("sam"))
    count = int(staff.ask(f"REPORT {site}")["lines"])
    lines = [staff.replies.readline().decode().strip() for _ in range(count)]
    staff.leave()
    return lines


def wait_until_closed(site):
    for _ in range(300):
        if " open=0 " in report(site)[0]:
            return
        time.sleep(0.1)
    raise AssertionError(report(site))


def reset_on_close(sock):
    sock.setsockopt(socket.SOL_SOCKET, socket.SO_LINGER, struct.pack("ii", 1, 0))
