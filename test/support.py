"""What the scripts in this folder share."""
import contextlib
import filecmp
import inspect
import math
import os
import pathlib
import select
import socket
import struct
import subprocess
import sys
import threading
import time

sys.path.insert(0, str(pathlib.Path(__file__).resolve().parent.parent / "demo"))
from upload import Connection, Rejected, Uploader

SERVER = ("127.0.0.1", int(os.environ["PORT"]))


def token(name):
    return f"{name}-0123456789abcdef"


@contextlib.contextmanager
def server(sites):
    settings = {
        "DATA": "data",
        "SITE_TOKENS": ",".join(f"{site}:{token(site)}" for site in sites),
        "STAFF_TOKENS": f"sam:{token('sam')}",
    }
    command = [os.environ["PROGRAM"], "--listen", "%s:%d" % SERVER, "--photos", "photos"]
    process = subprocess.Popen(command, env=os.environ | settings, stdout=subprocess.PIPE)
    try:
        assert process.stdout.readline().startswith(b"listening")
        yield process
        process.terminate()
        assert process.wait(30) == 0
    finally:
        process.kill()


def report(site):
    staff = Connection(SERVER, token("sam"))
    count = int(staff.ask(f"REPORT {site}")["lines"])
    lines = [staff.replies.readline().decode().strip() for _ in range(count)]
    staff.leave()
    return lines


def wait_until_closed(site):
    for _ in range(300):
        if " open=0 " in report(site)[0]:
            return
        time.sleep(0.1)
    raise AssertionError(report(site))


def reset_on_close(sock):
    sock.setsockopt(socket.SOL_SOCKET, socket.SO_LINGER, struct.pack("ii", 1, 0))


def reset(connection):
    reset_on_close(connection.socket)
    connection.close()


def report_lost(site, connections):
    """Says LOST of each on a new connection, and returns the advice that it was left with."""
    reporter = Connection(SERVER, token(site))
    for connection in connections:
        reporter.ask(f"LOST {connection.fields['connection']}")
    reporter.leave()
    return reporter.fields


def make_cuts(site, connections, end=reset):
    """Ends each, waits until the server has noticed, and then reports them as report_lost does."""
    for connection in connections:
        end(connection)
    wait_until_closed(site)
    return report_lost(site, connections)


@contextlib.contextmanager
def photo_to_upload(site, size):
    """Writes a new photo and yields its name, and then checks that it was published whole."""
    name = f"{os.urandom(4).hex()}.jpg"
    pathlib.Path(name).write_bytes(os.urandom(size))
    yield name
    assert filecmp.cmp(name, f"photos/finished/{site}/{name}", shallow=False)


def run_caller(site, address, *paths):
    command = [sys.executable, inspect.getfile(Uploader), "%s:%d" % address, *paths]
    return subprocess.run(
        command, env=os.environ | {"TOKEN": token(site)}, text=True, capture_output=True
    )


class Gateway:
    """Forwards each connection up to a limit, and then resets it, closes it or goes silent.

    If it's "silent", the caller sees a close. If it's "mute", neither end sees anything.
    """

    def __init__(
        self, manner, max_age=math.inf, max_bytes=math.inf, max_idle=math.inf,
        speed=None, cut_at=None,
    ):
        self.manner = manner
        self.speed = speed  # In bytes a second.
        self.cut_at = cut_at  # A packet that never gets through.
        self.max_age, self.max_bytes, self.max_idle = max_age, max_bytes, max_idle
        self.listener = socket.create_server(("127.0.0.1", 0))
        self.address = self.listener.getsockname()
        threading.Thread(target=self.accept, daemon=True).start()

    def accept(self):
        while True:
            caller, _ = self.listener.accept()
            threading.Thread(target=self.serve, args=(caller,), daemon=True).start()

    def serve(self, caller):
        with contextlib.suppress(OSError), caller, socket.create_connection(SERVER) as upstream:
            if not self.forward_until_limit({caller: upstream, upstream: caller}):
                return
            if self.manner == "reset":
                reset_on_close(caller)
                reset_on_close(upstream)
            elif self.manner == "silent":
                caller.close()  # This saves waiting for the caller's timeout.
                time.sleep(600)
            elif self.manner == "mute":
                time.sleep(600)

    def forward_until_limit(self, other_end):
        opened = active = free_at = time.monotonic()
        carried = 0
        while True:
            ready, _, _ = select.select(list(other_end), [], [], 0.01)
            if time.monotonic() > min(opened + self.max_age, active + self.max_idle):
                return True
            for end in ready:
                packet = end.recv(1400)
                carried += len(packet)
                if not packet or carried > self.max_bytes or packet == self.cut_at:
                    return bool(packet)
                other_end[end].sendall(packet)
                active = time.monotonic()
                if self.speed:
                    free_at = max(free_at, active - 0.01) + len(packet) / self.speed
                time.sleep(max(free_at - active, 0) if self.speed else 0.001)
