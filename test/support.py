"""What the scripts in this folder share."""
import contextlib
import filecmp
import inspect
import math
import os
import pathlib
import select
import socket
import struct
import subprocess
import sys
import threading
import time

sys.path.insert(0, str(pathlib.Path(__file__).resolve().parent.parent / "demo"))
from upload import Connection, Rejected, Uploader

SERVER = ("127.0.0.1", int(os.environ["PORT"]))


def token(name):
    return f"{name}-0123456789abcdef"


@contextlib.contextmanager
def server(sites):
    settings = {
        "DATA": "data",
        "SITE_TOKENS": ",".join(f"{site}:{token(site)}" for site in sites),
        "STAFF_TOKENS": f"sam:{token('sam')}",
    }
    command = [os.environ["PROGRAM"], "--listen", "%s:%d" % SERVER, "--photos", "photos"]
    process = subprocess.Popen(command, env=os.environ | settings, stdout=subprocess.PIPE)
    try:
        assert process.stdout.readline().startswith(b"listening")
        yield process
        process.terminate()
        assert process.wait(30) == 0
    finally:
        process.kill()


def report(site):
    staff = Connection(SERVER, token("sam"))
    count = int(staff.ask(f"REPORT {site}")["lines"])
    lines = [staff.replies.readline().decode().strip() for _ in range(count)]
    staff.leave()
    return lines


def wait_until_closed(site):
    for _ in range(300):
        if " open=0 " in report(site)[0]:
            return
        time.sleep(0.1)
    raise AssertionError(report(site))


def reset_on_close(sock):
    sock.setsockopt(socket.SOL_SOCKET, socket.SO_LINGER, struct.pack("ii", 1, 0))


def reset(connection):
    reset_on_close(connection.socket)
    connection.close()


def report_lost(site, connections):
    """Says LOST of each on a new connection, and returns the advice that it was left with."""
    reporter = Connection(SERVER, token(site))
    for connection in connections:
        reporter.ask(f"LOST {connection.fields['connection']}")
    reporter.leave()
    return reporter.fields


def make_cuts(site, connections, end=reset):
    """Ends each, waits until the server has noticed, and then reports them as report_lost does."""
    for connection in connections:
        end(connection)
    wait_until_closed(site)
    return report_lost(site, connections)


@contextlib.contextmanager
def photo_to_upload(site, size):
    """Writes a new photo and yields its name, and then checks that it was published whole."""
    name = f"{os.urandom(4).hex()}.jpg"
    pathlib.Path(name).write_bytes(os.urandom(size))
    yield name
    assert filecmp.cmp(name, f"photos/finished/{site}/{name}", shallow=False)


def run_caller(site, address, *paths):
    command = [sys.executable, inspect.getfile(Uploader), "%s:%d" % address, *paths]
    return subprocess.run(
        command, env=os.environ | {"TOKEN": token(site)}, text=True, capture_output=True
    )


def deliver(packet, end):
    if not packet:
        raise EOFError
    end.sendall(packet)


class Bursty:
    """One connection's timing: a packet is passed on at once, and the next one waits for it."""

    def __init__(self, speed, _caller, _upstream):
        self.speed, self.free_at = speed, time.monotonic()

    def carry(self, packet, end):
        deliver(packet, end)
        now = time.monotonic()
        if self.speed:
            self.free_at = max(self.free_at, now - 0.01) + len(packet) / self.speed
        time.sleep(max(self.free_at - now, 0) if self.speed else 0.001)

    def deliver_due(self):
        return math.inf


class Steady:
    """One connection's timing: a packet is delivered once it has been carried, and then delayed.

    `pauses` is shared by a gateway's connections. One is used up when 4,500 bytes have been sent.
    """

    def __init__(self, speed, caller, upstream, delay, pauses):
        self.speed, self.upstream, self.delay, self.pauses = speed, upstream, delay, pauses
        self.free_at, self.in_flight, self.sent = {caller: 0, upstream: 0}, [], 0
        for end in [caller, upstream]:
            end.setsockopt(socket.IPPROTO_TCP, socket.TCP_NODELAY, 1)

    def carry(self, packet, end):
        self.free_at[end] = max(self.free_at[end], time.monotonic()) + len(packet) / self.speed
        self.sent += len(packet) if end is self.upstream else 0
        if self.sent > 4_500 and self.pauses:
            self.free_at[end] += self.pauses.pop()
        self.in_flight.append((self.free_at[end] + self.delay, packet, end))
        self.in_flight.sort(key=lambda delivery: delivery[0])

    def deliver_due(self):
        """Returns when the next packet is due."""
        while self.in_flight and self.in_flight[0][0] <= time.monotonic():
            _, packet, end = self.in_flight.pop(0)
            deliver(packet, end)
        return self.in_flight[0][0] if self.in_flight else math.inf


class Gateway:
    """Forwards each connection up to a limit, and then resets it, closes it or goes silent.

    If it's "silent", the caller sees a close. If it's "mute", neither end sees anything.
    """

    def __init__(
        self, manner, max_age=math.inf, max_bytes=math.inf, max_idle=math.inf,
        speed=None, timing=Bursty, cut_at=None,
    ):
        self.manner, self.timing = manner, timing
        self.speed = speed  # In bytes a second.
        self.cut_at = cut_at  # A packet that never gets through.
        self.max_age, self.max_bytes, self.max_idle = max_age, max_bytes, max_idle
        self.listener = socket.create_server(("127.0.0.1", 0))
        self.address = self.listener.getsockname()
        threading.Thread(target=self.accept, daemon=True).start()

    def accept(self):
        while True:
            caller, _ = self.listener.accept()
            threading.Thread(target=self.serve, args=(caller,), daemon=True).start()

    def serve(self, caller):
        with (
            contextlib.suppress(OSError, EOFError),
            caller,
            socket.create_connection(SERVER) as upstream,
        ):
            self.forward_until_limit(caller, upstream)
            if self.manner == "reset":
                reset_on_close(caller)
                reset_on_close(upstream)
            elif self.manner == "silent":
                caller.close()  # This saves waiting for the caller's timeout.
                time.sleep(600)
            elif self.manner == "mute":
                time.sleep(600)

    def forward_until_limit(self, caller, upstream):
        """Raises EOFError if a close by either end gets through first."""
        timing = self.timing(self.speed, caller, upstream)
        other_end = {caller: upstream, upstream: caller}
        opened = active = time.monotonic()
        carried = 0
        while True:
            deadline = min(opened + self.max_age, active + self.max_idle)
            wait = min(timing.deliver_due(), deadline) - time.monotonic()
            ready, _, _ = select.select(list(other_end), [], [], min(max(wait, 0), 0.01))
            if time.monotonic() > deadline:
                return
            for end in ready:
                packet = end.recv(1400)
                carried += len(packet)
                if carried > self.max_bytes or packet == self.cut_at:
                    return
                active = time.monotonic()
                timing.carry(packet, other_end[end])
                if not packet:
                    del other_end[end]
