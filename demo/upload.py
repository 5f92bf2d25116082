#!/usr/bin/env python3
"""A small caller that follows the server's advice, and takes the trials that it's offered.

    TOKEN=… demo/upload.py HOST:PORT FILE…
"""
import contextlib
import hashlib
import os
import socket
import sys
import threading
import time

MAX_FAILURES_IN_A_ROW = 10
SECONDS_TO_LEAVE = 2  # For an age trial's BYE, which a silent gateway would never answer.


class Rejected(Exception):
    pass


def say(line):
    print(f"{line}\n", end="", flush=True)  # In one write, as two threads may print.


class Connection:
    def __init__(self, address, token, timeout=60):
        self.socket = socket.create_connection(address, timeout)
        self.replies = self.socket.makefile("rb")
        self.fields = {}  # The latest value of each name=value word in the replies.
        self.is_broken = self.is_trial = False
        self.ask(f"HELLO {token}")

    @contextlib.contextmanager
    def noting_breaks(self):
        try:
            yield
        except OSError:
            self.is_broken = True
            raise

    def send(self, line, body=b""):
        rest = memoryview(line.encode() + b"\n" + body)
        with self.noting_breaks():
            while rest:  # Unlike sendall, this times out only when nothing is moving.
                rest = rest[self.socket.send(rest):]

    def receive(self):
        with self.noting_breaks():
            line = self.replies.readline().decode()
            if not line.endswith("\n") or line.startswith(("BYE", "ERR down")):
                raise ConnectionError(line)
        self.fields.update(word.split("=") for word in line.split() if "=" in word)
        if line.startswith("ERR"):
            raise Rejected(line.split()[1])
        return self.fields

    def ask(self, line, body=b""):
        self.send(line, body)
        return self.receive()

    def send_part(self, name, offset, body, photo_digest=None):
        line = f"PART {name} {offset} {len(body)} {hashlib.sha256(body).hexdigest()}"
        self.send(f"{line} {photo_digest}" if photo_digest else line, body)

    def take_trial(self, kind):
        try:
            self.ask(f"TRIAL {kind}")
            self.is_trial = True
        except Rejected:
            pass  # It's no longer due, as when another connection has taken it.

    def close(self):
        self.replies.close()
        self.socket.close()

    def leave(self):
        """Closes on purpose, and returns whether the server heard that."""
        try:
            self.ask("BYE")
            return True
        except OSError:
            return False
        finally:
            self.close()


class AgeTrial(threading.Thread):
    """A spare connection that only pings. It has its own thread, so uploads never wait for it."""

    def __init__(self, connect):
        super().__init__(daemon=True)
        self.connect = connect
        self.is_stopping = threading.Event()
        self.unreported = None  # What the server has to be told, unless a BYE gets through.
        self.start()

    def run(self):
        with contextlib.suppress(OSError, Rejected):
            self.keep_alive(self.connect())
        while self.unreported and not self.is_stopping.is_set():
            self.report()
            self.is_stopping.wait(1 if self.unreported else 0)

    def keep_alive(self, spare):
        self.unreported = f"CLOSED {spare.fields['connection']}"
        try:
            spare.take_trial("age")
            while spare.is_trial and spare.fields["handover"] == "no":
                if self.is_stopping.wait(int(spare.fields["keepalive_ms"]) / 1000):
                    break
                spare.ask("PING")
        except OSError:
            self.unreported = f"LOST {spare.fields['connection']}"
            spare.close()
            say("trial cut")
        else:
            if spare.leave():
                self.unreported = None

    def report(self):
        """Has one try at telling the server how the trial ended, on a connection of its own."""
        if line := self.unreported:
            with contextlib.suppress(OSError, Rejected):
                reporter = self.connect()
                with contextlib.suppress(Rejected):  # The server may have forgotten the trial.
                    reporter.ask(line)
                self.unreported = None
                reporter.leave()

    def stop(self):
        self.is_stopping.set()
        self.join(SECONDS_TO_LEAVE)
        self.report()


class Uploader:
    def __init__(self, address, token, timeout=60):
        self.connect = lambda: Connection(address, token, timeout)
        self.connection = self.connect()
        self.cuts = self.handovers = self.failures_in_a_row = 0
        self.unreported = []  # Lost connections, which aren't cuts until the server is told.
        self.age_trial = None

    def upload(self, path):
        with open(path, "rb") as file:
            digest = hashlib.file_digest(file, "sha256").hexdigest()
            name, size = os.path.basename(path), os.path.getsize(path)
            has_started_again = False
            while True:
                try:
                    # The failure may have been the file's or a successor's, and that's no cut.
                    if self.connection.is_broken:
                        self.replace_lost_connection()
                    self.follow_advice()
                    self.send_gaps(file, name, size, digest)
                    try:
                        return self.finish(name, digest)
                    except Rejected as rejection:
                        # The server has discarded the parts, perhaps because their file was lost.
                        if str(rejection) != "digest" or has_started_again:
                            raise
                        has_started_again = True
                except OSError:
                    if self.failures_in_a_row == MAX_FAILURES_IN_A_ROW:
                        raise
                    time.sleep(self.failures_in_a_row / 2)
                    self.failures_in_a_row += 1

    def replace_lost_connection(self):
        lost, self.connection = self.connection, self.connect()
        lost.close()
        if lost.is_trial:
            say("trial cut")
        else:
            self.cuts += 1
        self.unreported.append(lost.fields["connection"])
        while self.unreported:
            self.connection.ask(f"LOST {self.unreported[0]}")
            self.unreported.pop(0)

    def send_gaps(self, file, name, size, digest):
        gaps = self.connection.ask(f"BEGIN {name} {size} {digest}")["gaps"]
        self.follow_advice()
        for gap in [] if gaps == "none" else gaps.split(","):
            offset, end = map(int, gap.split("-"))
            while offset < end:
                file.seek(offset)
                body = file.read(min(int(self.connection.fields["part"]), end - offset))
                self.connection.send_part(name, offset, body, digest)
                self.connection.receive()
                offset += len(body)
                self.failures_in_a_row = 0
                self.follow_advice()

    def finish(self, name, digest):
        self.connection.ask(f"FINISH {name} {digest}")
        self.failures_in_a_row = 0
        self.follow_advice()

    def follow_advice(self):
        self.hand_over_if_due()
        offered = self.connection.fields.pop("trials", "").split(",")
        if "age" in offered and not (self.age_trial and self.age_trial.is_alive()):
            self.age_trial = AgeTrial(self.connect)
        if "bytes" in offered:
            self.connection.take_trial("bytes")

    def hand_over_if_due(self):
        if self.connection.fields["handover"] == "now":
            old, self.connection = self.connection, self.connect()
            self.handovers += 1
            if not old.leave():
                self.connection.ask(f"CLOSED {old.fields['connection']}")

    def leave(self):
        self.connection.leave()
        if self.age_trial:
            self.age_trial.stop()

    def give_up(self):
        # A trial that just stopped would seem to have broken, and its kind would rest.
        if self.connection.is_trial and not self.connection.is_broken:
            self.connection.leave()
        if self.age_trial:
            self.age_trial.stop()


def main():
    if len(sys.argv) < 3 or "TOKEN" not in os.environ:
        sys.exit(__doc__)
    host, port = sys.argv[1].rsplit(":", 1)
    try:
        uploader = Uploader((host, int(port)), os.environ["TOKEN"])
        try:
            for path in sys.argv[2:]:
                uploader.upload(path)
        except (OSError, Rejected):
            uploader.give_up()
            raise
    except (OSError, Rejected) as failure:
        sys.exit(f"can't upload: {failure}")
    uploader.leave()
    print(f"done, with {uploader.cuts} cuts and {uploader.handovers} handovers")


if __name__ == "__main__":
    main()
