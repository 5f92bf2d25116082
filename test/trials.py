#!/usr/bin/env python3
"""Has the sample caller take trials, through real gateways."""
import hashlib
import pathlib
import time

from support import (
    SERVER, Connection, Gateway, Uploader, make_cuts, photo_to_upload, report, run_caller, server,
    token, wait_until_closed,
)


def suggest_limits(site, pause):
    """Has two connections wait, carry 100,000 bytes each and be reset, and reports them lost."""
    connections = [Connection(SERVER, token(site)) for _ in range(2)]
    time.sleep(pause)
    for number, connection in enumerate(connections):
        connection.ask(f"BEGIN {number}.jpg 100000 {hashlib.sha256(bytes(100_000)).hexdigest()}")
        connection.send_part(f"{number}.jpg", 0, bytes(100_000))
        connection.receive()
    make_cuts(site, connections)


def upload(site, address, size):
    """Sends a photo, and returns the lines that the caller printed."""
    with photo_to_upload(site, size) as name:
        caller = run_caller(site, address, name)
        assert (caller.returncode, caller.stderr) == (0, ""), caller
    return caller.stdout.splitlines()


def results(site):
    trials = [line.split() for line in report(site) if line.startswith("trial ")]
    return sorted(f"{kind} {result}" for _, _, kind, _, result in trials)


def check_false_byte_limit(site):
    suggest_limits(site, pause=0)
    assert upload(site, SERVER, 1_000_000) == ["done, with 0 cuts and 1 handovers"]
    assert results(site) == ["kind=bytes result=passed"], report(site)
    assert report(site)[0].endswith(" cuts=2 likeliest=none"), report(site)


def check_true_byte_limit(site):
    suggest_limits(site, pause=0)
    trial, done = upload(site, Gateway("reset", max_bytes=100_000).address, 500_000)
    assert trial == "trial cut" and done.startswith("done, with 0 cuts "), (trial, done)
    assert results(site) == ["kind=bytes result=broke"], report(site)
    assert report(site)[0].endswith(" cuts=3 likeliest=bytes"), report(site)


def check_true_age_limit(site):
    suggest_limits(site, pause=2)
    trial, done = upload(site, Gateway("reset", max_age=2, speed=1_000_000).address, 3_000_000)
    assert trial == "trial cut" and done.startswith("done, with 0 cuts and "), (trial, done)
    assert int(done.split()[-2]) <= 5, done
    assert results(site) == ["kind=age result=broke", "kind=bytes result=passed"], report(site)
    summary, advice, *_ = report(site)
    assert summary.endswith(" cuts=3 likeliest=age") and advice.endswith(" max_bytes=none"), summary


def check_false_age_limit(site):
    suggest_limits(site, pause=2)
    [done] = upload(site, Gateway("reset", speed=1_000_000).address, 3_500_000)
    assert done.startswith("done, with 0 cuts and "), done
    assert results(site) == ["kind=age result=passed", "kind=bytes result=passed"], report(site)
    assert report(site)[0].endswith(" open=0 cuts=2 likeliest=none"), report(site)


def check_unfinished_age_trial(site):
    suggest_limits(site, pause=4)
    [done] = upload(site, Gateway("reset", speed=1_000_000).address, 500_000)
    assert done.startswith("done, with 0 cuts and "), done
    assert results(site) == ["kind=bytes result=passed"], report(site)
    assert report(site)[0].endswith(" open=0 cuts=2 likeliest=age"), report(site)


def check_unanswered_age_trial(site):
    # The uploads end while a ping is unanswered, so no BYE gets through and it's reported CLOSED.
    suggest_limits(site, pause=2)
    started = time.monotonic()
    [done] = upload(site, Gateway("mute", speed=1_000_000, cut_at=b"PING\n").address, 1_000_000)
    assert done.startswith("done, with 0 cuts and ") and time.monotonic() - started < 30, done
    assert results(site) == ["kind=bytes result=passed"], report(site)
    assert " open=0 cuts=2 " in report(site)[0], report(site)


def check_offer_taken_meanwhile(site):
    suggest_limits(site, pause=0)
    uploader = Uploader(SERVER, token(site))
    rival = Connection(SERVER, token(site))
    rival.ask("TRIAL bytes")
    pathlib.Path("small.jpg").write_bytes(b"small")
    uploader.upload("small.jpg")
    assert not uploader.connection.is_trial
    uploader.leave()
    rival.leave()


def check_giving_up(site):
    suggest_limits(site, pause=0)
    pathlib.Path("small.jpg").write_bytes(b"small")
    assert run_caller(site, SERVER, "small.jpg", "absent.jpg").returncode == 1
    wait_until_closed(site)
    assert results(site) == [], report(site)


CHECKS = {
    "false-bytes": check_false_byte_limit,
    "true-bytes": check_true_byte_limit,
    "true-age": check_true_age_limit,
    "false-age": check_false_age_limit,
    "unfinished": check_unfinished_age_trial,
    "unanswered": check_unanswered_age_trial,
    "taken": check_offer_taken_meanwhile,
    "giving-up": check_giving_up,
}

with server(CHECKS):
    for site, check in CHECKS.items():
        check(site)
