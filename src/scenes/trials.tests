// One trial of a kind runs at a time, and its cut counts for that kind alone (rules 10 and 11 of
// NOTES.md).
import tasks
import server/scenarios { checkpoint, wait }
import ./support/callers { hello, send }
import ./support/histories { break_byte_trial, reset_after, take_trial, with_cuts }
import ./support/replies { field, line_of, number, usual_advice, without_advice }
import ./support/requests { hello_request }
import ./support/server { restart_after, with_server }
import ./support/sockets { ask, ask_ahead, carry, connect, reset, say, sign_in, visit }
import ./support/staff { report_on, retest, trial_results }

with scenarios

// ## Granting

test "with no cuts no trial is due, and only a site can ask for one, of age or bytes" {
  with_server(() => {
    expect hello("a") == "OK connection=1 {usual_advice}"
    for kind in ["age", "bytes"] {
      expect send("a", "TRIAL {kind}") == "ERR undue {usual_advice}"
    }

    expect send("a", each("TRIAL idle", "TRIAL", "TRIAL age bytes")) == "ERR bad"
    _ = hello("sam", "staff")
    expect send("sam", "TRIAL age") == "ERR bad"
  })
}

test "a connection that was reported lost or closed can't become a trial" {
  with_cuts(0s, () => {
    socket = sign_in()
    _ = visit(["{each("LOST", "CLOSED")} 4"])
    expect say(socket, "TRIAL bytes") == "ERR undue" and say(socket, "PING") == "OK"
    expect visit() == "OK connection=6 trials=bytes"
  })
}

test "of several connections that ask at once, one gets each kind of trial" {
  with_cuts(2s, () => {
    kinds = ["age", "bytes", "age", "bytes", "age"]
    sockets = kinds.map(_ => connect())
    replies = simulate(
      only: [],
      () => tasks.map_index(
        5,
        i => ask_ahead(sockets[i], [hello_request, "TRIAL {kinds[i]}\n"])[1],
      ),
    )
    expect replies.count(reply => reply == "ERR undue") == 3
    report = report_on()
    for kind in ["age", "bytes"] { expect report.count(" kind={kind} ") == 1 }
  })
}

test "no trial slips in while another is breaking" {
  with_cuts(0s, () => {
    trial = take_trial("bytes")
    _ = carry(trial, 100_000)
    (asker, reporter) = (sign_in(), sign_in())
    (_, _, replies) = simulate(
      only: [],
      () => tasks.all(
        () => reset(trial),
        () => say(reporter, each("PING", "LOST 4")),
        () => ask_ahead(asker, List.filled(5, "TRIAL bytes\n")),
      ),
    )
    expect replies.all(reply => reply == "ERR undue") and trial_results() == ["4 broke"]
  })
}

test "a trial is still one after being quiet for long enough to be forgotten" {
  with_cuts(0s, () => {
    trial = take_trial("bytes")
    for _ in 0..500 { _ = visit() }
    reset_after(100_000, connections: 2)
    _ = visit(["LOST 505", "LOST 506"])
    expect field(report_on(), "likeliest") == "bytes"
    expect say(sign_in(), "TRIAL bytes") == "ERR undue" and trial_results() == ["4 running"]

    expect Net.write(trial, "PI") is :sent
    wait(1s)
    if each(false, true) { _ = visit(["LOST 4"]) } else { reset(trial) }
    restart_after(:power_loss)
    expect trial_results() == ["4 broke"]
  })
}

// ## Results

fn top_of_range(label: Str) -> Int {
  range = field(line_of(report_on(), "suspect {label}="), label)
  range.cut_text("..").1?.to_int() else panic("no range")
}

test "an age trial that reaches its target clears that limit, and nobody else is sent past it" {
  with_cuts(2s, () => {
    target = top_of_range("age_ms") + 1
    welcome = hello("4")
    expect without_advice(welcome) == "OK connection=4 trials=age,bytes"
    var reply = send("4", "TRIAL age")
    expect without_advice(reply) == "OK target={target}" and number(reply, "max_age_ms") == target
    expect number(reply, "keepalive_ms") == target / 20
    for name in ["part", "max_bytes"] { expect field(reply, name) == field(welcome, name) }
    expect send("4", "TRIAL bytes").starts_with("ERR undue ")

    expect without_advice(hello("5")) == "OK connection=5 trials=bytes"
    refusal = send("5", "TRIAL age")
    expect refusal.starts_with("ERR undue ")
    expect field(refusal, "max_age_ms") == field(welcome, "max_age_ms")
    expect send("5", "BYE") == "OK"
    expect line_of(report_on(), "trial ") == "trial 4 kind=age target={target} result=running"

    while field(reply, "handover") == "no" {
      wait(number(reply, "keepalive_ms") * 1ms)
      reply = send("4", "PING")
      expect number(reply, "max_age_ms") == target
    }

    expect send("4", "BYE") == "OK" and trial_results() == ["4 passed"]
    report = report_on()
    expect field(report, "likeliest") == "bytes" and field(report, "max_age_ms") == "none"
  })
}

test "an age trial's cut counts for age alone" {
  with_cuts(2s, () => {
    trial = take_trial("age")
    opened_at = checkpoint().at
    while checkpoint().at - opened_at < 2_000 {
      wait(100ms)
      _ = say(trial, "PING")
    }

    reset(trial)
    expect trial_results() == ["4 broke"]
    expect visit(["LOST 4"]) == "OK connection=5 trials=bytes"
    report = report_on()
    expect report.contains(" cuts=3 likeliest=age\n")
    expect field(line_of(report, "suspect age_ms="), "cuts") == "1,2,4"
    expect field(line_of(report, "suspect bytes="), "cuts") == "1,2"
  })
}

test "a byte trial's cut counts for bytes alone, though it was as old as the others" {
  with_cuts(2s, () => {
    trial = take_trial("bytes")
    wait(2s)
    expect field(carry(trial, 100_000), "handover") == "now"  // It's still held to the site's age.
    reset(trial)
    _ = visit(["LOST 4"])
    report = report_on()
    expect field(report, "likeliest") == "bytes"
    expect field(line_of(report, "suspect bytes="), "cuts") == "1,2,4"
    expect field(line_of(report, "suspect age_ms="), "cuts") == "1,2"
  })
}

test "a trial that's closed on purpose short of its target has no result, and another is due" {
  with_cuts(0s, () => {
    trial = take_trial("bytes")
    match each("bye", "owned up", "bad request", "shutdown", "crash") {
      "bye" => expect say(trial, "BYE") == "OK"
      "owned up" => {
        reset(trial)
        _ = visit(["CLOSED 4"])
      }
      "bad request" => expect say(trial, "DANCE") == "ERR bad"
      "shutdown" => restart_after(:shutdown)
      else => restart_after(:power_loss)
    }

    expect trial_results() == [] and visit().ends_with(" trials=bytes")
  })
}

// ## Rests

test "a kind rests after its trial breaks, until another connection gets well past that" {
  with_cuts(0s, () => {
    expect say(take_trial("bytes"), "BYE") == "OK" and trial_results() == []
    break_byte_trial(20_000)
    socket = connect()
    expect without_advice(ask(socket, hello_request)) == "OK connection=6"
    expect say(socket, "LOST 5") == "OK" and say(socket, "TRIAL bytes") == "ERR undue"
    _ = carry(socket, 30_000)
    expect say(socket, "BYE") == "OK"
    if each(false, true) { restart_after(:power_loss) }
    expect visit() == "OK connection=7 trials=bytes"
  })
}

test "a rest lasts for 200 connections or until a retest, across restarts" {
  with_cuts(0s, () => {
    break_byte_trial(100_000)
    restart_after(:power_loss)
    for id in 5..=203 { expect visit() == "OK connection={id}" }
    second = connect()
    expect without_advice(ask(second, hello_request)) == "OK connection=204 trials=bytes"
    expect say(second, "TRIAL bytes").starts_with("OK target=")
    _ = carry(second, 100_000)
    reset(second)
    expect visit() == "OK connection=205"

    evidence = report_on()
    expect retest() == "OK"
    restart_after(:power_loss)
    expect report_on() == evidence

    third = take_trial("bytes")
    while field(carry(third, 10_000), "handover") == "no" {}
    expect say(third, "BYE") == "OK"
    report = report_on()
    expect field(report, "likeliest") == "none" and field(report, "max_bytes") == "none"
    expect trial_results() == ["4 broke", "204 broke", "206 passed"]
  })
}

test "a trial that breaks after 200 more connections have opened gets no rest" {
  with_cuts(0s, () => {
    trial = take_trial("bytes")
    for id in 5..=204 { expect visit() == "OK connection={id}" }
    _ = carry(trial, 100_000)
    reset(trial)
    expect trial_results() == ["4 broke"] and visit() == "OK connection=205 trials=bytes"
  })
}

test "a retest ends only that site's rests, and only those that have begun" {
  with_cuts(0s, () => {
    trial = take_trial("bytes")
    _ = carry(trial, 100_000)
    is_reported = each(false, true)
    if is_reported { _ = visit(["LOST 4"]) }
    expect retest() == "OK"
    expect visit().contains(" trials=") == is_reported

    _ = say(trial, "PING")  // If it was reported lost, it was only slow.
    expect trial_results() == ["4 running"] and not visit().contains(" trials=")
    reset(trial)
    expect retest("alpine") == "OK" and not visit().contains(" trials=")

    // Confirming the break afterwards doesn't begin its rest again, and nor does a second retest.
    expect retest() == "OK"
    _ = visit(["LOST 4"])
    expect visit().ends_with(" trials=bytes")
    expect retest() == "OK" and visit().ends_with(" trials=bytes")
  })
}

test "whatever fails, a retest that got OK has ended the rest" {
  with_cuts(0s, () => {
    break_byte_trial(100_000)
    _ = hello("sam", "staff")
    reply = simulate(() => send("sam", "RETEST seaview"))
    restart_after(:power_loss)
    expect trial_results() == ["4 broke"]
    if reply == "OK" { expect visit().ends_with(" trials=bytes") }
  })
}
