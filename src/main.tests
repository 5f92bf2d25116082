// These tests run the real main on a simulated network, disk and clock.
import tasks
import server/scenarios { checkpoint, close, wait }
import ./scenes/support/callers { begin, finish, hello, send, send_part }
import ./scenes/support/histories {
  break_byte_trial, report_both_lost, reset_after, take_trial, with_cuts, with_unreported_resets,
}
import ./scenes/support/replies {
  field, line_of, listed, no_limits, number, usual_advice, without_advice,
}
import ./scenes/support/requests { begin_request, hello_request, part_request }
import ./scenes/support/server { Stop, published, restart_after, with_server }
import ./scenes/support/sockets {
  ask, ask_ahead, carry, connect, hang_up, reset, say, sign_in, visit,
}
import ./scenes/support/staff { ask_as_staff, report_on, retest, trial_results }

with scenarios

// ## Trials

fn top_of_range(label: Str) -> Int {
  range = field(line_of(report_on(), "suspect {label}="), label)
  range.cut_text("..").1?.to_int() else panic("no range")
}

test "with no cuts no trial is due, and only a site can ask for one, of age or bytes" {
  with_server(() => {
    expect hello("a") == "OK connection=1 {usual_advice}"
    for kind in ["age", "bytes"] {
      expect send("a", "TRIAL {kind}") == "ERR undue {usual_advice}"
    }

    expect send("a", each("TRIAL idle", "TRIAL", "TRIAL age bytes")) == "ERR bad"
    _ = hello("sam", "staff")
    expect send("sam", "TRIAL age") == "ERR bad"
  })
}

test "an age trial that reaches its target clears that limit, and nobody else is sent past it" {
  with_cuts(2s, () => {
    target = top_of_range("age_ms") + 1
    welcome = hello("4")
    expect without_advice(welcome) == "OK connection=4 trials=age,bytes"
    var reply = send("4", "TRIAL age")
    expect without_advice(reply) == "OK target={target}" and number(reply, "max_age_ms") == target
    expect number(reply, "keepalive_ms") == target / 20
    for name in ["part", "max_bytes"] { expect field(reply, name) == field(welcome, name) }
    expect send("4", "TRIAL bytes").starts_with("ERR undue ")

    expect without_advice(hello("5")) == "OK connection=5 trials=bytes"
    refusal = send("5", "TRIAL age")
    expect refusal.starts_with("ERR undue ")
    expect field(refusal, "max_age_ms") == field(welcome, "max_age_ms")
    expect send("5", "BYE") == "OK"
    expect line_of(report_on(), "trial ") == "trial 4 kind=age target={target} result=running"

    while field(reply, "handover") == "no" {
      wait(number(reply, "keepalive_ms") * 1ms)
      reply = send("4", "PING")
      expect number(reply, "max_age_ms") == target
    }

    expect send("4", "BYE") == "OK" and trial_results() == ["4 passed"]
    report = report_on()
    expect field(report, "likeliest") == "bytes" and field(report, "max_age_ms") == "none"
  })
}

test "an age trial's cut counts for age alone" {
  with_cuts(2s, () => {
    trial = take_trial("age")
    opened_at = checkpoint().at
    while checkpoint().at - opened_at < 2_000 {
      wait(100ms)
      _ = say(trial, "PING")
    }

    reset(trial)
    expect trial_results() == ["4 broke"]
    expect visit(["LOST 4"]) == "OK connection=5 trials=bytes"
    report = report_on()
    expect report.contains(" cuts=3 likeliest=age\n")
    expect field(line_of(report, "suspect age_ms="), "cuts") == "1,2,4"
    expect field(line_of(report, "suspect bytes="), "cuts") == "1,2"
  })
}

test "a byte trial's cut counts for bytes alone, though it was as old as the others" {
  with_cuts(2s, () => {
    trial = take_trial("bytes")
    wait(2s)
    expect field(carry(trial, 100_000), "handover") == "now"  // It's still held to the site's age.
    reset(trial)
    _ = visit(["LOST 4"])
    report = report_on()
    expect field(report, "likeliest") == "bytes"
    expect field(line_of(report, "suspect bytes="), "cuts") == "1,2,4"
    expect field(line_of(report, "suspect age_ms="), "cuts") == "1,2"
  })
}

test "a connection that was reported lost or closed can't become a trial" {
  with_cuts(0s, () => {
    socket = sign_in()
    _ = visit(["{each("LOST", "CLOSED")} 4"])
    expect say(socket, "TRIAL bytes") == "ERR undue" and say(socket, "PING") == "OK"
    expect visit() == "OK connection=6 trials=bytes"
  })
}

test "a trial that's closed on purpose short of its target has no result, and another is due" {
  with_cuts(0s, () => {
    trial = take_trial("bytes")
    match each("bye", "owned up", "bad request", "shutdown", "crash") {
      "bye" => expect say(trial, "BYE") == "OK"
      "owned up" => {
        reset(trial)
        _ = visit(["CLOSED 4"])
      }
      "bad request" => expect say(trial, "DANCE") == "ERR bad"
      "shutdown" => restart_after(:shutdown)
      else => restart_after(:power_loss)
    }

    expect trial_results() == [] and visit().ends_with(" trials=bytes")
  })
}

test "a kind rests after its trial breaks, until another connection gets well past that" {
  with_cuts(0s, () => {
    expect say(take_trial("bytes"), "BYE") == "OK" and trial_results() == []
    break_byte_trial(20_000)
    socket = connect()
    expect without_advice(ask(socket, hello_request)) == "OK connection=6"
    expect say(socket, "LOST 5") == "OK" and say(socket, "TRIAL bytes") == "ERR undue"
    _ = carry(socket, 30_000)
    expect say(socket, "BYE") == "OK"
    if each(false, true) { restart_after(:power_loss) }
    expect visit() == "OK connection=7 trials=bytes"
  })
}

test "a rest lasts for 200 connections or until a retest, across restarts" {
  with_cuts(0s, () => {
    break_byte_trial(100_000)
    restart_after(:power_loss)
    for id in 5..=203 { expect visit() == "OK connection={id}" }
    second = connect()
    expect without_advice(ask(second, hello_request)) == "OK connection=204 trials=bytes"
    expect say(second, "TRIAL bytes").starts_with("OK target=")
    _ = carry(second, 100_000)
    reset(second)
    expect visit() == "OK connection=205"

    evidence = report_on()
    expect retest() == "OK"
    restart_after(:power_loss)
    expect report_on() == evidence

    third = take_trial("bytes")
    while field(carry(third, 10_000), "handover") == "no" {}
    expect say(third, "BYE") == "OK"
    report = report_on()
    expect field(report, "likeliest") == "none" and field(report, "max_bytes") == "none"
    expect trial_results() == ["4 broke", "204 broke", "206 passed"]
  })
}

test "a trial that breaks after 200 more connections have opened gets no rest" {
  with_cuts(0s, () => {
    trial = take_trial("bytes")
    for id in 5..=204 { expect visit() == "OK connection={id}" }
    _ = carry(trial, 100_000)
    reset(trial)
    expect trial_results() == ["4 broke"] and visit() == "OK connection=205 trials=bytes"
  })
}

test "a retest ends only that site's rests, and only those that have begun" {
  with_cuts(0s, () => {
    trial = take_trial("bytes")
    _ = carry(trial, 100_000)
    is_reported = each(false, true)
    if is_reported { _ = visit(["LOST 4"]) }
    expect retest() == "OK"
    expect visit().contains(" trials=") == is_reported

    _ = say(trial, "PING")  // If it was reported lost, it was only slow.
    expect trial_results() == ["4 running"] and not visit().contains(" trials=")
    reset(trial)
    expect retest("alpine") == "OK" and not visit().contains(" trials=")

    // Confirming the break afterwards doesn't begin its rest again, and nor does a second retest.
    expect retest() == "OK"
    _ = visit(["LOST 4"])
    expect visit().ends_with(" trials=bytes")
    expect retest() == "OK" and visit().ends_with(" trials=bytes")
  })
}

test "whatever fails, a retest that got OK has ended the rest" {
  with_cuts(0s, () => {
    break_byte_trial(100_000)
    _ = hello("sam", "staff")
    reply = simulate(() => send("sam", "RETEST seaview"))
    restart_after(:power_loss)
    expect trial_results() == ["4 broke"]
    if reply == "OK" { expect visit().ends_with(" trials=bytes") }
  })
}

test "no trial slips in while another is breaking" {
  with_cuts(0s, () => {
    trial = take_trial("bytes")
    _ = carry(trial, 100_000)
    (asker, reporter) = (sign_in(), sign_in())
    (_, _, replies) = simulate(
      only: [],
      () => tasks.all(
        () => reset(trial),
        () => say(reporter, each("PING", "LOST 4")),
        () => ask_ahead(asker, List.filled(5, "TRIAL bytes\n")),
      ),
    )
    expect replies.all(reply => reply == "ERR undue") and trial_results() == ["4 broke"]
  })
}

test "of several connections that ask at once, one gets each kind of trial" {
  with_cuts(2s, () => {
    kinds = ["age", "bytes", "age", "bytes", "age"]
    sockets = kinds.map(_ => connect())
    replies = simulate(
      only: [],
      () => tasks.map_index(
        5,
        i => ask_ahead(sockets[i], [hello_request, "TRIAL {kinds[i]}\n"])[1],
      ),
    )
    expect replies.count(reply => reply == "ERR undue") == 3
    report = report_on()
    for kind in ["age", "bytes"] { expect report.count(" kind={kind} ") == 1 }
  })
}

test "a trial is still one after being quiet for long enough to be forgotten" {
  with_cuts(0s, () => {
    trial = take_trial("bytes")
    for _ in 0..500 { _ = visit() }
    reset_after(100_000, connections: 2)
    _ = visit(["LOST 505", "LOST 506"])
    expect field(report_on(), "likeliest") == "bytes"
    expect say(sign_in(), "TRIAL bytes") == "ERR undue" and trial_results() == ["4 running"]

    expect Net.write(trial, "PI") is :sent
    wait(1s)
    if each(false, true) { _ = visit(["LOST 4"]) } else { reset(trial) }
    restart_after(:power_loss)
    expect trial_results() == ["4 broke"]
  })
}

// ## Clearing breaks

fn clear() -> Text { ask_as_staff("CLEAR seaview") }

// Has a connection sign in, and close in an orderly way with no BYE. Returns its number.
fn quit_once(site: Str = "seaview") -> Int {
  id = number(hello("quitter", site), "connection")
  close("quitter")
  wait(100ms)
  id
}

test "cleared breaks leave the report and the count of connections, and are only cleared once" {
  with_server(() => {
    for _ in 0..2 { _ = quit_once() }
    reset(sign_in())
    _ = visit()
    report = report_on()
    expect number(report, "connections") == 4 and listed(report, "break") == [1, 2, 3]

    expect clear() == "OK cleared=3"
    summary = "site seaview connections=1 open=0 cuts=0 likeliest=none"
    expect report_on().lines() == ["OK lines=2", summary, no_limits]
    expect line_of(ask_as_staff("SITES"), "site seaview ") == summary
    expect clear() == "OK cleared=0"
  })
}

test "a connection that was open during a CLEAR gets its line when it breaks" {
  with_server(() => {
    _ = quit_once()
    socket = sign_in()
    expect clear() == "OK cleared=1" and report_on().contains(" connections=1 open=1 ")
    expect say(socket, "PING") == "OK"
    reset(socket)
    report = report_on()
    expect report.contains(" connections=1 open=0 ") and listed(report, "break") == [2]
    expect visit() == "OK connection=3"
  })
}

test "breaks stay cleared after a restart or a crash, and their numbers aren't used again" {
  with_server(() => {
    for _ in 0..2 { _ = quit_once() }
    expect clear() == "OK cleared=2"
    restart_after(each(Stop.all))
    report = report_on()
    expect number(report, "connections") == 0 and listed(report, "break") == []
    expect quit_once() == 3 and clear() == "OK cleared=1"
  })
}

// Returns a report without its breaks, or its counts of lines and connections.
fn lasting_lines(report: Str) -> List<Text> {
  [_, summary, ..] = report.lines()[..] else panic("{report}")
  lines = report.lines()[2..].filter(line => not line.starts_with("break "))
  [summary.replace(" connections={field(summary, "connections")} ", " ")] + lines.map(it => "{it}")
}

test "a CLEAR leaves cuts and their limit as they were" {
  with_cuts(0s, () => {
    _ = quit_once()
    before = report_on()
    expect before.contains(" connections=4 open=0 cuts=2 likeliest=bytes\n")
    expect clear() == "OK cleared=1"
    after = report_on()
    expect number(after, "connections") == 3 and listed(after, "break") == []
    expect lasting_lines(after) == lasting_lines(before)
  })
}

test "only staff can clear, and only the one site that they name" {
  with_server(() => {
    for site in ["seaview", "alpine"] { _ = quit_once(site) }
    _ = hello("sam", "staff")
    expect send("sam", "CLEAR nowhere") == "ERR missing"
    expect send("sam", "CLEAR alpine") == "OK cleared=1"
    for line in ["CLEAR", "CLEAR seaview 1"] { expect ask_as_staff(line) == "ERR bad" }
    _ = hello("site")
    expect send("site", "CLEAR seaview") == "ERR bad"
    expect listed(report_on("alpine"), "break") == [] and listed(report_on(), "break") == [1]
  })
}

test "an upload carries on after its connection's break is cleared" {
  with_server(() => {
    (first, whole) = (sign_in(), "01234567")
    _ = ask(first, begin_request(whole))
    expect ask(first, part_request(0, whole[..4])).starts_with("OK committed=4 ")
    reset(first)
    expect clear() == "OK cleared=1"

    _ = hello("second")
    expect without_advice(begin("second", whole)) == "OK gaps=4-8"
    _ = send_part("second", 4, whole[4..])
    expect without_advice(finish("second")) == "OK" and published() == whole
  })
}

test "a limit that a break ruled out doesn't come back when the break is cleared" {
  with_cuts(0s, () => {
    socket = sign_in()
    _ = carry(socket, 150_000)
    if each(false, true) { reset(socket) } else { hang_up(socket) }
    before = report_on()
    expect before.contains(" likeliest=none\n{no_limits}\n") and before.contains(" survivor=4 ")
    expect clear() == "OK cleared=1"
    restart_after(:power_loss)
    expect lasting_lines(report_on()) == lasting_lines(before)
    expect hello("next") == "OK connection=5 {usual_advice}"
  })
}

test "a LOST makes a cut of a cleared break, which a further CLEAR leaves alone" {
  with_unreported_resets(() => {
    expect clear() == "OK cleared=2"
    report_both_lost()
    expect clear() == "OK cleared=0"
    report = report_on()
    expect report.contains(" connections=3 open=1 cuts=2 likeliest=bytes\n")
    expect listed(report, "cut") == [1, 2] and report.count(" how=reset ") == 2
  })
}

test "a cleared break that the caller owns up to stays cleared, and can't then be reported lost" {
  with_unreported_resets(() => {
    expect clear() == "OK cleared=2"
    _ = visit(["CLOSED 1", "LOST 1"])
    expect report_on().contains(" connections=1 open=0 cuts=0 ") and clear() == "OK cleared=0"
  })
}

test "a trial whose break is cleared keeps its result, and its kind rests until a retest" {
  with_cuts(0s, () => {
    break_byte_trial(100_000)
    expect clear() == "OK cleared=1" and trial_results() == ["4 broke"]
    socket = sign_in()
    expect say(socket, "TRIAL bytes") == "ERR undue" and retest() == "OK"
    expect say(socket, "TRIAL bytes").starts_with("OK target=")
  })
}

test "when staff clear at once as a connection breaks, each break is counted once or still listed" {
  with_unreported_resets(() => {
    socket = sign_in()
    for name in ["sam", "pat"] { _ = hello(name, "staff") }
    (_, replies) = simulate(
      only: [],
      () => tasks.all(
        () => reset(socket),
        () => tasks.map(["sam", "pat"], name => send(name, "CLEAR seaview")),
      ),
    )
    cleared = replies.sum(reply => number(reply, "cleared"))
    left = listed(report_on(), "break")
    expect (cleared == 3 and left == []) or (cleared == 2 and left == [3])
  })
}

test "a LOST that races with a CLEAR makes a cut that's listed and counted" {
  with_unreported_resets(() => {
    _ = hello("reporter")
    _ = hello("sam", "staff")
    _ = simulate(
      only: [],
      () => tasks.all(() => send("sam", "CLEAR seaview"), () => send("reporter", "LOST 1")),
    )
    report = report_on()
    expect listed(report, "cut") == [1] and listed(report, "break") == []
    expect number(report, "connections") == 2
  })
}

test "whatever fails, a CLEAR clears all of the breaks or none, and all if it got OK" {
  with_cuts(0s, () => {
    for _ in 0..2 { _ = quit_once() }
    _ = hello("sam", "staff")
    reply = simulate(() => send("sam", "CLEAR seaview"))
    restart_after(:power_loss)
    report = report_on()
    left = listed(report, "break")
    expect left == [] or (left == [4, 5] and not reply.starts_with("OK"))
    expect listed(report, "cut") == [1, 2] and clear() == "OK cleared={left.size}"
  })
}
