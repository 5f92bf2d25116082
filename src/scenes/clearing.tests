// Staff can clear a site's unconfirmed breaks, which removes no cut or other evidence (rules 6 and
// 12 of NOTES.md).
import tasks
import server/scenarios { close, wait }
import ./support/callers { begin, finish, hello, send, send_part }
import ./support/histories { break_byte_trial, report_both_lost, with_cuts, with_unreported_resets }
import ./support/replies { field, line_of, listed, no_limits, number, usual_advice, without_advice }
import ./support/requests { begin_request, part_request }
import ./support/server { Stop, published, restart_after, with_server }
import ./support/sockets { ask, carry, hang_up, reset, say, sign_in, visit }
import ./support/staff { ask_as_staff, report_on, retest, trial_results }

with scenarios

fn clear() -> Text { ask_as_staff("CLEAR seaview") }

// Has a connection sign in, and close in an orderly way with no BYE. Returns its number.
fn quit_once(site: Str = "seaview") -> Int {
  id = number(hello("quitter", site), "connection")
  close("quitter")
  wait(100ms)
  id
}

test "cleared breaks leave the report and the count of connections, and are only cleared once" {
  with_server(() => {
    for _ in 0..2 { _ = quit_once() }
    reset(sign_in())
    _ = visit()
    report = report_on()
    expect number(report, "connections") == 4 and listed(report, "break") == [1, 2, 3]

    expect clear() == "OK cleared=3"
    summary = "site seaview connections=1 open=0 cuts=0 likeliest=none"
    expect report_on().lines() == ["OK lines=2", summary, no_limits]
    expect line_of(ask_as_staff("SITES"), "site seaview ") == summary
    expect clear() == "OK cleared=0"
  })
}

test "a connection that was open during a CLEAR gets its line when it breaks" {
  with_server(() => {
    _ = quit_once()
    socket = sign_in()
    expect clear() == "OK cleared=1" and report_on().contains(" connections=1 open=1 ")
    expect say(socket, "PING") == "OK"
    reset(socket)
    report = report_on()
    expect report.contains(" connections=1 open=0 ") and listed(report, "break") == [2]
    expect visit() == "OK connection=3"
  })
}

test "breaks stay cleared after a restart or a crash, and their numbers aren't used again" {
  with_server(() => {
    for _ in 0..2 { _ = quit_once() }
    expect clear() == "OK cleared=2"
    restart_after(each(Stop.all))
    report = report_on()
    expect number(report, "connections") == 0 and listed(report, "break") == []
    expect quit_once() == 3 and clear() == "OK cleared=1"
  })
}

test "only staff can clear, and only the one site that they name" {
  with_server(() => {
    for site in ["seaview", "alpine"] { _ = quit_once(site) }
    _ = hello("sam", "staff")
    expect send("sam", "CLEAR nowhere") == "ERR missing"
    expect send("sam", "CLEAR alpine") == "OK cleared=1"
    for line in ["CLEAR", "CLEAR seaview 1"] { expect ask_as_staff(line) == "ERR bad" }
    _ = hello("site")
    expect send("site", "CLEAR seaview") == "ERR bad"
    expect listed(report_on("alpine"), "break") == [] and listed(report_on(), "break") == [1]
  })
}

test "an upload carries on after its connection's break is cleared" {
  with_server(() => {
    (first, whole) = (sign_in(), "01234567")
    _ = ask(first, begin_request(whole))
    expect ask(first, part_request(0, whole[..4])).starts_with("OK committed=4 ")
    reset(first)
    expect clear() == "OK cleared=1"

    _ = hello("second")
    expect without_advice(begin("second", whole)) == "OK gaps=4-8"
    _ = send_part("second", 4, whole[4..])
    expect without_advice(finish("second")) == "OK" and published() == whole
  })
}

// ## What's still evidence

// Returns a report without its breaks, or its counts of lines and connections.
fn lasting_lines(report: Str) -> List<Text> {
  [_, summary, ..] = report.lines()[..] else panic("{report}")
  lines = report.lines()[2..].filter(line => not line.starts_with("break "))
  [summary.replace(" connections={field(summary, "connections")} ", " ")] + lines.map(it => "{it}")
}

test "a CLEAR leaves cuts and their limit as they were" {
  with_cuts(0s, () => {
    _ = quit_once()
    before = report_on()
    expect before.contains(" connections=4 open=0 cuts=2 likeliest=bytes\n")
    expect clear() == "OK cleared=1"
    after = report_on()
    expect number(after, "connections") == 3 and listed(after, "break") == []
    expect lasting_lines(after) == lasting_lines(before)
  })
}

test "a limit that a break ruled out doesn't come back when the break is cleared" {
  with_cuts(0s, () => {
    socket = sign_in()
    _ = carry(socket, 150_000)
    if each(false, true) { reset(socket) } else { hang_up(socket) }
    before = report_on()
    expect before.contains(" likeliest=none\n{no_limits}\n") and before.contains(" survivor=4 ")
    expect clear() == "OK cleared=1"
    restart_after(:power_loss)
    expect lasting_lines(report_on()) == lasting_lines(before)
    expect hello("next") == "OK connection=5 {usual_advice}"
  })
}

test "a LOST makes a cut of a cleared break, which a further CLEAR leaves alone" {
  with_unreported_resets(() => {
    expect clear() == "OK cleared=2"
    report_both_lost()
    expect clear() == "OK cleared=0"
    report = report_on()
    expect report.contains(" connections=3 open=1 cuts=2 likeliest=bytes\n")
    expect listed(report, "cut") == [1, 2] and report.count(" how=reset ") == 2
  })
}

test "a cleared break that the caller owns up to stays cleared, and can't then be reported lost" {
  with_unreported_resets(() => {
    expect clear() == "OK cleared=2"
    _ = visit(["CLOSED 1", "LOST 1"])
    expect report_on().contains(" connections=1 open=0 cuts=0 ") and clear() == "OK cleared=0"
  })
}

test "a trial whose break is cleared keeps its result, and its kind rests until a retest" {
  with_cuts(0s, () => {
    break_byte_trial(100_000)
    expect clear() == "OK cleared=1" and trial_results() == ["4 broke"]
    socket = sign_in()
    expect say(socket, "TRIAL bytes") == "ERR undue" and retest() == "OK"
    expect say(socket, "TRIAL bytes").starts_with("OK target=")
  })
}

// ## Races and faults

test "when staff clear at once as a connection breaks, each break is counted once or still listed" {
  with_unreported_resets(() => {
    socket = sign_in()
    for name in ["sam", "pat"] { _ = hello(name, "staff") }
    (_, replies) = simulate(
      only: [],
      () => tasks.all(
        () => reset(socket),
        () => tasks.map(["sam", "pat"], name => send(name, "CLEAR seaview")),
      ),
    )
    cleared = replies.sum(reply => number(reply, "cleared"))
    left = listed(report_on(), "break")
    expect (cleared == 3 and left == []) or (cleared == 2 and left == [3])
  })
}

test "a LOST that races with a CLEAR makes a cut that's listed and counted" {
  with_unreported_resets(() => {
    _ = hello("reporter")
    _ = hello("sam", "staff")
    _ = simulate(
      only: [],
      () => tasks.all(() => send("sam", "CLEAR seaview"), () => send("reporter", "LOST 1")),
    )
    report = report_on()
    expect listed(report, "cut") == [1] and listed(report, "break") == []
    expect number(report, "connections") == 2
  })
}

test "whatever fails, a CLEAR clears all of the breaks or none, and all if it got OK" {
  with_cuts(0s, () => {
    for _ in 0..2 { _ = quit_once() }
    _ = hello("sam", "staff")
    reply = simulate(() => send("sam", "CLEAR seaview"))
    restart_after(:power_loss)
    report = report_on()
    left = listed(report, "break")
    expect left == [] or (left == [4, 5] and not reply.starts_with("OK"))
    expect listed(report, "cut") == [1, 2] and clear() == "OK cleared={left.size}"
  })
}
