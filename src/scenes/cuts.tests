// A break is a cut only if it stalled or was reported lost (rule 2 of NOTES.md), and what's
// recorded of each.
import tasks
import server/scenarios { close, wait, write_bytes }
import ./support/callers { begin, hello, send }
import ./support/histories { report_both_lost, reset_after, with_unreported_resets }
import ./support/replies { field, line_of, listed, no_limits, number }
import ./support/requests { begin_request, filler, part_request }
import ./support/server { restart_after, with_server }
import ./support/sockets { hang_up, reset, sign_in }
import ./support/staff { report_on }

with scenarios

test "a cut's record has its age, its bytes in both directions and its idle time" {
  with_server(() => {
    welcome = hello("old")
    wait(20s)
    _ = send("old", "PING")
    wait(7s)
    _ = hello("new")
    _ = send("new", "LOST 1")

    cut = line_of(report_on(), "cut 1 ")
    expect number(cut, "age_ms") / 1000 == 20 and number(cut, "idle_ms") / 1000 == 7
    expect number(cut, "bytes") == "HELLO seaview-0123456789abcdef\n{welcome}\nPING\n".size
  })
}

// ## Stalls

test "a connection may be quiet between requests for longer than within one" {
  with_server(() => {
    for name in ["quiet", "stalled"] { _ = hello(name) }
    _ = write_bytes("stalled", "PI", 1s)
    wait(2m)
    expect write_bytes("stalled", "", 1s).bytes() == "BYE silent\n"
    expect send("quiet", "BYE") == "OK"
    report = report_on()
    expect number(report, "cuts") == 1
    expect report.contains("how=stalled while=sending") and number(report, "idle_ms") == 60_000
  })
}

test "a stall is a cut without being reported, and is listed before an earlier break" {
  with_server(() => {
    for name in ["closed", "stalled"] { _ = hello(name) }
    close("closed")
    _ = write_bytes("stalled", part_request(0, filler(1_000))[..500], 1s)
    wait(1m)
    report = report_on()
    [_, summary, _, cut, unconfirmed] = report.lines()[..] else panic("{report}")
    expect number(summary, "cuts") == 1
    expect cut.starts_with("cut 2 ") and field(cut, "how") == "stalled"
    expect unconfirmed.starts_with("break 1 ") and field(unconfirmed, "how") == "closed"
  })
}

// ## Breaks that the site has to confirm

test "an orderly close with no BYE is a cut only once the caller says so" {
  with_server(() => {
    for name in ["old", "new"] { _ = hello(name) }
    _ = write_bytes("old", each("", "PI"), 1s)
    close("old")
    expect number(report_on(), "cuts") == 0
    _ = send("new", "LOST 1")
    expect number(report_on(), "cuts") == 1
  })
}

test "quitting an upload with parts sent ahead of their replies isn't blamed on the gateway" {
  with_server(() => {
    for name in ["a", "b"] {
      _ = hello(name)
      _ = begin(name, filler(200_000))
      parts = part_request(0, filler(50_000)) + part_request(50_000, filler(50_000))
      _ = write_bytes(name, parts, 0s)
      close(name)
      wait(1s)
    }

    report = report_on()
    expect report.contains(" cuts=0 likeliest=none\n{no_limits}\n")
    expect listed(report, "break") == [1, 2]
  })
}

type Eighths = Int where 0 <= it <= 8
type LossReport = unsaid | before_close | after_close

// A caller sends some of an upload without reading any replies, and then its socket closes.
data Quit { eighths_sent: Eighths, lingers: Bool, is_reset: Bool, report: LossReport }

test "however callers quit, the cuts are just those that the site reports lost" (quits: [Quit; 3]) {
  with_server(() => {
    requests = begin_request(filler(200_000))
      + part_request(0, filler(5_000))
      + part_request(5_000, filler(5_000))
    _ = hello("reporter")
    var lost = List<Int>(), unconfirmed = List<Int>()
    for i, quit in quits {
      id = i + 2
      socket = sign_in()
      expect Net.write(socket, requests[..requests.size * quit.eighths_sent / 8]) is :sent
      if quit.lingers or quit.report is :before_close { wait(1s) }
      if quit.report is :before_close { _ = send("reporter", "LOST {id}") }
      if quit.is_reset { reset(socket) } else { hang_up(socket) }
      if quit.report is :after_close { _ = send("reporter", "LOST {id}") }
      if quit.report is :unsaid { unconfirmed.push(id) } else { lost.push(id) }
    }

    wait(2m)  // None of them turns into a stall.
    report = report_on()
    expect listed(report, "cut") == lost and number(report, "cuts") == lost.size
    expect listed(report, "break") == unconfirmed
    if lost.size < 2 { expect report.lines()[2] == no_limits }
  })
}

test "staff see unconfirmed resets, and the same after a restart" {
  with_server(() => {
    reset_after(100_000, connections: 2)
    report = report_on()
    expect report.starts_with("OK lines=4\n")
      and report.contains(" cuts=0 likeliest=none\n{no_limits}\n")
    expect listed(report, "break") == [1, 2] and report.count(" how=reset while=quiet ") == 2

    restart_after(:power_loss)
    expect report_on() == report
  })
}

test "resets make a limit once they're reported lost, even after a restart" {
  with_unreported_resets(() => {
    report_both_lost()
    report = report_on()
    expect report.contains(" cuts=2 likeliest=bytes\n") and report.count(" how=reset ") == 2
    expect listed(report, "cut") == [1, 2] and listed(report, "break") == []
  })
}

test "a reset that's reported later keeps the idle time from when it was noticed" {
  with_server(() => {
    socket = sign_in()
    wait(3s)
    reset(socket)
    wait(5s)
    _ = hello("reporter")
    _ = send("reporter", "LOST 1")
    report = report_on()
    expect listed(report, "cut") == [1] and report.contains(" how=reset while=quiet ")
    expect number(report, "idle_ms") / 100 == 30
  })
}

test "a reset that was reported beforehand is a cut, even if the report overtook its last bytes" {
  with_server(() => {
    socket = sign_in()
    _ = hello("reporter")
    _ = send("reporter", "LOST 1")
    (last_bytes, how) = each(("", "reported"), ("PI", "reset"), ("PING\n", "reset"))
    expect Net.write(socket, last_bytes) is :sent
    wait(1s)
    expect number(report_on(), "cuts") == if last_bytes.is_empty() { 1 } else { 0 }

    reset(socket)
    report = report_on()
    expect number(report, "cuts") == 1 and field(report, "how") == how
    expect listed(report, "cut") == [1] and listed(report, "break") == []
  })
}

test "a reset that races with its LOST is a cut" {
  with_server(() => {
    _ = hello("reporter")
    _ = simulate(only: [], () => {
      socket = sign_in()
      expect Net.write(socket, each("", "PING\nPING\nPI")) is :sent
      tasks.all(() => reset(socket), () => send("reporter", "LOST 2"))
    })

    expect listed(report_on(), "cut") == [2]
  })
}
