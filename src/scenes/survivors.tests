// A limit is never blamed once a connection has outlived it (rule 1 of NOTES.md).
import server/scenarios { move_clock, power_loss, set_disk_fault, start, wait, write_bytes }
import ./support/callers { hello, send }
import ./support/histories { report_both_lost, reset_after, with_age_limit, with_unreported_resets }
import ./support/replies { field, no_limits, number }
import ./support/requests { begin_request, filler, hello_request, part_request, photo }
import ./support/server { restart_after, with_server }
import ./support/sockets { ask, connect, read_reply, sign_in }
import ./support/staff { report_on }

with scenarios

test "a limit is dropped as soon as it's outlived, even in the middle of a request" {
  with_age_limit(20s, () => {
    _ = hello("survivor")
    wait(21s)
    expect field(hello("c"), "max_age_ms") != "none"  // An open socket alone proves nothing.
    _ = write_bytes("survivor", "PI", 1s)
    expect field(send("c", "PING"), "max_age_ms") == "none"

    restart_after(:shutdown)
    expect field(hello("d"), "max_age_ms") == "none"
  })
}

test "cuts and survivors both outlast a power loss and a clock that's set back" {
  with_age_limit(20s, () => {
    power_loss()
    move_clock(-1h)
    start([])
    expect field(hello("survivor"), "max_age_ms") != "none"
    wait(21s)
    expect field(send("survivor", "PING"), "max_age_ms") == "none"

    restart_after(:power_loss)
    expect field(hello("c"), "max_age_ms") == "none"
  })
}

test "an unconfirmed break that got well past a limit rules it out" {
  with_unreported_resets(() => {
    report_both_lost()
    reset_after(150_000)
    report = report_on()
    expect report.contains(" cuts=2 likeliest=none\n{no_limits}\n")
    expect report.contains(" cut=1 survivor=4 ") and report.contains(" cut=2 survivor=4 ")
    expect report.lines().last() is some(line) and line.starts_with("break 4 ")
  })
}

// ## Silences

test "a pause that was survived still counts after shorter ones" {
  with_server(() => {
    for id in 1..=2 { _ = hello("{id}") }
    wait(30s)
    _ = hello("survivor")
    for id in 1..=2 { _ = send("survivor", "LOST {id}") }
    expect number(send("survivor", "PING"), "keepalive_ms") < 30_000
    wait(40s)
    for _ in 0..2 {
      expect number(send("survivor", "PING"), "keepalive_ms") == 300_000
    }
  })
}

// Connections 1 and 2 are each lost after 2 s of silence.
fn with_idle_limit(scenario: fn()) {
  with_server(() => {
    for id in 1..=2 { _ = hello("{id}") }
    wait(2s)
    _ = hello("reporter")
    for id in 1..=2 { _ = send("reporter", "LOST {id}") }
    expect number(send("reporter", "PING"), "keepalive_ms") < 2_000
    scenario()
  })
}

test "a successor that waits before its HELLO has outlived an idle limit" {
  with_idle_limit(() => {
    socket = connect()
    wait(10s)
    expect number(ask(socket, hello_request), "keepalive_ms") == 300_000
  })
}

test "a silence outlives an idle limit wherever it falls, and whoever is being waited for" {
  with_idle_limit(() => {
    socket = connect()
    requests: List<Text> = [hello_request, begin_request(filler(200_000)), part_request(0, photo)]
    silent = each(0..requests.size)
    for i, request in requests {
      // The silence comes before the request, within it, or while the server works on it.
      at = if i == silent { each(0, 3, request.size - 1, request.size) } else { -1 }
      if 0 <= at < request.size {
        expect Net.write(socket, request[..at]) is :sent
        wait(4s)
        _ = ask(socket, request[at..])
      } else {
        if at == request.size { set_disk_fault(:slow(4s)) }
        _ = ask(socket, request)
        set_disk_fault(:ok)
      }
    }

    expect number(ask(socket, "PING\n"), "keepalive_ms") == 300_000
  })
}

test "a wait for a reply isn't a silence if the caller sends meanwhile, or isn't heard again" {
  with_idle_limit(() => {
    socket = sign_in()
    set_disk_fault(:slow(4s))
    expect Net.write(socket, "PING\n") is :sent
    wait(500ms)
    set_disk_fault(:ok)
    pings = each(0, 8)
    for _ in 0..pings {
      expect Net.write(socket, "PING\n") is :sent
      wait(500ms)
    }

    for _ in 0..=pings { expect number(read_reply(socket), "keepalive_ms") < 2_000 }
    expect report_on().contains("\nsuspect idle_ms=")
  })
}
