// A deliberate close, by the caller or by the server, is never a cut (rule 2 of NOTES.md).
import net
import tasks
import server/scenarios { wait, write_bytes }
import ./support/callers { hello, send }
import ./support/histories { with_unreported_resets }
import ./support/replies { field, line_of, listed, no_limits, number, without_advice }
import ./support/requests { begin_request, large_photo }
import ./support/server { restart_after, with_server }
import ./support/sockets { ask_ahead, hang_up, reset, say, sign_in, visit }
import ./support/staff { report_on }

with scenarios

test "a close by either side isn't a cut, even if it's then reported as lost" {
  with_server(() => {
    _ = hello("old")
    match each("bye", "bad request", "long line", "idle", "shutdown", "crash") {
      "bye" => expect send("old", "BYE") == "OK"
      "bad request" => expect send("old", "DANCE") == "ERR bad"
      "long line" => expect write_bytes("old", "x".repeat(600), 1s).bytes() == "ERR bad\n"
      "idle" => wait(31m)
      "shutdown" => {
        _ = write_bytes("old", each("", "PI"), 1s)
        restart_after(:shutdown)
      }
      else => restart_after(:kill)
    }

    _ = hello("new")
    expect send("new", "LOST 1").starts_with("OK")
    expect number(report_on(), "cuts") == 0
  })
}

test "a cut is withdrawn if the caller had closed it, or it turns out to be alive" {
  with_server(() => {
    for name in ["old", "new"] { _ = hello(name) }
    _ = send("new", "LOST 1")
    expect number(report_on(), "cuts") == 1
    (name, request) = each(("new", "CLOSED 1"), ("old", "PING"), ("old", "BYE"))
    expect send(name, request).starts_with("OK")
    expect number(report_on(), "cuts") == 0
  })
}

test "a BYE wins a race with a report that its connection was lost" {
  with_server(() => {
    for name in ["old", "new"] { _ = hello(name) }
    _ = simulate(only: [], () => tasks.all(() => send("old", "BYE"), () => send("new", "LOST 1")))
    expect number(report_on(), "cuts") == 0
  })
}

test "a reset that the caller owns up to can't then be reported lost" {
  with_unreported_resets(() => {
    _ = hello("reporter")
    for line in ["CLOSED 2", "LOST 2", "LOST 1"] { expect send("reporter", line).starts_with("OK") }
    report = report_on()
    expect report.contains(" cuts=1 likeliest=none\n")
    expect listed(report, "cut") == [1] and listed(report, "break") == []
  })
}

test "a connection that's reported lost and then closed stays abandoned, and never becomes a cut" {
  with_server(() => {
    (first, second) = (sign_in(), sign_in())
    for line in ["LOST 1", "CLOSED 1"] { expect say(second, line) == "OK" }
    expect say(first, "PING") == "OK"
    expect ask_ahead(first, [begin_request(large_photo)]) == ["ERR abandoned"]

    reset(first)
    expect say(second, "LOST 1") == "OK"
    report = report_on()
    expect report.contains(" connections=2 open=1 cuts=0 likeliest=none\n")
    expect listed(report, "cut") == [] and listed(report, "break") == []
  })
}

test "a caller can own up to closing a connection that was quiet for long enough to be forgotten" {
  with_server(() => {
    _ = hello("old")
    for _ in 0..500 { hang_up(sign_in()) }
    _ = write_bytes("old", "PI", 1s)
    _ = hello("new")
    reply = send("new", "CLOSED 1")
    wait(2m)
    report = report_on()
    expect number(report, "cuts") == 0 and reply.starts_with("OK")
    expect report.contains(" connections=500 open=1 ")  // The forgotten ones left no gauge behind.
  })
}

test "a line may have 512 bytes, and closing the connection for a longer one leaves no break" {
  with_server(() => {
    _ = hello("a")
    expect without_advice(send("a", "PING".pad_end(512))) == "OK"
    reply = write_bytes("a", "{"PING".pad_end(513)}\n", 1s)
    expect reply.bytes() == "ERR bad\n" and reply.is_closed()
    expect listed(report_on(), "break") == []
  })
}

// ## Callers that don't read

// Has a new connection send requests until their replies no longer fit in the network.
fn stop_reading(request: Str) -> net.Conn {
  socket = sign_in()
  expect Net.write(socket, request.repeat(1_000)) is :sent
  socket
}

test "a caller that's dropped for not reading leaves no break, and its LOST makes no cut" {
  with_server(() => {
    for id in [1, 3] {
      socket = stop_reading(begin_request(large_photo))
      wait(90s)
      expect report_on().contains(" open=0 ") and listed(report_on(), "break") == []
      hang_up(socket)
      _ = visit(["LOST {id}"])
    }

    expect report_on().ends_with(" cuts=0 likeliest=none\n{no_limits}")
  })
}

test "a caller that's reset while it isn't reading leaves a break, which its LOST makes a cut" {
  with_server(() => {
    socket = stop_reading(begin_request(large_photo))
    wait(2s)
    reset(socket)
    expect listed(report_on(), "break") == [1]
    _ = visit(["LOST 1"])
    expect field(line_of(report_on(), "cut 1 "), "how") == "reset"
  })
}

test "a connection that isn't read is a cut just if it's reset or reported before it's dropped" {
  with_server(() => {
    socket = stop_reading(each("PING\n", "FINISH pool.jpg\n"))
    delay = each(20s, 59s, 80s)
    wait(delay)
    if each(false, true) { reset(socket) } else { _ = visit(["LOST 1"]) }
    wait(2m)
    restart_after(:power_loss)

    _ = visit(["LOST 1"])
    report = report_on()
    expect number(report, "cuts") == if delay < 60s { 1 } else { 0 }
    expect listed(report, "break") == []
  })
}

test "dropping a caller leaves no break even if it was reported, once that has been forgotten" {
  with_server(() => {
    socket = sign_in()
    _ = visit([each("LOST 1", "CLOSED 1")])
    for _ in 0..500 { _ = visit() }
    expect Net.write(socket, "PING\n".repeat(1_000)) is :sent
    wait(2m)
    expect report_on().contains(" open=0 cuts=0 ") and listed(report_on(), "break") == []
    hang_up(socket)
  })
}
