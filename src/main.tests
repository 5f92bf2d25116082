// These tests run the real main on a simulated network, disk and clock.
import tasks
import server/scenarios { move_clock, power_loss, start, wait, write_bytes }

with scenarios

fn with_server(scenario: fn()) {
  scenarios.run(
    main,
    settings: [
      "--listen",
      "127.0.0.1:8090",
      "SITE_TOKENS=seaview:seaview-0123456789abcdef,alpine:alpine-0123456789abcdef",
    ],
    scenario,
  )
}

// Sends a line on the named connection. Returns the reply, which is empty if there wasn't one.
fn send(connection: Str, line: Str) -> Text {
  write_bytes(connection, "{line}\n", 10s).bytes().utf8_lossy().trim_end()
}

fn hello(connection: Str, caller: Str = "seaview") -> Text {
  send(connection, "HELLO {caller}-0123456789abcdef")
}

// Returns the value of a `name=value` word.
fn field(reply: Str, name: Str) -> Text {
  values = reply.words().filter_map(word => word.strip_prefix("{name}="))
  values.first() else panic("no {name} in {reply}")
}

fn number(reply: Str, name: Str) -> Int { field(reply, name).to_int() else panic("no number") }

// ## Signing in

test "each site's connections are numbered, and no number is used again after a power loss" {
  with_server(() => {
    expect hello("a").starts_with("OK connection=1")
    expect hello("b", "alpine").starts_with("OK connection=1")
    power_loss()
    start([])
    expect hello("c").starts_with("OK connection=2")
  })
}

test "connections that open at once get different numbers" {
  with_server(() => {
    replies = simulate(only: [], () => tasks.map_index(3, i => hello("caller-{i}")))
    for i, reply in replies.sorted() { expect reply.starts_with("OK connection={i + 1}") }
  })
}

test "a connection is closed unless it begins with a known token" {
  with_server(() => {
    (request, expected) = each(("HELLO guess\n", "ERR denied\n"), ("PING\n", "ERR bad\n"))
    reply = write_bytes("stranger", request, 1s)
    expect reply.bytes() == expected.bytes and reply.is_closed()
  })
}

// ## How connections end

test "a site can speak only of its own earlier connections" {
  with_server(() => {
    command = each("LOST", "CLOSED")
    for name in ["a", "b"] { _ = hello(name) }
    _ = hello("other", "alpine")
    expect send("other", "{command} 2") == "ERR missing"
    expect send("b", "{command} 1").starts_with("OK")
    expect send("b", "{command} 2") == "ERR bad"
  })
}

test "a connection may be quiet between requests for longer than within one" {
  with_server(() => {
    for name in ["quiet", "stalled"] { _ = hello(name) }
    _ = write_bytes("stalled", "PI", 1s)
    wait(2m)
    expect write_bytes("stalled", "", 1s).bytes() == "BYE silent\n"
    expect send("quiet", "BYE") == "OK"
  })
}

// ## Advice

// Has a connection go silent in the middle of a request at that age, and reports it as lost.
fn cut_at_age(name: Str, age: Duration) {
  id = number(hello(name), "connection")
  wait(age)
  _ = write_bytes(name, "PI", 1s)
  _ = hello("{name}-successor")
  expect send("{name}-successor", "LOST {id}").starts_with("OK")
  expect send("{name}-successor", "BYE") == "OK"
}

test "after two cuts at one age, that site alone is told to hand over beforehand" {
  with_server(() => {
    for name in ["a", "b"] { cut_at_age(name, 20s) }
    expect 16_000 < number(hello("c"), "max_age_ms") < 17_000
    expect field(hello("other", "alpine"), "max_age_ms") == "none"

    wait(16s)
    expect field(send("c", "PING"), "handover") == "no"
    wait(1s)
    expect field(send("c", "PING"), "handover") == "now"
    expect field(send("other", "PING"), "handover") == "no"
  })
}

test "a limit is dropped as soon as it's outlived, even in the middle of a request" {
  with_server(() => {
    for name in ["a", "b"] { cut_at_age(name, 20s) }
    _ = hello("survivor")
    wait(21s)
    expect field(hello("c"), "max_age_ms") != "none"  // An open socket alone proves nothing.
    _ = write_bytes("survivor", "PI", 1s)
    expect field(send("c", "PING"), "max_age_ms") == "none"
  })
}

test "cuts and survivors both outlast a power loss and a clock that's set back" {
  with_server(() => {
    for name in ["a", "b"] { cut_at_age(name, 20s) }
    power_loss()
    move_clock(-1h)
    start([])
    expect field(hello("survivor"), "max_age_ms") != "none"
    wait(21s)
    expect field(send("survivor", "PING"), "max_age_ms") == "none"

    power_loss()
    start([])
    expect field(hello("c"), "max_age_ms") == "none"
  })
}
