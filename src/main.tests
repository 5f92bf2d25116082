// These tests run the real main on a simulated network, disk and clock.
import tasks
import server/scenarios { power_loss, start, wait, write_bytes }

with scenarios

fn with_server(scenario: fn()) {
  scenarios.run(
    main,
    settings: [
      "--listen",
      "127.0.0.1:8090",
      "SITE_TOKENS=seaview:seaview-0123456789abcdef,alpine:alpine-0123456789abcdef",
    ],
    scenario,
  )
}

// Sends a line on the named connection. Returns the reply, which is empty if there wasn't one.
fn send(connection: Str, line: Str) -> Text {
  write_bytes(connection, "{line}\n", 10s).bytes().utf8_lossy().trim_end()
}

fn hello(connection: Str, caller: Str = "seaview") -> Text {
  send(connection, "HELLO {caller}-0123456789abcdef")
}

// ## Signing in

test "each site's connections are numbered, and no number is used again after a power loss" {
  with_server(() => {
    expect hello("a").starts_with("OK connection=1")
    expect hello("b", "alpine").starts_with("OK connection=1")
    power_loss()
    start([])
    expect hello("c").starts_with("OK connection=2")
  })
}

test "connections that open at once get different numbers" {
  with_server(() => {
    replies = simulate(only: [], () => tasks.map_index(3, i => hello("caller-{i}")))
    for i, reply in replies.sorted() { expect reply.starts_with("OK connection={i + 1}") }
  })
}

test "a connection is closed unless it begins with a known token" {
  with_server(() => {
    (request, expected) = each(("HELLO guess\n", "ERR denied\n"), ("PING\n", "ERR bad\n"))
    reply = write_bytes("stranger", request, 1s)
    expect reply.bytes() == expected.bytes and reply.is_closed()
  })
}

// ## How connections end

test "a site can speak only of its own earlier connections" {
  with_server(() => {
    command = each("LOST", "CLOSED")
    for name in ["a", "b"] { _ = hello(name) }
    _ = hello("other", "alpine")
    expect send("other", "{command} 2") == "ERR missing"
    expect send("b", "{command} 1").starts_with("OK")
    expect send("b", "{command} 2") == "ERR bad"
  })
}

test "a connection may be quiet between requests for longer than within one" {
  with_server(() => {
    for name in ["quiet", "stalled"] { _ = hello(name) }
    _ = write_bytes("stalled", "PI", 1s)
    wait(2m)
    expect write_bytes("stalled", "", 1s).bytes() == "BYE silent\n"
    expect send("quiet", "BYE") == "OK"
  })
}
