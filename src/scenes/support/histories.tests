// Gives the site breaks, cuts and trials for a scene to start from.
import net
import server/scenarios { wait, write_bytes }
import ./callers { hello, send }
import ./replies { field, number }
import ./requests { filler, part_request }
import ./server { restart_after, with_server }
import ./sockets { carry, hang_up, reset, say, sign_in, visit }
import ./staff { report_on }

// ## Time

// Has a connection go silent in the middle of a request at that age, and reports it as lost.
fn cut_at_age(name: Str, age: Duration) {
  id = number(hello(name), "connection")
  wait(age)
  _ = write_bytes(name, "PI", 1s)
  _ = hello("{name}-successor")
  expect send("{name}-successor", "LOST {id}").starts_with("OK")
  expect send("{name}-successor", "BYE") == "OK"
}

// Connections 1 and 3 are each cut at that age, and 2 and 4 report them.
pub fn with_age_limit(age: Duration, scenario: fn()) {
  with_server(() => {
    for name in ["a", "b"] { cut_at_age(name, age) }
    scenario()
  })
}

// ## Bytes

// Opens that many connections, and after the pause has each carry one part and be reset.
pub fn reset_after(size: Size, connections: Size = 1, pause: Duration = 0s) {
  sockets = List.filled_by(connections, _ => sign_in())
  wait(pause)
  for socket in sockets { _ = carry(socket, size) }
  for socket in sockets { reset(socket) }
}

// Connections 1 and 2 are each reset after 100,000 bytes, and the server is restarted.
pub fn with_unreported_resets(scenario: fn()) {
  with_server(() => {
    reset_after(100_000, connections: 2)
    restart_after(:shutdown)
    scenario()
  })
}

pub fn report_both_lost() {
  _ = hello("reporter")
  expect field(send("reporter", "LOST 1"), "max_bytes") == "none"
  expect 80_000 < number(send("reporter", "LOST 2"), "max_bytes") < 81_000
}

// Connections 1 and 2 each carry 100,000 bytes and are reset, and 3 reports them. With no pause,
// only bytes are suspected. With one of 2 s, so is age.
pub fn with_cuts(pause: Duration, scenario: fn()) {
  with_server(() => {
    reset_after(100_000, connections: 2, pause: pause)
    _ = visit(["LOST 1", "LOST 2"])
    expect field(report_on(), "likeliest") == if pause == 0s { "bytes" } else { "age,bytes" }
    scenario()
  })
}

pub type Manner = resets | closes | goes_silent

// Opens a connection for each size, and has a gateway cut each once it has sent that much of a
// part.
pub fn cut_together(sizes: [Int], manner: Manner) {
  sockets = sizes.map(_ => sign_in())
  for i, socket in sockets {
    expect Net.write(socket, part_request(0, filler(200_000))[..sizes[i]]) is :sent
    wait(10ms)
  }

  for socket in sockets {
    match manner {
      :resets => reset(socket)
      :closes => hang_up(socket)
      :goes_silent => {}
    }
  }
}

// ## Trials

pub fn take_trial(kind: Str) -> net.Conn {
  socket = sign_in()
  expect say(socket, "TRIAL {kind}").starts_with("OK target=")
  socket
}

pub fn break_byte_trial(size: Size) {
  trial = take_trial("bytes")
  _ = carry(trial, size)
  reset(trial)
}
