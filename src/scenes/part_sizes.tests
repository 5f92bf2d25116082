// Behind an age limit, a caller's parts suit its own link (rule 14 of NOTES.md).
import tasks
import server/scenarios { checkpoint, set_disk_fault, wait, write_bytes }
import ./support/callers { begin, hello }
import ./support/draws { Tenths }
import ./support/gateway { Gateway, open_wire }
import ./support/histories { with_age_limit }
import ./support/replies { field, number }
import ./support/requests {
  begin_request, digest_of, filler, hello_request, large_photo, part_request, photo,
}
import ./support/server { with_server }
import ./support/sockets { ask, connect, read_reply, reset, say, sign_in, visit }
import ./support/staff { report_on }

with scenarios

test "a new connection is advised the smallest part, until it has sent one of its own" {
  with_server(() => {
    sockets = [sign_in(), sign_in()]
    for _ in 0..20 {
      wait(100ms)
      for socket in sockets { _ = say(socket, "PING") }
    }

    for socket in sockets { reset(socket) }
    _ = visit(["LOST 1", "LOST 2"])

    socket = connect()
    for request in [hello_request, begin_request(large_photo), "PING\n"] {
      expect number(ask(socket, request), "part") == 256
    }

    wait(100ms)
    reply = ask(socket, part_request(0, large_photo[..256], meant: large_photo))
    expect reply.starts_with("OK committed=256 missing=1744 part=2048 ")
    expect number(hello("other"), "part") == 256 and number(report_on(), "part") == 256
  })
}

test "parts are sized by the speed of sending, whatever comes before them" {
  with_age_limit(20s, () => {
    var wire = open_wire(1)
    for _ in 0..each(1, 60) { _ = begin("1", filler(200_000)) }
    wait(each(0s, 10s))
    if each(false, true) {
      // The part is sent ahead, and much of it arrives while the server is busy.
      set_disk_fault(:slow(1s))
      _ = write_bytes("1", "PING\n", 50ms)
      set_disk_fault(:ok)
    }

    started_at = checkpoint().at
    expect wire.carry(Gateway {}, part_request(0, filler(20_000)))
    sending_ms = checkpoint().at - started_at

    // At that speed, a part takes an eighth of a connection's life, to within a tenth.
    part_ms = number(wire.advice, "part") * sending_ms / 20_000
    expect (8 * part_ms - number(wire.advice, "max_age_ms")).abs() < 1_700
  })
}

test "a caller that checks on many uploads before it resumes one isn't cut by its next part" {
  with_age_limit(20s, () => {
    gateway = Gateway { max_age_ms: 20_000 }
    var wire = open_wire(1)
    for _ in 0..60 { _ = begin("1", filler(1_000_000)) }
    expect wire.carry(gateway, part_request(0, filler(1_000)))
    expect field(wire.advice, "handover") == "no"
    expect wire.carry(gateway, part_request(1_000, filler(number(wire.advice, "part"))))
  })
}

// ## Callers of different speeds, behind an age limit of 8 s

type Speed = Int where 2_000 <= it <= 70_000  // In bytes a second.

// Each of the packets with these numbers is held up for 1.5 s.
data Uplink { speed: Speed, round_trip: Duration = 40ms, slow_packets: List<Int> = [] }

// Sends these photos' parts as advised, and expects each part to beat the limit. Returns how many
// milliseconds the last photo took.
fn Uplink.upload(self, sizes: [Int]) -> Int {
  var opened_at = checkpoint().at, started_at = opened_at, socket = sign_in(), packets = 0
  for size in sizes {
    started_at = checkpoint().at
    name = "{size}-{started_at}.jpg"
    var reply = ask(socket, "BEGIN {name} {size} {digest_of(photo)}\n"), sent = 0
    while sent < size {
      if field(reply, "handover") == "now" {
        expect say(socket, "BYE") == "OK"
        (opened_at, socket) = (checkpoint().at, connect())
        reply = ask(socket, hello_request)
      }

      contents = filler(min(number(reply, "part"), size - sent))
      request = part_request(sent, contents, name: name)
      wait(@round_trip)
      for packet in request.bytes.chunks(1_400) {
        packets += 1
        wait(packet.size * 1s / @speed + if @slow_packets.has(packets) { 1.5s } else { 0s })
        expect Net.write(socket, packet) is :sent
      }

      reply = read_reply(socket)
      expect reply.starts_with("OK ") and checkpoint().at - opened_at < 8_000
      sent += contents.size
    }
  }

  expect say(socket, "BYE") == "OK"
  checkpoint().at - started_at
}

test "whatever another caller's speed, parts beat the limit and use most of their link" (
  speeds: [Speed; 2],
  head_start: Tenths,
) {
  with_age_limit(8s, () => {
    times = tasks.map_index(2, i => {
      wait(i * head_start * 100ms)
      Uplink { speed: speeds[i] }.upload([9 * speeds[i]])
    })

    expect times.all(ms => ms < 13_500)
  })
}

test "wherever slow moments fell, the next photo takes at most twice as long as before" {
  with_age_limit(8s, () => {
    steady = Uplink { speed: each(20_000, 70_000), round_trip: each(10ms, 40ms, 200ms) }
    slow_packets: List<Int> = each([1], [3], [5], [6], [2, 5], [4, 5, 6])
    size = 3 * steady.speed
    before = steady.upload([size])
    expect Uplink { ..steady, slow_packets }.upload([7_000, size]) <= 2 * before
  })
}

test "parts grow to suit a link whose round trip takes longer than a part" {
  with_age_limit(8s, () => {
    expect Uplink { speed: 70_000, round_trip: 1s }.upload([100_000]) < 7_000
  })
}
