// A part whose first packet can't be timed.
fn Pace.send_at(edit self, speed: Int, bytes: Size, round_trip: Duration = 40ms) {
  timed = max(bytes - 1_400, 0)
  arrival = Arrival {
    time: round_trip + bytes * 1s / speed,
    timed: Transfer { bytes: timed, time: timed * 1s / speed },
    was_sent_ahead: false,
  }

  @add_part(bytes, arrival)
}

// Sends that many parts, each of which is meant to take half a second.
fn Pace.follow(edit self, speed: Int, parts: Size) {
  for _ in 0..parts { @send_at(speed, max(@bytes_in(500), 256)) }
}

type Speed = Int where 1_000 <= it <= 2_000_000

test "whatever a link's speed was, parts come to suit what it is now" (
  earlier: [Speed; 3],
  speed: Speed,
) {
  var pace = Pace {}
  for was in earlier { pace.follow(was, parts: 3) }
  pace.follow(speed, parts: 25)

  // Within one packet, a slower link looks the same as a longer round trip.
  expect speed * 4 / 10 <= pace.bytes_in(500) <= max(speed * 6 / 10, 1_400)
}

test "a photo's short last part doesn't mislead, however fast it seems" {
  var pace = Pace {}
  pace.follow(20_000, parts: 10)
  pace.send_at(1_000_000_000, 1_500)
  expect 9_000 < pace.bytes_in(500) < 11_000
}

test "parts that piled up while the server was busy share the time that they took" {
  var pace = Pace {}
  pace.follow(20_000, parts: 10)
  for i in 0..10 {
    piled = Transfer { bytes: 10_000, time: if i == 0 { 5s } else { 0s } }
    pace.add_part(piled.bytes, Arrival { time: piled.time, timed: piled, was_sent_ahead: true })
  }

  expect 9_000 < pace.bytes_in(500) < 11_000
}

test "parts that arrive all at once keep growing, even if a round trip takes as long as a part" {
  var pace = Pace {}
  for _ in 0..8 {
    pace.add_part(max(pace.bytes_in(500), 256), Arrival { time: 500ms, was_sent_ahead: false })
  }

  expect pace.bytes_in(500) > 1_000_000
}
