// How fast one connection's recent parts have arrived.

// Only a part of more than one packet can be timed.
const timeable_size = 2_048

// A link can pass a short burst far faster than it can keep up, so parts grow by steps.
const max_growth = 8

// Parts that arrive all at once are made this much longer, until they can be timed.
const untimed_stretch = 4

pub data Transfer { bytes: Size = 0, time: Duration = 0s }

fn Transfer.plus(self, other: Transfer) -> Transfer {
  Transfer { bytes: @bytes + other.bytes, time: @time + other.time }
}

fn Transfer.halved(self) -> Transfer { Transfer { bytes: @bytes / 2, time: @time / 2 } }

fn Transfer.bytes_in(self, ms: Size) -> Int { @bytes * ms / max(@time.micros().ceil_div(1000), 1) }

// How one request arrived.
pub data Arrival {
  time: Duration = 0s,  // All of the time since the request before it.
  timed: Transfer = Transfer {},
  was_sent_ahead: Bool = true,  // It came with no pause.
}

// Takes in more of the request. The input that ends a pause can't be timed, since there's no
// telling when it was sent.
pub fn Arrival.add(edit self, input: Transfer, ends_pause: Bool) {
  @time += input.time
  if ends_pause { @was_sent_ahead = false } else { @timed = @timed.plus(input) }
}

// The running estimate, from all of a connection's parts so far.
pub data Pace {
  // The parts, each with all of the time since the request before it. That includes a round trip,
  // so the link is at least this fast, however small they were.
  overall: Transfer = Transfer {},
  // Just the bytes whose arrival could be timed, which leaves round trips and pauses out.
  timed: Transfer = Transfer {},
}

// What came before counts for half as much after each part, so a slow moment is soon forgotten.
// Parts that were sent ahead count as one, since they may have piled up while the server was busy.
pub fn Pace.add_part(edit self, size: Size, arrival: Arrival) {
  if not arrival.was_sent_ahead {
    @overall = @overall.halved()
    if arrival.timed.bytes > 0 { @timed = @timed.halved() }
  }

  @overall = @overall.plus(Transfer { bytes: size, time: arrival.time })
  @timed = @timed.plus(arrival.timed)
}

// How much the connection can be expected to send in that time. That's nothing until it has sent a
// part.
pub fn Pace.bytes_in(self, ms: Size) -> Int {
  claim result <= 8 * @overall.bytes

  least = @overall.bytes_in(ms)
  likely = if @timed.bytes > 0 {
    max(least, @timed.bytes_in(ms))
  } else {
    max(untimed_stretch * least, timeable_size)
  }

  min(likely, max_growth * @overall.bytes)
}
