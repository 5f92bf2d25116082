import ./logbook { Logbook }
import ./samples { busy_cut, cut_by, quiet_cut, records_of, Sample }

fn advice_after(connections: [Sample]) -> Text { "{without_trial(records_of(connections))}" }

test "each kind of limit has its own remedy" {
  expect advice_after([]) == "part=1048576 keepalive_ms=300000 max_age_ms=none max_bytes=none"
  expect advice_after([busy_cut(60s, 9_000_000), busy_cut(60s, 600_000)])
    == "part=256 keepalive_ms=300000 max_age_ms=50400 max_bytes=none"
  expect advice_after([busy_cut(90s, 500_000), busy_cut(20s, 500_000)])
    == "part=50000 keepalive_ms=300000 max_age_ms=none max_bytes=400000"
  expect advice_after([quiet_cut(400s, 30s), quiet_cut(5s, 30s)])
    == "part=1048576 keepalive_ms=13600 max_age_ms=none max_bytes=none"
}

test "behind an age limit, a part is an eighth of what its own connection can carry" {
  records = records_of([busy_cut(60s, 9_000_000), busy_cut(60s, 600_000)])
  sent = pace.Transfer { bytes: 600_000, time: 60s }
  expect without_trial(records, Pace { overall: sent, timed: sent }).part_size == 63_000
}

test "keepalives get under an idle limit, even if each cut is noticed late" {
  limit = each(5s, 30s, 120s)
  delay = each(1s, 10s, 30s)
  var connections = List<Sample>(), cuts = 0
  for _ in 0..60 {
    pause = Duration.from_ms(without_trial(records_of(connections)).keepalive_ms)
    if pause > limit {
      cuts += 1
      connections.push(quiet_cut(1h, pause + delay))
    } else {
      connections.push(Sample { age: 2h, longest_idle: pause })
    }
  }

  expect connections.last_items(20).all(it => it.status is not :cut(_, _))
  expect cuts <= 3 + 5 * (delay / limit + 1)
  expect connections[59].longest_idle > limit / 2
}

test "keepalives get under a new idle limit, though an older cut's pause was survived" {
  var connections: List<Sample> = [quiet_cut(2h, 360s), Sample { age: 3h, longest_idle: 300s }]
  for _ in 0..60 {
    pause = Duration.from_ms(without_trial(records_of(connections)).keepalive_ms)
    connections.push(
      if pause > 60s { quiet_cut(1h, pause + 60s) } else { Sample { age: 2h, longest_idle: pause } }
    )
  }

  expect connections.last_items(50).all(it => it.status is not :cut(_, _))
}

test "two cuts at a slightly tighter limit on bytes move the advice under it" {
  earlier = [busy_cut(90s, 100_000), busy_cut(20s, 100_000)]
  expect without_trial(records_of(earlier + [busy_cut(5s, 89_500)])).max_bytes == 80_000
  advised = without_trial(records_of(earlier + [busy_cut(5s, 89_500), busy_cut(2s, 89_500)]))
  expect advised.max_bytes is some(bytes) and bytes + advised.part_size < 89_500
}

// ## Whole runs

// Plays one connection of a caller that obeys the advice, through a gateway whose limit is in the
// kind's own unit. Against a limit on time it only sends keepalives, so its cuts can't be timed.
fn obey(advised: Advice, kind: Kind, limit: Int, delay: Duration) -> Sample {
  if kind is :bytes {
    request_size = advised.part_size + 315  // That includes its line and its reply.
    bytes = (advised.max_bytes else 1_000_000_000).round_up(request_size)
    return if bytes > limit { busy_cut(500ms, limit) } else { Sample { age: 500ms, bytes } }
  }

  lifetime = Duration.from_ms(advised.max_age_ms else 3_600_000)
  pause = min(advised.keepalive_ms * 1ms, lifetime)
  if (if kind is :age { lifetime } else { pause }).ms() <= limit {
    return Sample { age: lifetime, longest_idle: pause }
  }

  age = if kind is :age { pause * (limit / pause.ms()) } else { 0s }
  idle = min(pause, lifetime - age) + delay
  Sample { age, longest_idle: min(pause, age), status: cut_by(:reported, idle, false) }
}

// `delay` is how long the caller takes to notice a cut and report it.
fn most_cuts(kind: Kind, limit: Int, delay: Duration) -> Int {
  if kind is :bytes { 2 } else { 8 + 5 * delay.ms() / limit }
}

type Seconds = Int where 0 <= it <= 400
type Level = Int where 5 <= it <= 400
type Delay = Int where 0 <= it <= 60

// A connection from before the site got its present gateway.
data Earlier {
  age: Seconds,
  kilobytes: Seconds,
  pause: Seconds,
  cut_after: Seconds?,
  was_sending: Bool,
}

type Past = List<Earlier> where it.size <= 8

fn Earlier.sample(self) -> Sample {
  Sample {
    age: (@age + @pause) * 1s,
    bytes: @kilobytes * 1_000,
    longest_idle: @pause * 1s,
    status: if @cut_after is some(idle) {
      cut_by(:reported, idle * 1s, @was_sending)
    } else {
      :closed_by_caller
    },
  }
}

test "whatever came before, a caller that obeys is cut only so often" (
  past: Past,
  kind: Kind,
  level: Level,
  delay: Delay,
) {
  limit = level * 1_000
  allowed = most_cuts(kind, limit, delay * 1s)
  var connections = past.map(it => it.sample()), cuts = 0, since_cut = 0
  while since_cut < 30 {
    connection = obey(without_trial(records_of(connections)), kind, limit, delay * 1s)
    connections.push(connection)
    (cuts, since_cut) = if connection.status is :cut(_, _) {
      (cuts + 1, 0)
    } else {
      (cuts, since_cut + 1)
    }

    expect cuts <= allowed
  }
}

test "a limit that's forgotten and learned again costs only so many cuts each time" {
  (kind, limit) = each((Kind.age, 600_000), (Kind.bytes, 300_000), (Kind.idle, 60_000))
  var saved = Logbook(), was_cut = List<Bool>()
  for stamp in 0..1_100 {
    connection = obey(without_trial(saved.history("seaview", Map())), kind, limit, 60s)
    meter = connection.meter(stamp)
    saved.note("seaview", saved.open("seaview", meter), meter, connection.status)
    was_cut.push(connection.status is :cut(_, _))
    expect was_cut.last_items(500).count(it => it) <= most_cuts(kind, limit, 60s)
  }

  expect was_cut[1_000..].has(true)  // It did have to be learned a third time.
}
