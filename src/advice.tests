import ./samples { busy_cut, quiet_cut, records_of, Sample }

fn advice_after(connections: [Sample]) -> Text { "{for_site(records_of(connections))}" }

test "each kind of limit has its own remedy" {
  expect advice_after([]) == "part=1048576 keepalive_ms=300000 max_age_ms=none max_bytes=none"
  expect advice_after([busy_cut(60s, 9_000_000), busy_cut(60s, 600_000)])
    == "part=63000 keepalive_ms=300000 max_age_ms=50400 max_bytes=none"
  expect advice_after([busy_cut(90s, 500_000), busy_cut(20s, 500_000)])
    == "part=50000 keepalive_ms=300000 max_age_ms=none max_bytes=400000"
  expect advice_after([quiet_cut(400s, 30s), quiet_cut(5s, 30s)])
    == "part=1048576 keepalive_ms=13600 max_age_ms=none max_bytes=none"
}

test "keepalives get under an idle limit, even if each cut is noticed late" {
  limit = each(5s, 30s, 120s)
  delay = each(1s, 10s, 30s)
  var connections = List<Sample>(), cuts = 0
  for _ in 0..60 {
    pause = Duration.from_ms(for_site(records_of(connections)).keepalive_ms)
    if pause > limit {
      cuts += 1
      connections.push(quiet_cut(1h, pause + delay))
    } else {
      connections.push(Sample { age: 2h, longest_idle: pause })
    }
  }

  expect connections.last_items(20).all(it => it.status is not :cut(_, _))
  expect cuts <= 3 + 5 * (delay / limit + 1)
  expect connections[59].longest_idle > limit / 2
}

test "keepalives get under a new idle limit, though an older cut's pause was survived" {
  var connections: List<Sample> = [quiet_cut(2h, 360s), Sample { age: 3h, longest_idle: 300s }]
  for _ in 0..60 {
    pause = Duration.from_ms(for_site(records_of(connections)).keepalive_ms)
    connections.push(
      if pause > 60s { quiet_cut(1h, pause + 60s) } else { Sample { age: 2h, longest_idle: pause } }
    )
  }

  expect connections.last_items(50).all(it => it.status is not :cut(_, _))
}

test "two cuts at a slightly tighter limit on bytes move the advice under it" {
  earlier = [busy_cut(90s, 100_000), busy_cut(20s, 100_000)]
  expect for_site(records_of(earlier + [busy_cut(5s, 89_500)])).max_bytes == 80_000
  advised = for_site(records_of(earlier + [busy_cut(5s, 89_500), busy_cut(2s, 89_500)]))
  expect advised.max_bytes is some(bytes) and bytes + advised.part_size < 89_500
}
