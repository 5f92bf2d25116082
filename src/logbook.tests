fn gauge_at(stamp: Size) -> Gauge {
  Gauge { meter: Meter { stamp }, heard_at: MonotonicTime.distant_past() }
}

test "the connection that was heard from longest ago is forgotten first" {
  var logbook = Logbook()
  _ = logbook.open("alpine", Meter { stamp: 0 })
  for stamp in 1..=max_records_per_site { _ = logbook.open("seaview", Meter { stamp }) }
  logbook.note("seaview", ConnectionId(1), Meter { stamp: 900 }, :closed_by_caller)
  _ = logbook.open("seaview", Meter { stamp: 901 })

  ids = logbook.history("seaview", Map()).map(record => Int(record.id))
  expect ids.size == max_records_per_site and ids[..2] == [1, 3]
  expect logbook.history("alpine", Map()).size == 1

  // It still counts as a survivor while it's open.
  with_open = logbook.history("seaview", Map.of_pairs([(ConnectionId(2), gauge_at(902))]))
  expect with_open.any(record => record.meter.stamp == 902)
}

test "a history has the latest readings, and a crash isn't a cut" {
  var logbook = Logbook()
  crashed = logbook.open("seaview", Meter { stamp: 1 })
  current = logbook.open("seaview", Meter { stamp: 2 })
  logbook.note_lost("seaview", crashed)

  records = logbook.history("seaview", Map.of_pairs([(current, gauge_at(3))]))
  expect records.map(record => record.status) == [:closed_by_server, :open]
  expect records.map(record => record.meter.stamp) == [1, 3]
}
