import ./history { Break }
import ./samples { busy_cut, records_of, Sample }

test "a report shows the cuts behind a limit, and the survivor that clears another" {
  survivor = Sample { age: 50s, bytes: 2_000_000, status: :open }
  expect evidence("seaview", records_of([busy_cut(60s, 500_000), busy_cut(61s, 500_000), survivor]))
    == [
      "site seaview connections=3 open=1 cuts=2 likeliest=age",
      "advice part=256 keepalive_ms=300000 max_age_ms=50800 max_bytes=none",
      "suspect age_ms=61000..66000 cuts=1,2",
      "ruled-out bytes=501500 cut=1 survivor=3 reached=2000000",
      "ruled-out bytes=501500 cut=2 survivor=3 reached=2000000",
      "cut 1 at=1970-01-01T00:00:00.000Z how=stalled while=sending age_ms=60000 bytes=500000 idle_ms=60000",
      "cut 2 at=1970-01-01T00:00:00.000Z how=stalled while=sending age_ms=61000 bytes=500000 idle_ms=60000",
    ]
}

test "a summary names every kind that ties, or none" {
  steady = records_of([busy_cut(60s, 500_000), busy_cut(60s, 500_000)])
  expect summary("a", steady) == "site a connections=2 open=0 cuts=2 likeliest=age,bytes"
  expect summary("a", []) == "site a connections=0 open=0 cuts=0 likeliest=none"
}

test "an unconfirmed break has a line like a cut's, and supports no limit" {
  found = Break { noticed_at: Moment.epoch(), idle_ms: 20, was_mid_request: true }
  reset = Sample { age: 60s, bytes: 500_000, status: :reset(found) }
  expect evidence("seaview", records_of([
    reset,
    Sample { ..reset, status: :hung_up(found) },
    busy_cut(60s, 500_000),
  ]))
    == [
      "site seaview connections=3 open=0 cuts=1 likeliest=none",
      "advice part=1048576 keepalive_ms=300000 max_age_ms=none max_bytes=none",
      "cut 3 at=1970-01-01T00:00:00.000Z how=stalled while=sending age_ms=60000 bytes=500000 idle_ms=60000",
      "break 1 at=1970-01-01T00:00:00.000Z how=reset while=sending age_ms=60000 bytes=500000 idle_ms=20",
      "break 2 at=1970-01-01T00:00:00.000Z how=closed while=sending age_ms=60000 bytes=500000 idle_ms=20",
    ]
}

test "a cleared break has no line and isn't counted, but it's still a survivor and a trial" {
  found = Break { noticed_at: Moment.epoch(), idle_ms: 20, was_mid_request: true }
  broken = Sample { age: 1s, bytes: 2_000_000, status: each(:reset(found), :hung_up(found)) }
  var records = records_of([busy_cut(60s, 500_000), broken.on_trial(:age, 66_001)])
  for edit record in records { _ = record.clear() }
  expect evidence("seaview", records) == [
    "site seaview connections=1 open=0 cuts=1 likeliest=none",
    "advice part=1048576 keepalive_ms=300000 max_age_ms=none max_bytes=none",
    "ruled-out bytes=501500 cut=1 survivor=2 reached=2000000",
    "trial 2 kind=age target=66001 result=broke",
    "cut 1 at=1970-01-01T00:00:00.000Z how=stalled while=sending age_ms=60000 bytes=500000 idle_ms=60000",
  ]
}

test "trials that have a result come in order before the cuts, and are ruled out only in kind" {
  records = records_of([
    busy_cut(60s, 500_000).on_trial(:age, 66_001),
    Sample { age: 1s }.on_trial(:age, 66_001),
    Sample { age: 66_001ms, bytes: 2_000_000 }.on_trial(:age, 66_001),
    Sample { age: 1s, status: :open }.on_trial(:bytes, 600_000),
  ])
  expect evidence("seaview", records.reversed())[2..] == [
    "ruled-out age_ms=60000 cut=1 survivor=3 reached=66001",
    "trial 1 kind=age target=66001 result=broke",
    "trial 3 kind=age target=66001 result=passed",
    "trial 4 kind=bytes target=600000 result=running",
    "cut 1 at=1970-01-01T00:00:00.000Z how=stalled while=sending age_ms=60000 bytes=500000 idle_ms=60000",
  ]
}
