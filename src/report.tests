import ./samples { busy_cut, records_of, Sample }

test "a report shows the cuts behind a limit, and the survivor that clears another" {
  survivor = Sample { age: 50s, bytes: 2_000_000, status: :open }
  expect evidence("seaview", records_of([busy_cut(60s, 500_000), busy_cut(61s, 500_000), survivor]))
    == [
      "site seaview connections=3 open=1 cuts=2 likeliest=age",
      "advice part=254000 keepalive_ms=300000 max_age_ms=50800 max_bytes=none",
      "suspect age_ms=61000..66000 cuts=1,2",
      "ruled-out bytes=501500 cut=1 survivor=3 reached=2000000",
      "ruled-out bytes=501500 cut=2 survivor=3 reached=2000000",
      "cut 1 at=1970-01-01T00:00:00.000Z how=stalled while=sending age_ms=60000 bytes=500000 idle_ms=60000",
      "cut 2 at=1970-01-01T00:00:00.000Z how=stalled while=sending age_ms=61000 bytes=500000 idle_ms=60000",
    ]
}

test "a summary names every kind that ties, or none" {
  steady = records_of([busy_cut(60s, 500_000), busy_cut(60s, 500_000)])
  expect summary("a", steady) == "site a connections=2 open=0 cuts=2 likeliest=age,bytes"
  expect summary("a", []) == "site a connections=0 open=0 cuts=0 likeliest=none"
}
