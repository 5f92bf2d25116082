import ./history
import ./samples { busy_cut, cut_by, quiet_cut, records_of, Sample }

fn blamed(connections: [Sample]) -> List<Text> {
  found = all_suspects(records_of(connections))
  found.map(it => "{it.kind.name} {it.low}..{it.high} {it.cuts().map(cut => Int(cut.id))}")
}

const age_cuts: List<Sample> = [busy_cut(60s, 900_000), busy_cut(61s, 200_000)]

test "each kind of limit is told from the others" {
  expect blamed(age_cuts) == ["age 61000..66000 [1, 2]"]
  expect blamed([busy_cut(90s, 500_000), busy_cut(20s, 499_000)]) == ["bytes 500000..550550 [1, 2]"]
  expect blamed([quiet_cut(400s, 30s), quiet_cut(5s, 31s)]) == ["idle 1000..33000 [1, 2]"]
}

test "at a steady speed, age and bytes are both suspected" {
  expect blamed([busy_cut(60s, 500_000), busy_cut(60s, 500_000)])
    == ["age 60000..66000 [1, 2]", "bytes 500000..551650 [1, 2]"]
}

test "nothing is blamed for no cut, one cut, cuts that disagree or cuts at the very start" {
  expect blamed([]).is_empty()
  expect blamed(age_cuts[..1]).is_empty()
  expect blamed([busy_cut(90s, 900_000), busy_cut(20s, 200_000)]).is_empty()
  expect blamed([busy_cut(20ms, 300), busy_cut(20ms, 300)]).is_empty()
}

test "a survivor clears a limit, by however little it outlives the cuts" {
  status = each(history.Status.open, :closed_by_caller, :closed_by_server)
  expect blamed(age_cuts + [Sample { age: 61_001ms, status }]).is_empty()
  expect blamed(age_cuts + [Sample { age: 60s, status }]) == blamed(age_cuts)
}

test "a connection that's cut much later is a survivor too" {
  expect blamed(age_cuts + [busy_cut(200s, 100)]).is_empty()
}

test "a survivor from before the cuts clears nothing, since the gateway may have changed" {
  expect blamed([Sample { age: 1h }] + age_cuts) == ["age 61000..66000 [2, 3]"]
}

test "a limit that was cleared needs two new cuts" {
  cleared = age_cuts + [Sample { age: 1h, bytes: 9_000_000 }]
  expect blamed(cleared + age_cuts[..1]).is_empty()
  expect blamed(cleared + age_cuts) == ["age 61000..66000 [4, 5]"]
}

test "a tighter limit is found beside one that has more cuts" {
  expect blamed(age_cuts + [busy_cut(60s, 50_000), busy_cut(20s, 9_000), busy_cut(20s, 100)])
    == ["age 20000..22000 [4, 5]", "age 61000..66000 [1, 2, 3]"]
}

test "a pause that was survived narrows an idle limit" {
  paused = Sample { age: 25s, longest_idle: 20s }
  expect blamed([quiet_cut(400s, 30s), quiet_cut(5s, 31s), paused]) == ["idle 20000..33000 [1, 2]"]
}

test "a trial's cut supports only its own kind of limit" {
  cut = Sample { ..quiet_cut(60s, 2s), bytes: 500_000 }
  expect blamed([cut, cut]).size == 3
  expect blamed([cut, cut.on_trial(:age, 70_000)]) == ["age 60000..68200 [1, 2]"]
  expect blamed([cut, cut.on_trial(:bytes, 600_000)]) == ["bytes 500000..551650 [1, 2]"]
}

test "how far a trial got rules out any kind of limit" {
  expect blamed(age_cuts + [busy_cut(200s, 100).on_trial(each(:age, :bytes), 600_000)]).is_empty()
}

test "a trial's cut keeps a cut's margin against the other kind" {
  cuts = List.filled(2, busy_cut(60s, 100))
  trial = busy_cut(66s, 100).on_trial(:bytes, 600_000)
  expect blamed(cuts + [Sample { ..trial, status: :open }]).is_empty()
  expect blamed(cuts + [trial]) == ["age 66000..66000 [1, 2]"]
  expect blamed(cuts + [Sample { ..trial, age: 66_001ms }]).is_empty()
}

// A caller pauses once, and then sends at a steady speed.
type Seconds = Int where 1 <= it <= 200
data Call { pause: Seconds, sending: Seconds, speed: Speed, noticed_after: Seconds }
type Speed = Int where 5_000 <= it <= 100_000

// Plays a call through a gateway whose limit is in the kind's own unit.
fn through_gateway(call: Call, kind: Kind, limit: Int) -> Sample {
  pause = call.pause * 1s
  delay = call.noticed_after * 1s
  if kind is not :bytes and pause.ms() > limit {
    return Sample { age: 0s, bytes: 0, status: cut_by(:reported, pause + delay, false) }
  }

  allowed_ms = match kind {
    :age => limit - pause.ms()
    :bytes => limit * 1000 / call.speed
    :idle => call.sending * 1000
  }

  sent_ms = min(allowed_ms, call.sending * 1000)
  Sample {
    age: pause + sent_ms * 1ms,
    bytes: sent_ms * call.speed / 1000,
    longest_idle: pause,
    status: if sent_ms < call.sending * 1000 {
      cut_by(:reported, delay, true)
    } else {
      :closed_by_caller
    },
  }
}

test "a gateway's true limit is found as soon as it has made two cuts" (
  kind: Kind,
  level: Seconds,
  calls: List<Call>,
) {
  limit = level * if kind is :bytes { 10_000 } else { 1_000 }
  records = records_of(calls.map(call => through_gateway(call, kind, limit)))
  cuts = records.filter(record => record.status is :cut(_, _))
  found = suspects(records, kind)
  if cuts.size < 2 {
    expect found.is_empty()
  } else {
    expect found.size == 1 and found[0].low <= limit <= found[0].high and found[0].cuts() == cuts
  }
}
