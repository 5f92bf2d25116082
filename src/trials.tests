import ./history { Break, Status, TrialKind }
import ./samples { busy_cut, records_of, Sample }

const found = Break { noticed_at: Moment.epoch(), idle_ms: 20_000, was_mid_request: false }

test "a trial has passed at its target however it ends, and short of that its ending decides" {
  (status, short_of_target) = each<(Status, Outcome?)>(
    (:open, :running),
    (:cut(:reported, found), :broke),
    (:reset(found), :broke),
    (:hung_up(found), :broke),
    (:closed_by_caller, none),
    (:closed_by_server, none),
  )
  (kind, reached) = each((TrialKind.age, 9_000), (TrialKind.bytes, 5_000))
  usual = Sample { age: 9s, bytes: 5_000, status }
  records = records_of([usual, usual.on_trial(kind, reached), usual.on_trial(kind, reached + 1)])
  expect records.map(record => outcome(record)) == [none, some(:passed), short_of_target]
}

const byte_cuts: List<Sample> = [busy_cut(90s, 100_000), busy_cut(20s, 100_000)]

fn byte_target(connections: [Sample], latest_id: Int = 9) -> Size? {
  due(:bytes, records_of(connections), RestEnds { latest_id })?.target
}

test "the target is just past the tightest of several suspects" {
  expect byte_target(byte_cuts) == 111_651
  expect byte_target(byte_cuts + [busy_cut(5s, 50_000), busy_cut(2s, 50_000)]) == 56_651
}

test "a rest ends at the 200th connection, or when a later one gets over a tenth further" {
  broken = busy_cut(1s, 20_000).on_trial(:bytes, 111_651)
  expect byte_target(byte_cuts + [broken], latest_id: 202) is none
  expect byte_target(byte_cuts + [broken], latest_id: 203) == 111_651

  expect byte_target(byte_cuts + [broken, Sample { age: 10s, bytes: 22_000 }]) is none
  expect byte_target(byte_cuts + [broken, Sample { age: 1s, bytes: 22_001 }]) == 111_651
  expect byte_target(byte_cuts + [Sample { age: 1s, bytes: 90_000 }, broken]) is none
}
