import ./history { Break, Status, TrialKind }
import ./samples { records_of, Sample }

const found = Break { noticed_at: Moment.epoch(), idle_ms: 20_000, was_mid_request: false }

test "a trial has passed at its target however it ends, and short of that its ending decides" {
  (status, short_of_target) = each<(Status, Outcome?)>(
    (:open, :running),
    (:cut(:reported, found), :broke),
    (:reset(found), :broke),
    (:hung_up(found), :broke),
    (:closed_by_caller, none),
    (:closed_by_server, none),
  )
  (kind, reached) = each((TrialKind.age, 9_000), (TrialKind.bytes, 5_000))
  usual = Sample { age: 9s, bytes: 5_000, status }
  records = records_of([usual, usual.on_trial(kind, reached), usual.on_trial(kind, reached + 1)])
  expect records.map(record => outcome(record)) == [none, some(:passed), short_of_target]
}
