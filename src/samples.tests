// Builds sites' histories for tests.
import ./history { Break, ConnectionId, Meter, Record, Status, Symptom, Trial, TrialKind }

pub data Sample {
  age: Duration,
  bytes: Size = 100,
  longest_idle: Duration = 0s,
  status: Status = :closed_by_caller,
  trial: Trial? = none,
}

pub fn cut_by(symptom: Symptom, idle: Duration, was_mid_request: Bool) -> Status {
  :cut(symptom, Break { noticed_at: Moment.epoch(), idle_ms: idle.ms(), was_mid_request })
}

// A connection that went silent in the middle of a part.
pub fn busy_cut(age: Duration, bytes: Size) -> Sample {
  Sample { age, bytes, status: cut_by(:stalled, 60s, was_mid_request: true) }
}

// A connection that was reset while it was between requests.
pub fn quiet_cut(age: Duration, idle: Duration) -> Sample {
  Sample { age, status: cut_by(:reset, idle, was_mid_request: false) }
}

pub fn Sample.on_trial(self, kind: TrialKind, target: Size) -> Sample {
  Sample { ..self, trial: Trial { kind, target } }
}

pub fn Sample.meter(self, stamp: Size) -> Meter {
  Meter { stamp, age_ms: @age.ms(), bytes: @bytes, longest_idle_ms: @longest_idle.ms() }
}

// The connections were last heard from in the order given.
pub fn records_of(samples: [Sample]) -> List<Record> {
  var records = List<Record>()
  for stamp, sample in samples {
    var record = Record(ConnectionId(stamp + 1), sample.meter(stamp))
    record.mark(sample.trial)
    record.end(sample.status)
    records.push(record)
  }

  records
}
