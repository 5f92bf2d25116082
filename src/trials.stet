// A trial is a connection that its caller offers to go past one suspected limit. This says how each
// one has turned out, and when another is due.
import ./history { Record, Trial, TrialKind }
import ./limits { Kind }

const connections_per_rest = 200

pub type Outcome = running | passed | broke

// Returns none if it's no trial, or was closed on purpose short of its target.
pub fn outcome(record: Record) -> Outcome? {
  trial = try record.trial
  if limits.reached(record.meter, limits.tested_by(trial.kind)) >= trial.target { return :passed }
  match record.status {
    :open => :running
    :cut(_, _) | :reset(_) | :hung_up(_) => :broke
    :closed_by_caller | :closed_by_server => none
  }
}

// What can end a site's rests, besides its records.
pub data RestEnds {
  latest_id: Int,
  // The stamps of the trials that had broken by the latest RETEST. One that's heard from again gets
  // a new stamp, so if it then breaks, that's a new rest.
  retested: List<Size> = [],
}

// Returns the trial of this kind that the site may begin now, if one is due.
pub fn due(kind: TrialKind, records: [Record], ends: RestEnds) -> Trial? {
  is_held_up = records.any(
    record => record.trial?.kind == kind and match outcome(record) {
      some(:running) => true
      some(:broke) => not has_rested(record, limits.tested_by(kind), records, ends)
      some(:passed) | none => false
    }
  )
  if is_held_up { return none }

  top = try limits.suspects(records, limits.tested_by(kind)).map(suspect => suspect.high).min()
  Trial { kind, target: top + 1 }
}

fn has_rested(broken: Record, kind: Kind, records: [Record], ends: RestEnds) -> Bool {
  allowed = limits.with_jitter(limits.reached(broken.meter, kind))
  ends.latest_id >= Int(broken.id) + connections_per_rest
    or ends.retested.has(broken.meter.stamp)
    or records.any(
      other => other.meter.stamp > broken.meter.stamp
        and limits.reached(other.meter, kind) > allowed
    )
}
