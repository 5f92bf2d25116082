// A trial is a connection that its caller offers to go past one suspected limit. This says how each
// one has turned out, and when another is due.
import ./blame { is_trial_of, outlived }
import ./history { Record, Trial, TrialKind }
import ./limits { Kind }

const connections_per_rest = 200

pub type Outcome = running | passed | broke

// Returns none if it's no trial, or was closed on purpose short of its target.
pub fn outcome(record: Record) -> Outcome? {
  claim (result == :passed) == has_passed(record)
  claim (result == :running) == is_running(record)
  claim (result == :broke) == has_broken(record)

  trial = try record.trial
  if limits.reached(record.meter, limits.tested_by(trial.kind)) >= trial.target { return :passed }
  match record.status {
    :open => :running
    :cut(_, _) | :reset(_) | :hung_up(_) => :broke
    :closed_by_caller | :closed_by_server => none
  }
}

// What can end a site's rests, besides its records.
pub data RestEnds {
  latest_id: Int,
  // The stamps of the trials that had broken by the latest RETEST. One that's heard from again gets
  // a new stamp, so if it then breaks, that's a new rest.
  retested: List<Size> = [],
}

// Returns the trial of this kind that the site may begin now, if one is due.
pub fn due(kind: TrialKind, records: [Record], ends: RestEnds) -> Trial? {
  spec limit = if kind is :age { Kind.age } else { Kind.bytes }
  spec suspects = limits.suspects(records, limit)

  // **One at a time.** A suspected kind is due unless a trial of it is running or resting.
  claim (result is not none)
    == (suspects.size > 0 and every record in records {
      if is_trial_of(record.trial, limit) {
        not is_running(record) and not is_resting(record, limit, records, ends)
      }
    })

  // Its target is just past the tightest suspect.
  claim if result is some(trial) {
    trial.kind == kind
      and (any suspect in suspects { trial.target == suspect.high + 1 })
      and every suspect in suspects { trial.target <= suspect.high + 1 }
  }

  is_held_up = records.any(
    record => record.trial?.kind == kind and match outcome(record) {
      some(:running) => true
      some(:broke) => not has_rested(record, limits.tested_by(kind), records, ends)
      some(:passed) | none => false
    }
  )
  if is_held_up { return none }

  top = try limits.suspects(records, limits.tested_by(kind)).map(suspect => suspect.high).min()
  Trial { kind, target: top + 1 }
}

fn has_rested(broken: Record, kind: Kind, records: [Record], ends: RestEnds) -> Bool {
  allowed = limits.with_jitter(limits.reached(broken.meter, kind))
  ends.latest_id >= Int(broken.id) + connections_per_rest
    or ends.retested.has(broken.meter.stamp)
    or records.any(
      other => other.meter.stamp > broken.meter.stamp
        and limits.reached(other.meter, kind) > allowed
    )
}

// ## The rules

spec fn has_passed(record: Record) -> Bool {
  record.trial is some(trial)
    and trial.target <= if trial.kind is :age { record.meter.age_ms } else { record.meter.bytes }
}

spec fn is_running(record: Record) -> Bool {
  record.trial is not none and not has_passed(record) and record.status is :open
}

spec fn has_broken(record: Record) -> Bool {
  record.trial is not none
    and not has_passed(record)
    and record.status is :cut(_, _) | :reset(_) | :hung_up(_)
}

spec fn is_resting(record: Record, kind: Kind, records: [Record], ends: RestEnds) -> Bool {
  got = if kind is :age { record.meter.age_ms } else { record.meter.bytes }
  has_broken(record)
    and ends.latest_id < Int(record.id) + 200
    and not ends.retested.has(record.meter.stamp)
    and every other in records {
      if other.meter.stamp > record.meter.stamp { not outlived(other, kind, got * 11 / 10) }
    }
}
