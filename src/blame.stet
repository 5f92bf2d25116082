// Which limits a site's records leave open, in the terms of SPEC.md and NOTES.md. Only claims use
// this, and it shares no function or constant with the code that they check.
import ./history { Record, Trial }
import ./limits { Kind, Suspect }

pub spec fn outlived(record: Record, kind: Kind, limit: Int) -> Bool {
  (kind is :age and record.meter.age_ms > limit)
    or (kind is :bytes and record.meter.bytes > limit)
    or (kind is :idle and record.meter.longest_idle_ms > limit)
}

pub spec fn is_trial_of(trial: Trial?, kind: Kind) -> Bool {
  (kind is :age and trial?.kind is some(:age)) or (kind is :bytes and trial?.kind is some(:bytes))
}

// It's a real cut, and not that of a trial of another kind.
pub spec fn is_evidence(cut: Record, kind: Kind) -> Bool {
  cut.status is :cut(_, _) and (cut.trial is none or is_trial_of(cut.trial, kind))
}

// It's evidence for this kind, and no connection has outlived the limit since.
pub spec fn supports(cut: Record, records: [Record], kind: Kind, limit: Int) -> Bool {
  records.has(cut) and is_evidence(cut, kind) and every other in records {
    if other.meter.stamp >= cut.meter.stamp { not outlived(other, kind, limit) }
  }
}

// A cut came between when its connection was last heard and when it was noticed, unless a request
// stopped arriving, which times it exactly. It may have taken one packet with it.
pub spec fn latest_point(cut: Record, kind: Kind) -> Int {
  unseen_ms = match cut.status {
    :cut(:stalled | :reported, found) if found.was_mid_request => 0
    :cut(_, found) => found.idle_ms
    else => 0
  }

  match kind {
    :age => cut.meter.age_ms + unseen_ms
    :bytes => cut.meter.bytes + 1_500
    :idle => unseen_ms
  }
}

// One limit's cuts may be a tenth apart.
pub spec fn highest_limit(cut: Record, kind: Kind) -> Int { latest_point(cut, kind) * 11 / 10 }

// A later connection got further than the cut did, or a tenth further if it was cut or reset too.
pub spec fn is_ruled_out_by(cut: Record, other: Record, kind: Kind) -> Bool {
  other.meter.stamp > cut.meter.stamp
    and if other.status is :cut(_, _) | :reset(_) {
      outlived(other, kind, highest_limit(cut, kind))
    } else {
      outlived(other, kind, latest_point(cut, kind))
    }
}

pub spec fn explains(cut: Record, records: [Record], kind: Kind, limit: Int) -> Bool {
  supports(cut, records, kind, limit)
    and (if kind is :bytes { 4_096 } else { 1_000 }) <= limit <= highest_limit(cut, kind)
    and every other in records { not is_ruled_out_by(cut, other, kind) }
}

pub spec fn cuts_explained(records: [Record], kind: Kind, limit: Int) -> Int {
  records.count(cut => explains(cut, records, kind, limit))
}

// **Waiting for a LOST.** A reset that stayed within a limit takes none of that limit's cuts away,
// though it may have got further than they did. So the advice stays under the limit meanwhile.
pub proof fn a_reset_within_a_limit_lifts_nothing(
  earlier: [Record],
  waiting: Record,
  later: [Record],
  kind: Kind,
  limit: Size,
) {
  require waiting.status is :reset(_), not outlived(waiting, kind, limit)

  spec known = earlier + later
  spec all = earlier + [waiting] + later
  claim every cut in known {
    explains(cut, all, kind, limit) == explains(cut, known, kind, limit)
  }

  claim cuts_explained(all, kind, limit) == cuts_explained(known, kind, limit)

  count_same(
    known,
    cut => explains(cut, all, kind, limit),
    cut => explains(cut, known, kind, limit),
  )
}

// ## What the suspects have to be

// **Blame.** Each limit in a suspect's range explains all of its cuts, so no connection has
// outlived it since any of them. None of them is counted twice.
pub spec fn is_fair(suspect: Suspect, records: [Record]) -> Bool {
  every limit: Size {
    if limit <= suspect.high {
      cuts_down_to(suspect, limit) <= cuts_explained(records, suspect.kind, limit)
        and every clue in suspect.clues {
          if limit >= suspect.low { explains(clue.cut, records, suspect.kind, limit) }
        }
    }
  }
}

// **Finding.** If a limit explains two or more cuts, then it or a tighter one is suspected.
pub spec fn misses_nothing(found: [Suspect], records: [Record], kind: Kind) -> Bool {
  every limit: Size {
    if cuts_explained(records, kind, limit) >= 2 {
      any suspect in found {
        suspect.kind == kind and accounts_for(suspect, records, limit)
      }
    }
  }
}

// It covers all of the limit's cuts, and goes no higher than any of them allows.
pub spec fn accounts_for(suspect: Suspect, records: [Record], limit: Int) -> Bool {
  covers(suspect, limit, cuts_explained(records, suspect.kind, limit)) and every cut in records {
    if explains(cut, records, suspect.kind, limit) {
      suspect.high <= highest_limit(cut, suspect.kind)
    }
  }
}

// How many of a suspect's cuts could come from a limit that's as low as this.
pub spec fn cuts_down_to(suspect: Suspect, limit: Int) -> Int {
  suspect.clues.count(clue => clue.low <= limit)
}

// The suspect is a tighter limit than this one, or else it allows this one for that many cuts.
pub spec fn covers(suspect: Suspect, limit: Int, cuts: Int) -> Bool {
  suspect.high < limit or cuts_down_to(suspect, limit) >= cuts
}
