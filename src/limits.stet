// Works out which limits would explain a site's cuts, and which are ruled out by survivors.
//
// Each kind of limit is tested separately. If age and bytes both explain the same cuts, as they do
// at a steady speed, both stay suspected until some connection tells them apart.
part proofs/limits

import ./blame {
  covers, cuts_down_to, cuts_explained, explains, highest_limit, is_evidence, is_fair,
  is_ruled_out_by, latest_point, misses_nothing, outlived,
}
import ./history { Meter, Record, TrialKind }

const packet_size = 1_500  // The packet that crosses a limit on bytes never arrives.

// A limit below `smallest` wouldn't let a web page through, so it isn't considered.
pub table Kind | label: Str | smallest: Size {
  age          | "age_ms"   | 1_000
  bytes        | "bytes"    | 4_096
  idle         | "idle_ms"  | 1_000
}

pub table tested_by(trial: TrialKind) -> Kind {
  :age   => :age
  :bytes => :bytes
}

// The limits that can still explain one cut.
pub data Clue { cut: Record, low: Size, high: Size }

// A limit somewhere from `low` to `high`, which would explain the cuts of all of `clues`.
pub data Suspect { kind: Kind, low: Size, high: Size, clues: List<Clue> }
  where low <= high
    and clues.size >= 2
    and clues.any(clue => clue.low == low)
    and clues.all(clue => kind.smallest <= clue.low <= low)

pub fn Suspect.cuts(self) -> List<Record> { @clues.map(clue => clue.cut) }

// How far a connection is known to have got without being cut.
pub fn reached(meter: Meter, kind: Kind) -> Size {
  match kind {
    :age => meter.age_ms
    :bytes => meter.bytes
    :idle => meter.longest_idle_ms
  }
}

// The furthest that a connection can have got before it was cut, or none if it wasn't. That's
// also none for a trial of another kind, which was sent to be cut by its own.
pub fn broke_by(record: Record, kind: Kind) -> Size? {
  claim (result is not none) == is_evidence(record, kind)
  claim if result is some(point) { point == latest_point(record, kind) }

  :cut(symptom, found) = record.status else return none
  if record.trial is some(trial) and tested_by(trial.kind) != kind { return none }

  // A request that just stops arriving was cut there and then, however late that's noticed.
  unseen_ms = if found.was_mid_request and symptom is not :reset { 0 } else { found.idle_ms }
  match kind {
    :age => record.meter.age_ms + unseen_ms
    :bytes => record.meter.bytes + packet_size
    :idle => unseen_ms
  }
}

// A gateway's timers and packets are coarse, so one limit's cuts may be a tenth apart.
pub fn with_jitter(amount: Size) -> Size { amount + amount / 10 }

// Returns a connection that has got further since this cut than a limit of this kind would allow.
pub fn survivor_of(cut: Record, records: [Record], kind: Kind) -> Record? {
  claim if result is some(found) { records.has(found) and is_ruled_out_by(cut, found, kind) }
  claim if result is none and is_evidence(cut, kind) {
    every other in records { not is_ruled_out_by(cut, other, kind) }
  }

  limit = try broke_by(cut, kind)
  records.first_where(other => {
    // A reset may be this same limit's next cut, so the advice stands while its LOST is on the way.
    allowed = if other.status is :cut(_, _) | :reset(_) { with_jitter(limit) } else { limit }
    other.meter.stamp > cut.meter.stamp and reached(other.meter, kind) > allowed
  })
}

fn clue_from(cut: Record, records: [Record], kind: Kind) -> Clue? {
  claim if result is some(clue) {
    clue.cut == cut
      and kind.smallest <= clue.low <= clue.high
      and clue.high == highest_limit(cut, kind)
  }

  claim every limit: Size {
    if records.has(cut) {
      explains(cut, records, kind, limit)
        == (result is some(clue) and clue.low <= limit <= clue.high)
    }
  }

  high = with_jitter(try broke_by(cut, kind))
  if survivor_of(cut, records, kind) is not none { return none }

  var low = kind.smallest
  for done, other in records {
    invariant low == kind.smallest or any earlier in records[..done] {
      earlier.meter.stamp >= cut.meter.stamp and outlived(earlier, kind, low - 1)
    }

    invariant low >= kind.smallest and every earlier in records[..done] {
      if earlier.meter.stamp >= cut.meter.stamp { not outlived(earlier, kind, low) }
    }

    if other.meter.stamp >= cut.meter.stamp { low = max(low, reached(other.meter, kind)) }
  }

  if low <= high { Clue { cut, low, high } } else { none }
}

fn clues_from(records: [Record], kind: Kind) -> List<Clue> {
  claim every clue in result {
    kind.smallest <= clue.low <= clue.high and every limit: Size {
      if clue.low <= limit <= clue.high { explains(clue.cut, records, kind, limit) }
    }
  }

  claim every limit: Size {
    count_allowing(result, limit) == cuts_explained(records, kind, limit)
  }

  claim every limit: Size {
    every cut in records {
      if explains(cut, records, kind, limit) {
        any clue in result {
          clue.low <= limit <= clue.high and clue.high == highest_limit(cut, kind)
        }
      }
    }
  }

  var clues = List<Clue>()
  for done, record in records {
    invariant every limit: Size {
      count_allowing(clues, limit)
        == records[..done].count(cut => explains(cut, records, kind, limit))
    }

    if clue_from(record, records, kind) is some(clue) { clues.push(clue) }
  }

  clues
}

// Gathers the clues that overlap, tightest first.
fn gather(clues: [Clue], kind: Kind) -> List<Suspect> {
  proved require every clue in clues { kind.smallest <= clue.low <= clue.high }
  claim every suspect in result {
    suspect.kind == kind
      and every clue in suspect.clues { clues.has(clue) and suspect.high <= clue.high }
  }

  claim every suspect in result {
    every limit: Size {
      if limit <= suspect.high { cuts_down_to(suspect, limit) <= count_allowing(clues, limit) }
    }
  }

  claim every limit: Size {
    if count_allowing(clues, limit) >= 2 {
      any suspect in result { is_tightest_cover(suspect, clues, limit) }
    }
  }

  var left = copy clues, found = List<Suspect>()
  while left.map(clue => clue.high).min() is some(high) {
    invariant every clue in left { clues.has(clue) }
    invariant every limit: Size { count_allowing(left, limit) <= count_allowing(clues, limit) }
    invariant every suspect in found {
      every limit: Size {
        if limit <= suspect.high { cuts_down_to(suspect, limit) <= count_allowing(clues, limit) }
      }
    }

    invariant every limit: Size {
      if count_allowing(clues, limit) >= 2 {
        (any suspect in found { is_tightest_cover(suspect, clues, limit) })
          or is_untouched(left, clues, limit)
      }
    }

    explained = left.filter(clue => clue.low <= high)
    low = explained.map(clue => clue.low).max() else panic("the tightest clue is among them")
    proof take_tightest(left, high)
    if explained.size >= 2 {
      suspect = Suspect { kind, low, high, clues: explained }
      prove every limit: Size {
        if is_untouched(left, clues, limit) { is_tightest_cover(suspect, clues, limit) }
      }

      found.push(suspect)
    }

    left.retain(clue => clue.low > high)
  }

  found
}

// Returns the limits of one kind that explain two or more cuts, tightest first.
pub fn suspects(records: [Record], kind: Kind) -> List<Suspect> {
  claim every suspect in result { suspect.kind == kind and is_fair(suspect, records) }
  claim misses_nothing(result, records, kind)

  gather(clues_from(records, kind), kind)
}

pub fn all_suspects(records: [Record]) -> List<Suspect> {
  claim every suspect in result { is_fair(suspect, records) }
  claim every kind: Kind { misses_nothing(result, records, kind) }

  // **Trials.** A trial's cut is never among the cuts behind a limit of another kind.
  claim every suspect in result {
    every clue in suspect.clues {
      if clue.cut.trial is some(trial) {
        suspect.kind == if trial.kind is :age { Kind.age } else { Kind.bytes }
      }
    }
  }

  suspects(records, :age) + suspects(records, :bytes) + suspects(records, :idle)
}
