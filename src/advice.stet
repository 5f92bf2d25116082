// Turns a site's suspected limits into part sizes, keepalives and a time to open a successor.
part proofs/advice

import ./blame { cuts_down_to, cuts_explained, explains, highest_limit, is_trial_of }
import ./history { Meter, Record, Trial }
import ./limits { Clue, Kind, Suspect }
import ./pace { Pace }

pub const max_part_size = 1 << 20
const min_part_size = 256
const usual_keepalive_ms = 300_000
const pings_per_age_trial = 20

// A successor is due at four fifths of a limit, and a part is an eighth of that. So a part that
// begins just before the handover still ends by nine tenths.
const parts_per_connection = 8

// The most bytes that go with a small last part: the reply before it, its line with both digests,
// its own reply and a BYE.
const part_overhead = 520

pub data Advice { part_size: Size, keepalive_ms: Size, max_age_ms: Size?, max_bytes: Size? }

// The advice for a connection that isn't a trial. Without a pace, that's a new connection.
pub fn without_trial(records: [Record], pace: Pace = Pace {}) -> Advice {
  // **No false alarm.** A caller is only held to four fifths of a limit that explains two cuts, and
  // that no connection has outlived since.
  claim if result.max_age_ms is some(age) { is_warranted(age, records, :age) }
  claim if result.max_bytes is some(bytes) { is_warranted(bytes, records, :bytes) }
  claim result.keepalive_ms == 300_000 or is_warranted(result.keepalive_ms, records, :idle)
  claim if result.max_age_ms is none and result.max_bytes is none { result.part_size == 1 << 20 }

  // **Its own speed.** Behind an age limit, a part follows from this connection's pace and the
  // limits, whatever speeds are on record. A new connection gets the smallest.
  claim if result.max_age_ms is some(age) {
    share = pace.bytes_in(age / 8)
    result.part_size <= max(share, 256)
      and (result.max_bytes is not none or result.part_size >= min(share - 260, 1 << 20))
      and (pace.overall.bytes > 0 or result.part_size == 256)
  }

  // **Handing over.** The advice stays short of every suspected limit.
  claim every suspect in limits.all_suspects(records) { result.stays_short_of(suspect) }

  // **Few cuts.** Whichever limit is the true one, only so many of its cuts can be on record before
  // the advice is under it. That holds whatever other cuts there are.
  claim every limit: Size {
    if cuts_explained(records, :bytes, limit) >= 2 {
      result.max_bytes is some(bytes) and bytes + result.part_size < limit
    }
  }

  claim every limit: Size {
    if has_cut_enough(records, :age, limit) { result.max_age_ms is some(age) and age < limit }
  }

  claim every limit: Size {
    if has_cut_enough(records, :idle, limit) { result.keepalive_ms < limit }
  }

  suspects = limits.all_suspects(records)
  prove every suspect in suspects { is_warranted(budget(suspect), records, suspect.kind) }

  prove every kind: Kind {
    every limit: Size {
      if has_cut_enough(records, kind, limit) {
        any suspect in suspects { suspect.kind == kind and budget(suspect) < limit }
      }
    }
  }

  advise(suspects, pace)
}

// A trial is advised as any other connection would be, except that it's sent on to its target.
pub fn for_connection(records: [Record], trial: Trial?, pace: Pace) -> Advice {
  spec other = without_trial(records, pace)
  claim result.part_size == other.part_size
  claim match trial {
    none => result == other
    some(Trial { kind: :age, target }) => result.max_age_ms == target
      and result.max_bytes == other.max_bytes
      and result.keepalive_ms == min(other.keepalive_ms, target / 20)
    some(Trial { kind: :bytes, target }) => result.max_bytes == target
      and result.max_age_ms == other.max_age_ms
      and result.keepalive_ms == other.keepalive_ms
  }

  // **Handing over.** Only a trial is sent past a suspected limit, and only one of its own kind.
  claim every suspect in limits.all_suspects(records) {
    result.stays_short_of(suspect) or is_trial_of(trial, suspect.kind)
  }

  usual = without_trial(records, pace)
  Trial { kind, target } = trial else return usual
  match kind {
    :age => Advice {
      ..usual,
      keepalive_ms: min(usual.keepalive_ms, target / pings_per_age_trial),
      max_age_ms: target,
    }
    :bytes => Advice { ..usual, max_bytes: target }
  }
}

spec fn is_warranted(amount: Int, records: [Record], kind: Kind) -> Bool {
  any limit: Size {
    cuts_explained(records, kind, limit) >= 2 and amount == limit * 4 / 5
  }
}

// Two cuts are enough if one of them was noticed promptly. It takes four more for each multiple of
// the limit that the promptest one ran over.
spec fn has_cut_enough(records: [Record], kind: Kind, limit: Int) -> Bool {
  cuts = cuts_explained(records, kind, limit)
  cuts >= 2 and any cut in records {
    explains(cut, records, kind, limit) and cuts * limit > 4 * (highest_limit(cut, kind) - limit)
  }
}

fn advise(suspects: [Suspect], pace: Pace) -> Advice {
  claim every suspect in suspects { result.stays_short_of(suspect) }

  // It's also within each one's budget, which may be lower still.
  claim every suspect in suspects {
    match suspect.kind {
      :age => result.max_age_ms is some(age) and age <= budget(suspect)
      :bytes => result.max_bytes is some(bytes) and bytes <= budget(suspect)
      :idle => result.keepalive_ms <= budget(suspect)
    }
  }

  // A caller can always get somewhere, and isn't moved on for no reason.
  claim 256 <= result.part_size <= 1 << 20 and result.keepalive_ms >= 800
  claim if result.max_age_ms is some(age) { age >= 800 and suspects.any(it => it.kind is :age) }
  claim if result.max_bytes is some(bytes) {
    bytes >= 8 * result.part_size and suspects.any(it => it.kind is :bytes)
  }

  max_age_ms = tightest_budget(suspects, :age)
  max_bytes = tightest_budget(suspects, :bytes)
  var part_size: Size = max_part_size, keepalive_ms: Size = usual_keepalive_ms
  if max_age_ms is some(age_ms) {
    part_size = with_room_for_lines(pace.bytes_in(age_ms / parts_per_connection))
  }

  if max_bytes is some(bytes) {
    part_size = min(part_size, with_room_for_lines(bytes / parts_per_connection))
  }

  if tightest_budget(suspects, :idle) is some(idle_ms) { keepalive_ms = min(keepalive_ms, idle_ms) }
  Advice { part_size, keepalive_ms, max_age_ms, max_bytes }
}

// There's room for two shares between a handover and its limit. A part gets one of them, unless its
// lines need more than the other.
fn with_room_for_lines(share: Int) -> Size {
  min(share, 2 * share - part_overhead).clamp(min_part_size, max_part_size)
}

spec fn Advice.stays_short_of(self, suspect: Suspect) -> Bool {
  match suspect.kind {
    :age => @max_age_ms is some(age) and is_short_of(age, suspect)
    :bytes => @max_bytes is some(bytes) and bytes + @part_size + 520 <= suspect.low
    :idle => is_short_of(@keepalive_ms, suspect)
  }
}

// An amount is well under the most that the limit can be, and if that's known to within a quarter,
// it's under the least too.
spec fn is_short_of(amount: Int, suspect: Suspect) -> Bool {
  5 * amount <= 4 * suspect.high and (amount < suspect.low or 4 * suspect.high > 5 * suspect.low)
}

fn tightest_budget(suspects: [Suspect], kind: Kind) -> Size? {
  suspects.filter(suspect => suspect.kind == kind).map(suspect => budget(suspect)).min()
}

// An old cut's low end may have been survived under a gateway that has since been tightened. Newer
// cuts then join its suspect without moving that end, so each clue's own low end is tried.
fn budget(suspect: Suspect) -> Size {
  claim result >= suspect.kind.smallest * 4 / 5 and is_short_of(result, suspect)
  claim if suspect.kind is :bytes { 5 * result <= 4 * suspect.low }
  claim is_from_range(result, suspect)
  claim every limit: Size { gets_under(result, suspect, limit) }

  aims = suspect.clues.filter_map(clue => aim_from(clue.low, suspect))
  aim = aims.min() else panic("the suspect's low end explains all of its cuts")
  prove every limit: Size { gets_under(aim * 4 / 5, suspect, limit) } by {
    lowest_aim_gets_under(aim, suspect, limit)
  }

  aim * 4 / 5
}

// A cut on a quiet connection can't be timed, so its range may be wide. Aiming inside it narrows
// it: a survivor raises its low end, and each further cut moves the aim toward that end.
fn aim_from(low: Size, suspect: Suspect) -> Size? {
  cuts = suspect.clues.count(clue => clue.low <= low)
  if cuts < 2 { return none }
  match suspect.kind {
    :age | :idle => low + (suspect.high - low) / cuts
    :bytes => low
  }
}

pub fn Advice.is_handover_due(self, meter: Meter) -> Bool {
  claim not result
    == (meter.age_ms < (@max_age_ms else Int.max_value())
      and meter.bytes < (@max_bytes else Int.max_value()))

  is_too_old = @max_age_ms is some(age_ms) and meter.age_ms >= age_ms
  is_too_full = @max_bytes is some(bytes) and meter.bytes >= bytes
  is_too_old or is_too_full
}

pub Advice is Shown {
  fn text(self) -> Text {
    "part={@part_size} keepalive_ms={@keepalive_ms} max_age_ms={or_none(@max_age_ms)} "
      + "max_bytes={or_none(@max_bytes)}"
  }
}

fn or_none(amount: Size?) -> Text {
  if amount is some(number) { "{number}" } else { "none" }
}
