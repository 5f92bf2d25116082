// Works out which limits would explain a site's cuts, and which are ruled out by survivors.
//
// Each kind of limit is tested separately. If age and bytes both explain the same cuts, as they do
// at a steady speed, both stay suspected until some connection tells them apart.
import ./history { Meter, Record }

const packet_size = 1_500  // The packet that crosses a limit on bytes never arrives.

// A limit below `smallest` wouldn't let a web page through, so it isn't considered.
pub table Kind | label: Str | smallest: Size {
  age          | "age_ms"   | 1_000
  bytes        | "bytes"    | 4_096
  idle         | "idle_ms"  | 1_000
}

// The limits that can still explain one cut.
pub data Clue { cut: Record, low: Size, high: Size }

// A limit somewhere from `low` to `high`, which would explain the cuts of all of `clues`.
pub data Suspect { kind: Kind, low: Size, high: Size, clues: List<Clue> }
  where low <= high
    and clues.size >= 2
    and clues.any(clue => clue.low == low)
    and clues.all(clue => kind.smallest <= clue.low <= low)

pub fn Suspect.cuts(self) -> List<Record> { @clues.map(clue => clue.cut) }

// How far a connection is known to have got without being cut.
pub fn reached(meter: Meter, kind: Kind) -> Size {
  match kind {
    :age => meter.age_ms
    :bytes => meter.bytes
    :idle => meter.longest_idle_ms
  }
}

// The furthest that a connection can have got before it was cut, or none if it wasn't.
pub fn broke_by(record: Record, kind: Kind) -> Size? {
  :cut(symptom, found) = record.status else return none

  // A request that just stops arriving was cut there and then, however late that's noticed.
  unseen_ms = if found.was_mid_request and symptom is not :reset { 0 } else { found.idle_ms }
  match kind {
    :age => record.meter.age_ms + unseen_ms
    :bytes => record.meter.bytes + packet_size
    :idle => unseen_ms
  }
}

// A gateway's timers and packets are coarse, so one limit's cuts may be a tenth apart.
fn with_jitter(amount: Size) -> Size { amount + amount / 10 }

// Returns a connection that has got further since this cut than a limit of this kind would allow.
pub fn survivor_of(cut: Record, records: [Record], kind: Kind) -> Record? {
  limit = try broke_by(cut, kind)
  records.first_where(other => {
    // A reset may be this same limit's next cut, so the advice stands while its LOST is on the way.
    allowed = if other.status is :cut(_, _) | :reset(_) { with_jitter(limit) } else { limit }
    other.meter.stamp > cut.meter.stamp and reached(other.meter, kind) > allowed
  })
}

fn clue_from(cut: Record, records: [Record], kind: Kind) -> Clue? {
  claim if records.has(cut) and result is some(clue) { supports(clue.cut, records, kind, clue.low) }

  high = with_jitter(try broke_by(cut, kind))
  if survivor_of(cut, records, kind) is not none { return none }

  var low = kind.smallest
  for other in records {
    if other.meter.stamp >= cut.meter.stamp { low = max(low, reached(other.meter, kind)) }
  }

  if low <= high { Clue { cut, low, high } } else { none }
}

// Returns the limits of one kind that explain two or more cuts, tightest first.
pub fn suspects(records: [Record], kind: Kind) -> List<Suspect> {
  // **Blame.** A limit rests only on real cuts, and no connection has outlived it since any of
  // them.
  claim every suspect in result {
    suspect.kind == kind
      and every clue in suspect.clues { supports(clue.cut, records, kind, suspect.low) }
  }

  var clues = records.filter_map(record => clue_from(record, records, kind))
  var found = List<Suspect>()
  while clues.map(clue => clue.high).min() is some(high) {
    invariant every clue in clues { supports(clue.cut, records, kind, clue.low) }

    explained = clues.filter(clue => clue.low <= high)
    low = explained.map(clue => clue.low).max() else panic("the tightest clue is among them")
    if explained.size >= 2 { found.push(Suspect { kind, low, high, clues: explained }) }

    clues.retain(clue => clue.low > high)
  }

  found
}

pub fn all_suspects(records: [Record]) -> List<Suspect> {
  suspects(records, :age) + suspects(records, :bytes) + suspects(records, :idle)
}

// ## The rule in SPEC.md's terms, which shares nothing with the code above

spec fn outlived(record: Record, kind: Kind, limit: Int) -> Bool {
  (kind is :age and record.meter.age_ms > limit)
    or (kind is :bytes and record.meter.bytes > limit)
    or (kind is :idle and record.meter.longest_idle_ms > limit)
}

spec fn supports(cut: Record, records: [Record], kind: Kind, limit: Int) -> Bool {
  records.has(cut) and cut.status is :cut(_, _) and every other in records {
    if other.meter.stamp >= cut.meter.stamp { not outlived(other, kind, limit) }
  }
}
