// The saved records of each site's latest connections.
import server/store
import ./history { ConnectionId, Meter, Record, Status, Trial }
import ./live { Gauge }
import ./names { Name }
import ./rejection { Rejection }
import ./trials { RestEnds }

// Forgetting old cuts also lifts their advice. So a limit that has gone is dropped in the end, even
// at a site whose callers take no trials.
pub const max_records_per_site = 500

pub type Logbook {
  pub readonly records: store.Table<(Name, ConnectionId), Record> = store.Table(),
  latest_ids: store.Table<Name, Int> = store.Table(),
  pub readonly latest_stamp: Size = 0,
  retested: store.Table<Name, List<Size>> = store.Table(),  // See trials.RestEnds.
}

pub Logbook is store.Tables

pub fn Logbook.new() -> Logbook { Logbook {} }

pub fn Logbook.open(edit self, site: Name, meter: Meter) -> ConnectionId {
  // A connection's number says nothing of other sites' connections.
  claim Int(result) == ((old @latest_ids).row(site) else 0) + 1
  claim @latest_ids.differs_only_at(old @latest_ids, site)
    and changes_only(old self, self, site, result)

  number = (@latest_ids.get(site) else 0) + 1
  @latest_ids.put(site, number)
  @note(site, ConnectionId(number), meter, :open)
  ConnectionId(number)
}

// Notes how far a connection has got, and how it ended if it has.
pub fn Logbook.note(
  edit self,
  site: Name,
  id: ConnectionId,
  meter: Meter,
  status: Status,
  trial: Trial? = none,
) {
  claim changes_only(old self, self, site, id)
  claim if @records.row((site, id)) is some(record) {
    record == noted((old @records).row((site, id)), id, meter, status, trial)
  }

  claim if @records.row((site, id)) is none { @is_full_since(site, meter.stamp) }
  claim every other: Name { forgets_in_order(old self, self, other) }
  claim @latest_stamp == max(old @latest_stamp, meter.stamp)

  @records.put((site, id), noted(@records.get((site, id)), id, meter, status, trial))
  @latest_stamp = max(@latest_stamp, meter.stamp)
  if @records.count_under(site) > max_records_per_site { @forget_stalest(site) }
}

fn noted(saved: Record?, id: ConnectionId, meter: Meter, status: Status, trial: Trial?) -> Record {
  claim result.meter
    == if saved is some(was) and was.meter.stamp >= meter.stamp { was.meter } else { meter }
  claim if status is :cut(:reported, _) {
    result.status is :cut(_, _) or saved?.status is some(:closed_by_caller | :closed_by_server)
  }

  claim if status is :closed_by_caller { result.status is :closed_by_caller | :closed_by_server }
  claim result.trial == (saved?.trial else trial)

  // A connection that was quiet for long enough may have been forgotten.
  var record = saved else Record(id, meter)
  record.mark(trial)
  record.hear(meter)
  record.end(status)
  record
}

fn Logbook.forget_stalest(edit self, site: Name) {
  claim any id: ConnectionId {
    (old @records).row((site, id)) is some(stalest)
      and @records.row((site, id)) is none
      and @records.differs_only_at(old @records, (site, id))
      and (old self).are_all_since(site, stalest.meter.stamp)
  }

  claim @latest_stamp == old @latest_stamp

  rows = @records.all().under(site).to_list()
  (key, _) = rows.min_by(((_, record)) => record.meter.stamp) else panic("the site has records")
  @records.remove(key)
}

// Notes that the caller meant to close a connection whose socket has already ended here.
pub fn Logbook.note_closed(edit self, site: Name, id: ConnectionId) {
  claim changes_only(old self, self, site, id)
  claim fails == ((old @records).row((site, id)) is none)
  claim if @records.row((site, id)) is some(now) {
    now.status is :closed_by_caller | :closed_by_server
  }

  record = @records.get((site, id)) else fail Rejection.missing
  @note(site, id, record.meter, :closed_by_caller)
}

// Notes that the caller lost a connection whose socket has already ended here.
pub fn Logbook.note_lost(edit self, site: Name, id: ConnectionId) {
  claim changes_only(old self, self, site, id)
  claim fails == ((old @records).row((site, id)) is none)
  claim if (old @records).row((site, id)) is some(was) and @records.row((site, id)) is some(now) {
    match was.status {
      :reset(found) => now.status == :cut(:reset, found)
      :hung_up(found) => now.status == :cut(:reported, found)
      else => now == was
    }
  }

  record = @records.get((site, id)) else fail Rejection.missing
  if record.status is :hung_up(found) | :reset(found) {
    @note(site, id, record.meter, :cut(:reported, found))
  }
}

pub fn Logbook.rest_ends(self, site: Name) -> RestEnds {
  RestEnds { latest_id: @latest_ids.get(site) else 0, retested: @retested.get(site) else [] }
}

// Ends the site's rests that have begun.
pub fn Logbook.retest(edit self, site: Name) {
  // It keeps all evidence, and leaves other sites' rests alone.
  claim identical(@records, old @records) and identical(@latest_ids, old @latest_ids)
  claim @retested.differs_only_at(old @retested, site)

  broken = @history(site, Map()).filter(record => trials.outcome(record) == :broke)
  @retested.put(site, broken.map(record => record.meter.stamp))
}

// Clears the site's unconfirmed breaks, and returns how many that was.
pub fn Logbook.clear_breaks(edit self, site: Name) -> Size {
  // **Clearing.** Just that site's unconfirmed breaks change, and they keep all of their evidence.
  claim every key: (Name, ConnectionId) {
    if key.0 == site {
      is_cleared_from((old @records).row(key), @records.row(key))
    } else {
      @records.row(key) == (old @records).row(key)
    }
  }

  claim identical(self, Logbook { ..old self, records: @records })
  claim every other: Name { forgets_in_order(old self, self, other) }

  rows = @records.all().under(site).to_list()
  var cleared: Size = 0
  for done, (key, saved) in rows {
    invariant every other: (Name, ConnectionId) {
      if rows[..done].any(row => row.0 == other) {
        is_cleared_from((old @records).row(other), @records.row(other))
      } else {
        @records.row(other) == (old @records).row(other)
      }
    }

    var record = saved
    if record.clear() {
      @records.put(key, record)
      cleared += 1
    }
  }

  cleared
}

// Returns a site's records, brought up to date with the gauges of its open connections.
pub fn Logbook.history(self, site: Name, gauges: Map<ConnectionId, Gauge>) -> List<Record> {
  // **No survivor is dropped.** Each of the site's saved or open connections is there once, as it
  // stands now, and nothing else is.
  claim every id: ConnectionId {
    if @is_valid() and (@records.row((site, id)) is not none or gauges.has(id)) {
      any record in result { record.id == id }
    }
  }

  claim every record in result {
    if @is_valid() {
      is_current(record, @records.row((site, record.id)), gauges.get(record.id))
    }
  }

  claim if @is_valid() { result.all_distinct(record => record.id) }

  rows = @records.all().under(site).to_list()
  var records = rows.map(((_, saved)) => updated(saved, gauges.get(saved.id)))
  spec keys = rows.map(row => row.0)
  prove keys.all_distinct(key => key)
  prove every i in 0..rows.size { keys[i].0 == site and @records.row(keys[i]) == rows[i].1 }
  prove every i in 0..rows.size {
    if @is_valid() { keys[i] == (site, records[i].id) }
  }

  prove every id: ConnectionId {
    if @is_valid() and @records.row((site, id)) is not none {
      any record in records { record.id == id }
    }
  }

  for id, gauge in gauges {
    invariant every record in records {
      if @is_valid() {
        @records.row((site, record.id)) is not none or not _rest.has(record.id)
      }
    }

    invariant every other: ConnectionId {
      if @is_valid()
          and (@records.row((site, other)) is not none
            or (gauges.has(other) and not _rest.has(other))) {
        any record in records { record.id == other }
      }
    }

    if not @records.has((site, id)) { records.push(updated(Record(id, gauge.meter), gauge)) }
  }

  records
}

fn updated(saved: Record, gauge: Gauge?) -> Record {
  claim result.id == saved.id and is_current(result, saved, gauge)

  var record = saved
  if gauge is some(current) {
    record.mark(current.trial)
    record.hear(current.meter)
  } else if record.status is :open {
    record.end(:closed_by_server)  // It was open when the server crashed.
  }

  record
}

pub proof fn new_logbook_is_valid() { claim Logbook.new().is_valid() }

// ## The rules

// Each record is kept under its own number.
pub spec fn Logbook.is_valid(self) -> Bool {
  every key: (Name, ConnectionId) {
    if @records.row(key) is some(record) { record.id == key.1 }
  }
}

// No other record changes, though one of the same site's may be forgotten.
spec fn changes_only(before: Logbook, after: Logbook, site: Name, id: ConnectionId) -> Bool {
  every key: (Name, ConnectionId) {
    key == (site, id)
      or after.records.row(key) == before.records.row(key)
      or (key.0 == site and after.records.row(key) is none)
  }
}

// An unconfirmed break is marked as cleared, and nothing else is different.
spec fn is_cleared_from(before: Record?, after: Record?) -> Bool {
  match before {
    some(was) if was.status is :hung_up(_) | :reset(_) => after is some(now)
      and now.is_cleared
      and (now.id, now.meter, now.status, now.is_reported_lost, now.trial)
        == (was.id, was.meter, was.status, was.is_reported_lost, was.trial)
    else => after == before
  }
}

// A record is only forgotten when its site has 500 that were heard from as recently, and from then
// on it always has. So a cut never outlasts a survivor that rules it out, even if it's noted again.
pub spec fn forgets_in_order(before: Logbook, after: Logbook, site: Name) -> Bool {
  (every id: ConnectionId {
    if before.records.row((site, id)) is some(record) and after.records.row((site, id)) is none {
      after.is_full_since(site, record.meter.stamp)
    }
  })
    and every stamp: Size {
      if before.is_full_since(site, stamp) { after.is_full_since(site, stamp) }
    }
}

spec fn Logbook.is_full_since(self, site: Name, stamp: Int) -> Bool {
  @records.count_in(:under(site)) >= 500 and @are_all_since(site, stamp)
}

spec fn Logbook.are_all_since(self, site: Name, stamp: Int) -> Bool {
  every id: ConnectionId {
    if @records.row((site, id)) is some(record) { record.meter.stamp >= stamp }
  }
}

// The record has the later of the two readings. It ended as was saved, except that being heard
// from again withdraws a cut, and that one which is saved as open but has no gauge was closed. It's
// a trial if either says so, and cleared if it was saved so.
spec fn is_current(record: Record, saved: Record?, gauge: Gauge?) -> Bool {
  if record.is_cleared != (saved?.is_cleared else false) { return false }
  record.trial == (saved?.trial else gauge?.trial) and match (saved, gauge) {
    (some(row), some(current)) if current.meter.stamp > row.meter.stamp => record.meter
        == current.meter
      and record.status == if row.status is :cut(_, _) { :open } else { row.status }
    (some(row), none) if row.status is :open =>
      record.meter == row.meter and record.status is :closed_by_server
    (some(row), _) => record.id == row.id
      and record.meter == row.meter
      and record.status == row.status
      and record.is_reported_lost == row.is_reported_lost
    (none, some(current)) => record.meter == current.meter and record.status is :open
    (none, none) => false
  }
}
