// The saved records of each site's latest connections.
import server/store
import ./history { ConnectionId, Meter, Record, Status }
import ./live { Gauge }
import ./names { Name }
import ./rejection { Rejection }

// A caller that follows its advice never outlives a limit, so forgetting old cuts is also what
// gets a limit tested again.
pub const max_records_per_site = 500

pub type Logbook {
  pub readonly records: store.Table<(Name, ConnectionId), Record> = store.Table(),
  latest_ids: store.Table<Name, Int> = store.Table(),
  pub readonly latest_stamp: Size = 0,
}

pub Logbook is store.Tables

pub fn Logbook.new() -> Logbook { Logbook {} }

pub fn Logbook.open(edit self, site: Name, meter: Meter) -> ConnectionId {
  number = (@latest_ids.get(site) else 0) + 1
  @latest_ids.put(site, number)
  @note(site, ConnectionId(number), meter, :open)
  ConnectionId(number)
}

// Notes how far a connection has got, and how it ended if it has.
pub fn Logbook.note(edit self, site: Name, id: ConnectionId, meter: Meter, status: Status) {
  // A connection that was quiet for long enough may have been forgotten.
  var record = @records.get((site, id)) else Record(id, meter)
  record.hear(meter)
  record.end(status)
  @records.put((site, id), record)
  @latest_stamp = max(@latest_stamp, meter.stamp)
  if @records.count_under(site) > max_records_per_site { @forget_stalest(site) }
}

// Going by stamp and not by id, a cut is always forgotten before a survivor that rules it out.
fn Logbook.forget_stalest(edit self, site: Name) {
  records = @records.all().under(site).values()
  stalest = records.min_by(record => record.meter.stamp) else panic("the site has records")
  @records.remove((site, stalest.id))
}

// Notes that the caller closed a connection on purpose.
pub fn Logbook.note_closed(edit self, site: Name, id: ConnectionId) {
  record = @records.get((site, id)) else fail Rejection.missing
  @note(site, id, record.meter, :closed_by_caller)
}

// Notes that the caller lost a connection whose socket has already ended here.
pub fn Logbook.note_lost(edit self, site: Name, id: ConnectionId) {
  record = @records.get((site, id)) else fail Rejection.missing
  if record.status is :hung_up(found) | :reset(found) {
    @note(site, id, record.meter, :cut(:reported, found))
  }
}

// Returns a site's records, brought up to date with the gauges of its open connections.
pub fn Logbook.history(self, site: Name, gauges: Map<ConnectionId, Gauge>) -> List<Record> {
  var records = @records.all().under(site).values()
  for edit record in records {
    if gauges.get(record.id) is some(gauge) {
      record.hear(gauge.meter)
    } else if record.status is :open {
      record.end(:closed_by_server)  // It was open when the server crashed.
    }
  }

  for id, gauge in gauges {
    if not @records.has((site, id)) { records.push(Record(id, gauge.meter)) }
  }

  records
}
