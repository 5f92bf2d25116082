// Keeps the records of a site's connections: how far each has got, and what the site says of it.
import server/rules
import ./history { ConnectionId, Meter, Status }
import ./link { Link }
import ./live { Live }
import ./logbook { Logbook }
import ./names { Name }
import ./state { database, history_of }

pub fn open_record(site: Name, meter: Meter) -> ConnectionId {
  claim before Logbook.note(_, owner, _, _, status, _) { owner == site and status is :open }

  database.change(rules.no_caller(), (state, _) => state.logbook.open(site, meter))
}

pub fn save(link: Link, status: Status) {
  proved require status is not :cut(:reset | :reported, _)  // Those take the site's LOST.
  claim before Logbook.note(_, owner, noted, meter, saved, trial) {
    owner == link.site
      and noted == link.id
      and meter == link.gauge.meter
      and saved == status
      and trial == link.gauge.trial
  }

  database.change(
    rules.no_caller(),
    (state, _) => state.logbook.note(
      link.site, link.id, link.gauge.meter, status, link.gauge.trial,
    ),
  )
}

// What a site says of one of its connections, on another.
pub type Word = lost | closed

// After a silent cut the old socket still looks open here. It's left to time out, since anything
// that still arrives on it shows that it wasn't cut.
pub fn report(site: Name, id: ConnectionId, word: Word) {
  claim before Live.abandon(owner, noted) { owner == site and noted == id }
  claim before Logbook.note(_, owner, noted, _, status, _) {
    owner == site and noted == id and match word {
      :lost => status is :cut(:reported, _)
      :closed => status is :closed_by_caller
    }
  }

  claim if succeeds {
    Logbook.note(site: site, id: id) returned _ or match word {
      :lost => Logbook.note_lost(site: site, id: id) returned _
      :closed => Logbook.note_closed(site: site, id: id) returned _
    }
  }

  if Live.of_site(site).get(id) is some(gauge) {
    Live.abandon(site, id)
    status: Status = match word {
      :lost => :cut(:reported, gauge.break_now())
      :closed => :closed_by_caller
    }

    // It's noted from its gauge, since its record may have been forgotten.
    database.change(
      rules.no_caller(),
      (state, _) => state.logbook.note(site, id, gauge.meter, status, gauge.trial),
    )
  } else {
    database.change(rules.no_caller(), (state, _) => match word {
      :lost => state.logbook.note_lost(site, id)
      :closed => state.logbook.note_closed(site, id)
    })
  }
}

// Whether the site has said LOST or CLOSED of this connection, which limits what it may ask for. A
// request that was held up on it may have been repeated on a successor, and its name used again
// since. That can happen however late it comes, so this mark outlasts the connection's record.
pub fn is_abandoned(link: Link) -> Bool { Live.is_abandoned(link.site, link.id) }

// Whether its record has a LOST, which decides how it's saved if it's dropped for not reading.
// Being abandoned won't do for that. If the record was forgotten, the LOST or CLOSED went with it,
// and the server's own close would be saved as a new break.
pub fn has_lost_on_record(link: Link) -> Bool {
  history_of(link.site).any(record => record.id == link.id and record.is_reported_lost)
}
