// Serves a site's requests on one connection, and records how that connection fares.
import server/listener { Connection, EndReason }
import server/rules
import ./advice
import ./history { ConnectionId, Meter, Status }
import ./link { ending_for, Link }
import ./live { Live }
import ./names { Name }
import ./protocol { Request }
import ./rejection { Rejection }
import ./state { database, history_of }

// Takes over a connection whose HELLO has just been read, with `bytes` received so far.
pub fn serve(edit connection: Connection, site: Name, opened_at: MonotonicTime, bytes: Size) {
  meter = Meter { stamp: Live.next_stamp(), age_ms: (Clock.monotonic() - opened_at).ms(), bytes }
  id = database.change(rules.no_caller(), (state, _) => state.logbook.open(site, meter))
  var link = Link(site, id, opened_at, meter)
  answer_until_bye(edit link, edit connection) catch e {
    ending: Status = match e {
      EndReason(reason) => ending_for(reason, link.gauge.break_now(), listener.is_stopping())
      else => :closed_by_server
    }

    as_cleanup(() => save(link, ending))
    fail e
  }

  save(link, :closed_by_caller)
  connection.send("OK\n")
}

fn answer_until_bye(edit link: Link, edit connection: Connection) {
  link.send_line(edit connection, "OK connection={link.id} {advice_for(link)}")
  loop {
    connection.mark_idle()
    request = protocol.parse_request(link.read_line(edit connection)) else return
    reply = answer(link, request) catch Rejection(reason) {
      if reason.ends_connection { fail reason }
      "ERR {reason.name}"
    }

    // Saving first means that a crash can't bring back a limit that this request outlived.
    save(link, :open)
    link.send_line(edit connection, reply)
  }
}

fn answer(link: Link, request: Request) -> Text {
  match request {
    :ping => {}
    :lost(id) | :closed(id) if id == link.id => fail Rejection.bad
    :lost(id) => report_lost(link.site, id)
    :closed(id) =>
      database.change(rules.no_caller(), (state, _) => state.logbook.note_closed(link.site, id))
  }

  "OK {advice_for(link)}"
}

fn advice_for(link: Link) -> Text {
  advised = advice.for_site(history_of(link.site))
  "{advised} handover={if advised.is_handover_due(link.gauge.meter) { "now" } else { "no" }}"
}

// After a silent cut the old socket still looks open here. It's left to time out, since anything
// that still arrives on it shows that it wasn't cut.
fn report_lost(site: Name, id: ConnectionId) {
  if Live.of_site(site).get(id) is some(gauge) {
    cut = Status.cut(:reported, gauge.break_now())
    database.change(rules.no_caller(), (state, _) => state.logbook.note(site, id, gauge.meter, cut))
  } else {
    database.change(rules.no_caller(), (state, _) => state.logbook.note_lost(site, id))
  }
}

fn save(link: Link, status: Status) {
  database.change(
    rules.no_caller(),
    (state, _) => state.logbook.note(link.site, link.id, link.gauge.meter, status),
  )
}
