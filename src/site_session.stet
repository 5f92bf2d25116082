// Runs one of a site's connections: reads each request, and sends its answer with the advice.
import server/listener { Connection, EndReason }
import server/saved_state
import ./advice { Advice }
import ./history { Meter, Status }
import ./link { Link }
import ./live { Live }
import ./logbook { Logbook }
import ./names { Name }
import ./photos { Photos }
import ./protocol { Request }
import ./recorder
import ./rejection { Rejection }
import ./site_requests
import ./state { due_trial, history_of }
import ./trial_grants

// Takes over a connection whose HELLO has just been read. `bytes` and `longest_idle` are what it
// has carried and survived so far.
pub fn serve(
  edit connection: Connection,
  photos: Photos,
  site: Name,
  opened_at: MonotonicTime,
  bytes: Size,
  longest_idle: Duration,
) {
  // **Reporting.** A connection is only reported lost or closed if this caller has said so of that
  // very connection, which is one of its own site's.
  claim before recorder.report(owner, id, word) {
    owner == site and has_asked(if word is :lost { :lost(id) } else { :closed(id) })
  }

  // **Trials.** A connection only becomes one if its caller has asked for that kind.
  claim before trial_grants.grant(_, kind) { has_asked(:trial(kind)) }
  claim never uses Link.begin_trial except [trial_grants.grant]

  // **Its own site.** Whatever a caller sends, all that's read or changed for it is its site's.
  claim before recorder.open_record(owner, _) { owner == site }
  claim before recorder.save(link, _) { link.site == site }
  claim before history_of(owner) { owner == site }
  claim before due_trial(owner, _) { owner == site }
  claim before Live.put(owner, _, _) { owner == site }
  claim before Live.of_site(owner) { owner == site }
  claim before Live.abandon(owner, _) { owner == site }
  claim before site_requests.begin_upload(key, _, _) { key.site == site }
  claim before Photos.commit_part(_, key, _, _, _) { key.site == site }
  claim before Photos.finish(_, key, _) { key.site == site }
  claim before Photos.delete(_, key, _) { key.site == site }
  claim never uses saved_state.Store except [
    recorder.open_record,
    recorder.report,
    recorder.save,
    history_of,
    due_trial,
    site_requests.begin_upload,
    Photos.commit_part,
    Photos.finish,
    Photos.delete,
  ]
  claim never uses Logbook.note except [recorder.open_record, recorder.report, recorder.save]

  meter = Meter {
    stamp: Live.next_stamp(),
    age_ms: (Clock.monotonic() - opened_at).ms(),
    bytes,
    longest_idle_ms: longest_idle.ms(),
  }

  id = recorder.open_record(site, meter)
  var link = Link(site, id, opened_at, meter)
  answer_until_bye(edit link, edit connection, photos) catch e {
    ending: Status = match e {
      EndReason(reason) => link.ending(connection, reason, recorder.has_lost_on_record(link))
      else => :closed_by_server
    }

    as_cleanup(() => recorder.save(link, ending))
    fail e
  }

  recorder.save(link, :closed_by_caller)
  connection.send("OK\n")
}

spec fn has_asked(request: Request) -> Bool {
  any protocol.parse_request returned parsed { parsed == request }
}

fn answer_until_bye(edit link: Link, edit connection: Connection, photos: Photos) {
  claim never uses Link.send_line except [send_reply]

  send_reply(edit link, edit connection, greeting(link))
  loop {
    connection.mark_idle()
    request = protocol.parse_request(link.read_line(edit connection)) else return
    body = if request is :part(_, span, _, _) {
      link.read_body(edit connection, span.size())
    } else {
      []
    }

    reply = site_requests.answer(edit link, photos, request, body) catch Rejection(reason) {
      if reason.ends_connection { fail reason }
      "ERR {reason.name}"
    }

    // Saving first means that a crash can't bring back a limit that this request outlived.
    recorder.save(link, :open)
    send_reply(edit link, edit connection, reply)
  }
}

fn greeting(link: Link) -> Text {
  kinds = trial_grants.due_kinds(link.site).map(kind => kind.name)
  "OK connection={link.id}" + if kinds.is_empty() { "" } else { " trials={kinds.join(",")}" }
}

fn send_reply(edit link: Link, edit connection: Connection, reply: Str) {
  // Each reply ends with the advice for all that's known of the site at that moment.
  claim before Link.send_line(_, _, line) {
    any history_of(site) returned records {
      site == old link.site
        and any Link.expected_meter returned meter {
          line == with_advice(
            reply,
            advice.for_connection(records, old link.gauge.trial, old link.pace),
            meter,
          )
        }
    }
  }

  advised = advice.for_connection(history_of(link.site), link.gauge.trial, link.pace)
  link.send_line(edit connection, with_advice(reply, advised, link.expected_meter()))
}

fn with_advice(reply: Str, advised: Advice, meter: Meter) -> Text {
  "{reply} {advised} handover={if advised.is_handover_due(meter) { "now" } else { "no" }}"
}
