// Serves a site's requests on one connection, and records how that connection fares.
import sha256
import server/listener { Connection, EndReason }
import server/rules
import server/saved_state
import ./advice { Advice }
import ./catalog { Catalog, UploadKey }
import ./history { Meter, Status, TrialKind }
import ./link { Link }
import ./live { Live }
import ./logbook { Logbook }
import ./names { Name }
import ./photos { Photos }
import ./protocol { Request }
import ./recorder
import ./rejection { Rejection }
import ./state { database, due_trial, history_of }
import ./upload { Digest, Upload, UploadSize }

// Takes over a connection whose HELLO has just been read. `bytes` and `longest_idle` are what it
// has carried and survived so far.
pub fn serve(
  edit connection: Connection,
  photos: Photos,
  site: Name,
  opened_at: MonotonicTime,
  bytes: Size,
  longest_idle: Duration,
) {
  // **Reporting.** A connection is only reported lost or closed if this caller has said so of that
  // very connection, which is one of its own site's.
  claim before recorder.report(owner, id, word) {
    owner == site and has_asked(if word is :lost { :lost(id) } else { :closed(id) })
  }

  // **Trials.** A connection only becomes one if its caller has asked for that kind.
  claim before begin_trial(_, kind) { has_asked(:trial(kind)) }
  claim never uses Link.begin_trial except [begin_trial]

  // **Its own site.** Whatever a caller sends, all that's read or changed for it is its site's.
  claim before recorder.open_record(owner, _) { owner == site }
  claim before recorder.save(link, _) { link.site == site }
  claim before history_of(owner) { owner == site }
  claim before due_trial(owner, _) { owner == site }
  claim before Live.put(owner, _, _) { owner == site }
  claim before Live.of_site(owner) { owner == site }
  claim before Live.abandon(owner, _) { owner == site }
  claim before begin_upload(key, _, _) { key.site == site }
  claim before Photos.commit_part(_, key, _, _, _) { key.site == site }
  claim before Photos.finish(_, key, _) { key.site == site }
  claim before Photos.delete(_, key, _) { key.site == site }
  claim never uses saved_state.Store except [
    recorder.open_record,
    recorder.report,
    recorder.save,
    history_of,
    due_trial,
    begin_upload,
    Photos.commit_part,
    Photos.finish,
    Photos.delete,
  ]
  claim never uses Logbook.note except [recorder.open_record, recorder.report, recorder.save]

  meter = Meter {
    stamp: Live.next_stamp(),
    age_ms: (Clock.monotonic() - opened_at).ms(),
    bytes,
    longest_idle_ms: longest_idle.ms(),
  }

  id = recorder.open_record(site, meter)
  var link = Link(site, id, opened_at, meter)
  answer_until_bye(edit link, edit connection, photos) catch e {
    ending: Status = match e {
      EndReason(reason) => link.ending(connection, reason, recorder.has_lost_on_record(link))
      else => :closed_by_server
    }

    as_cleanup(() => recorder.save(link, ending))
    fail e
  }

  recorder.save(link, :closed_by_caller)
  connection.send("OK\n")
}

spec fn has_asked(request: Request) -> Bool {
  any protocol.parse_request returned parsed { parsed == request }
}

fn answer_until_bye(edit link: Link, edit connection: Connection, photos: Photos) {
  claim never uses Link.send_line except [send_reply]

  send_reply(edit link, edit connection, greeting(link))
  loop {
    connection.mark_idle()
    request = protocol.parse_request(link.read_line(edit connection)) else return
    body = if request is :part(_, span, _, _) {
      link.read_body(edit connection, span.size())
    } else {
      []
    }

    reply = answer(edit link, photos, request, body) catch Rejection(reason) {
      if reason.ends_connection { fail reason }
      "ERR {reason.name}"
    }

    // Saving first means that a crash can't bring back a limit that this request outlived.
    recorder.save(link, :open)
    send_reply(edit link, edit connection, reply)
  }
}

fn greeting(link: Link) -> Text {
  kinds = TrialKind.all.filter_map(kind => due_trial(link.site, kind)?.kind.name)
  "OK connection={link.id}" + if kinds.is_empty() { "" } else { " trials={kinds.join(",")}" }
}

fn answer(edit link: Link, photos: Photos, request: Request, body: [u8]) -> Text {
  claim if succeeds and request is :lost(id) { recorder.report(link.site, id, :lost) returned _ }
  claim if succeeds and request is :closed(id) {
    recorder.report(link.site, id, :closed) returned _
  }

  // The digest that a request gives is the one that its upload has to have.
  claim before Photos.commit_part(_, _, meant, _, _) {
    request is :part(_, _, _, given) and meant == given
  }

  claim before Photos.finish(_, _, meant) { request is :finish(_, given) and meant == given }
  claim before Photos.delete(_, _, meant) { request is :delete(_, given) and meant == given }

  // **Late requests.** An abandoned connection can't make an upload, or remove one.
  claim before begin_upload(_, _, _) { last recorder.is_abandoned returned false }
  claim before Photos.delete(_, _, _) { last recorder.is_abandoned returned false }
  claim never uses Catalog.begin except [begin_upload]

  site = link.site
  match request {
    :begin(_, _, _) | :delete(_, _) if recorder.is_abandoned(link) => fail Rejection.abandoned
    :begin(name, size, digest) => {
      upload = begin_upload(UploadKey { site, name }, size, digest)
      gaps = upload.gaps.map(gap => "{gap.start}-{gap.end}")
      return "OK gaps={if gaps.is_empty() { "none" } else { gaps.join(",") }}"
    }
    :part(name, span, digest, meant) => {
      if sha256.sha256(body) != digest { fail Rejection.digest }
      receipt = photos.commit_part(UploadKey { site, name }, meant, span, body)
      return "OK committed={receipt.committed} missing={receipt.missing}"
    }
    :finish(name, meant) => photos.finish(UploadKey { site, name }, meant)
    :delete(name, meant) => photos.delete(UploadKey { site, name }, meant)
    :ping => {}
    :lost(id) | :closed(id) if id == link.id => fail Rejection.bad
    :lost(id) => recorder.report(site, id, :lost)
    :closed(id) => recorder.report(site, id, :closed)
    :trial(kind) => return "OK target={begin_trial(edit link, kind)}"
  }

  "OK"
}

// Returns the target. It may only use ports that don't wait, so the next request to ask finds this
// trial in its gauge. It's saved with the connection's progress, before the reply.
fn begin_trial(edit link: Link, kind: TrialKind) -> Size uses Live, saved_state.Store.state {
  claim if succeeds {
    (old link.gauge.trial) is none and any due_trial(site, asked) returned offered {
      site == old link.site
        and asked == kind
        and link.gauge.trial == offered
        and offered?.target == result
    }
  }

  claim if fails { link.gauge.trial == old link.gauge.trial }

  if link.gauge.trial is not none or recorder.is_abandoned(link) { fail Rejection.undue }
  trial = due_trial(link.site, kind) else fail Rejection.undue
  link.begin_trial(trial)
  trial.target
}

fn begin_upload(key: UploadKey, size: UploadSize, digest: Digest) -> Upload {
  claim before Catalog.begin(_, begun, _, _) { begun == key }

  database.change(rules.no_caller(), (state, _) => state.catalog.begin(key, size, digest))
}

fn send_reply(edit link: Link, edit connection: Connection, reply: Str) {
  // Each reply ends with the advice for all that's known of the site at that moment.
  claim before Link.send_line(_, _, line) {
    any history_of(site) returned records {
      site == old link.site
        and any Link.expected_meter returned meter {
          line == with_advice(
            reply,
            advice.for_connection(records, old link.gauge.trial, old link.pace),
            meter,
          )
        }
    }
  }

  advised = advice.for_connection(history_of(link.site), link.gauge.trial, link.pace)
  link.send_line(edit connection, with_advice(reply, advised, link.expected_meter()))
}

fn with_advice(reply: Str, advised: Advice, meter: Meter) -> Text {
  "{reply} {advised} handover={if advised.is_handover_due(meter) { "now" } else { "no" }}"
}
