// What support staff see about a site: each suspected limit, and the evidence for and against.
import ./advice
import ./blame
import ./history { Break, Record }
import ./limits { Kind, Suspect }
import ./trials

pub fn summary(site: Str, records: [Record]) -> Text {
  claim before likeliest_kinds(suspects) {
    every suspect in suspects { blame.is_fair(suspect, records) }
  }

  connections = records.count(record => not record.is_cleared)
  cuts = records.count(record => record.status is :cut(_, _))
  open = records.count(record => record.status is :open)
  likeliest = likeliest_kinds(limits.all_suspects(records))
  "site {site} connections={connections} open={open} cuts={cuts} likeliest={likeliest}"
}

// Names the kind of limit that explains the most cuts, or all of those that tie.
fn likeliest_kinds(suspects: [Suspect]) -> Text {
  most = suspects.map(suspect => suspect.clues.size).max() else return "none"
  kinds = Kind.all.filter(kind => suspects.any(it => it.kind == kind and it.clues.size == most))
  kinds.map(kind => kind.name).join(",")
}

pub fn evidence(site: Str, records: [Record]) -> List<Text> {
  // Each suspected limit gets a line, and no such line is made for one that has been outlived.
  claim every suspect in limits.all_suspects(records) { result.has(suspect_line(suspect)) }
  claim before suspect_line(suspect) { blame.is_fair(suspect, records) }

  var lines: List<Text> = [summary(site, records), "advice {advice.without_trial(records)}"]
  lines += limits.all_suspects(records).map(suspect => suspect_line(suspect))
  for kind in Kind.all {
    lines += records.filter_map(cut => ruled_out_line(cut, records, kind))
  }

  lines += records.sorted_by(record => Int(record.id)).filter_map(record => trial_line(record))
  lines += records.filter_map(record => cut_line(record))
  lines + records.filter_map(record => unconfirmed_line(record))
}

fn suspect_line(suspect: Suspect) -> Text {
  ids = suspect.cuts().map(cut => "{cut.id}").join(",")
  "suspect {suspect.kind.label}={suspect.low}..{suspect.high} cuts={ids}"
}

fn ruled_out_line(cut: Record, records: [Record], kind: Kind) -> Text? {
  limit = try limits.broke_by(cut, kind)
  if limit < kind.smallest { return none }
  survivor = try limits.survivor_of(cut, records, kind)
  reached = limits.reached(survivor.meter, kind)
  "ruled-out {kind.label}={limit} cut={cut.id} survivor={survivor.id} reached={reached}"
}

fn trial_line(record: Record) -> Text? {
  trial = try record.trial
  outcome = try trials.outcome(record)
  "trial {record.id} kind={trial.kind.name} target={trial.target} result={outcome.name}"
}

fn cut_line(record: Record) -> Text? {
  :cut(symptom, found) = record.status else return none
  "cut {break_details(record, symptom.name, found)}"
}

fn unconfirmed_line(record: Record) -> Text? {
  if record.is_cleared { return none }
  match record.status {
    :reset(found) => "break {break_details(record, "reset", found)}"
    :hung_up(found) => "break {break_details(record, "closed", found)}"
    else => none
  }
}

fn break_details(record: Record, how: Str, found: Break) -> Text {
  doing = if found.was_mid_request { "sending" } else { "quiet" }
  "{record.id} at={found.noticed_at} how={how} while={doing} "
    + "age_ms={record.meter.age_ms} bytes={record.meter.bytes} idle_ms={found.idle_ms}"
}
