// Picks replies and reports apart.

pub const usual_advice =
  "part=1048576 keepalive_ms=300000 max_age_ms=none max_bytes=none handover=no"

pub const no_limits = "advice part=1048576 keepalive_ms=300000 max_age_ms=none max_bytes=none"

// Returns the value of a `name=value` word.
pub fn field(reply: Str, name: Str) -> Text {
  values = reply.words().filter_map(word => word.strip_prefix("{name}="))
  values.first() else panic("no {name} in {reply}")
}

pub fn number(reply: Str, name: Str) -> Int { field(reply, name).to_int() else panic("no number") }

pub fn without_advice(reply: Str) -> Text { reply.cut_text(" part=").0.trim_end() }

pub fn line_of(report: Str, start: Str) -> Text {
  report.lines().first_where(line => line.starts_with(start)) else panic("no {start} in {report}")
}

// Returns the numbers of the connections that have this kind of line in a report.
pub fn listed(report: Str, kind: Str) -> List<Int> {
  report.lines().filter_map(line => line.strip_prefix("{kind} ")?.cut(' ').0.to_int())
}
