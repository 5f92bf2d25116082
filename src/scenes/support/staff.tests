// What support staff ask, each time on a new connection.
import server/scenarios { close }
import ./callers { hello, send }
import ./replies { field, line_of, listed }

pub fn ask_as_staff(line: Str) -> Text {
  expect hello("staff", "staff") == "OK staff"
  reply = send("staff", line)
  close("staff")
  reply
}

pub fn report_on(site: Str = "seaview") -> Text { ask_as_staff("REPORT {site}") }

pub fn retest(site: Str = "seaview") -> Text { ask_as_staff("RETEST {site}") }

pub fn trial_results() -> List<Text> {
  report = report_on()
  listed(report, "trial").map(id => "{id} {field(line_of(report, "trial {id} "), "result")}")
}
