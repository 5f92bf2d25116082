// Serves support staff, who can only read. Their connections aren't evidence about any site.
import server/listener { Connection }
import ./names { Name }
import ./protocol { Query }
import ./report
import ./state { history_of }

pub fn serve(edit connection: Connection, sites: [Name]) {
  connection.send("OK staff\n")
  loop {
    connection.mark_idle()
    line = connection.read_line(protocol.max_line_size)
    query = protocol.parse_query(line) else return connection.send("OK\n")
    connection.send(answer(query, sites))
  }
}

fn answer(query: Query, sites: [Name]) -> Text {
  // A report is on all that's known of the site that was asked about.
  claim if query is :report(site) and sites.has(site) {
    any history_of(asked) returned records {
      asked == site and result == listing(report.evidence(site, records))
    }
  }

  match query {
    :sites => listing(sites.map(site => report.summary(site, history_of(site))))
    :report(site) if sites.has(site) => listing(report.evidence(site, history_of(site)))
    :report(_) => "ERR missing\n"
  }
}

fn listing(lines: [Text]) -> Text {
  "OK lines={lines.size}\n" + lines.map(line => "{line}\n").join("")
}
