// Serves support staff, who can't change any site's evidence, and whose connections add none.
import server/listener { Connection }
import server/rules
import ./logbook { Logbook }
import ./names { Name }
import ./protocol { Query }
import ./report
import ./state { database, history_of }

pub fn serve(edit connection: Connection, sites: [Name]) {
  connection.send("OK staff\n")
  loop {
    connection.mark_idle()
    line = connection.read_line(protocol.max_line_size)
    query = protocol.parse_query(line) else return connection.send("OK\n")
    connection.send(answer(query, sites))
  }
}

fn answer(query: Query, sites: [Name]) -> Text {
  // A report is on all that's known of the site that was asked about.
  claim if query is :report(site) and sites.has(site) {
    any history_of(asked) returned records {
      succeeds and asked == site and result == listing(report.evidence(site, records))
    }
  }

  // A site's breaks are only cleared for a CLEAR that names it.
  claim before Logbook.clear_breaks(_, site) { query == :clear(site) }

  match query {
    :sites => listing(sites.map(site => report.summary(site, history_of(site))))
    :report(site) if sites.has(site) => listing(report.evidence(site, history_of(site)))
    :retest(site) if sites.has(site) => {
      database.change(rules.no_caller(), (state, _) => state.logbook.retest(site))
      "OK\n"
    }
    :clear(site) if sites.has(site) => {
      cleared = database.change(rules.no_caller(), (state, _) => state.logbook.clear_breaks(site))
      "OK cleared={cleared}\n"
    }
    :report(_) | :retest(_) | :clear(_) => "ERR missing\n"
  }
}

fn listing(lines: [Text]) -> Text {
  "OK lines={lines.size}\n" + lines.map(line => "{line}\n").join("")
}
