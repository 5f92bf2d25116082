// handover --listen HOST:PORT --photos FOLDER
//
// Takes uploads over TCP, works out what makes each site's gateway cut connections, and tells
// callers to move to a fresh one just beforehand. README.md has the settings and the protocol.
import cli
import io
import net
import system
import tasks
import server/listener
import server/saved_state
import ./access { Access }
import ./history { Record }
import ./live { Gauges, Live }
import ./logbook { Logbook }
import ./photos { Photos }
import ./report
import ./site_session
import ./staff_session
import ./state { database }
import ./talk

// There's no way round the claims in talk.stet and site_session.stet, which say whose records a
// caller can change.
claim never uses site_session.serve except [talk.serve]
claim never uses staff_session.serve except [talk.serve]
claim never uses Logbook.note except [site_session.serve]

// Only staff see reports, clear breaks, or end a rest by asking.
claim never uses report.summary except [staff_session.serve]
claim never uses Logbook.clear_breaks except [staff_session.serve]
claim never uses Record.clear except [Logbook.clear_breaks]
claim never uses Logbook.retest except [staff_session.serve]

// No request makes the photos folder itself.
claim never uses io.make_folders except [photos.open, saved_state.Database.open]

data Options is cli.Cli {
  listen: net.Address,  // where sites and staff connect
  photos: cli.File,     // the folder for the uploads
}

fn run_listener(address: net.Address, callers: Access, folder: Photos) {
  has_listened = listener.serve(
    address.host,
    address.port,
    talk.options,
    port => Console.line("listening on {address.line_with_port(port)}"),
    connection => talk.handle_connection(edit connection, callers, folder),
    talk.send_goodbye,
  )
  if not has_listened { tasks.quit(1) }
}

fn main() {
  system.private_file_modes()
  options = cli.read<Options>("handover")
  callers = access.from_env()
  with saved_state.Store = database.open() {
    folder = photos.open(options.photos.path(), callers.site_names())
    with Live = Gauges(database.state().logbook.latest_stamp) {
      database.upkeep().run(() => run_listener(options.listen, callers, folder))
    }
  }
}
