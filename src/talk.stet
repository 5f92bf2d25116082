// Handles one connection, from its HELLO to its end.
import net
import tasks
import server/listener
import ./access { Access }
import ./advice { max_part_size }
import ./link
import ./photos { Photos }
import ./protocol
import ./rejection { Rejection }
import ./site_session
import ./staff_session

const hello_timeout = 30s

pub const options: listener.Options = listener.Options {
  // This is longer than TCP takes to give up on a dead path, so what reaches it wasn't cut.
  idle_timeout: 30m,
  // This is shorter than TCP's keepalive takes, so a reset within a request is a real one.
  read_timeout: 60s,
  write_timeout: link.write_timeout,
  shutdown_timeout: 4s,
  memory_per_connection: 2 * max_part_size,
}

pub fn handle_connection(edit connection: listener.Connection, access: Access, photos: Photos) {
  serve(edit connection, access, photos) catch e {
    match e {
      listener.EndReason(reason) => fail reason
      Rejection(reason) => connection.send("ERR {reason.name}\n")
      else => {
        Log.line("can't finish a request: {e}")
        connection.send("ERR down\n")
      }
    }
  }
}

fn serve(edit connection: listener.Connection, access: Access, photos: Photos) {
  // A caller is served as the site, or as the staff, that its token belongs to.
  claim before site_session.serve(_, _, site, _, _, _) {
    any Access.identify returned caller { caller == :site(site) }
  }

  claim before staff_session.serve(_, _) { Access.identify returned :staff }

  opened_at = Clock.monotonic()
  connection.mark_idle()
  longest_idle = tasks.limit_waits(hello_timeout, () => wait_for_hello(edit connection))
  hello = connection.read_line(protocol.max_line_size)
  caller = access.identify(connection.socket, protocol.parse_hello(hello))
  match caller {
    :staff => staff_session.serve(edit connection, access.site_names())
    :site(site) => {
      ending_size = if connection.had_crlf { 2 } else { 1 }
      received = hello.size + ending_size + connection.buffered_size()
      site_session.serve(edit connection, photos, site, opened_at, received, longest_idle)
    }
  }
}

// Waits until the first line has arrived, and returns the longest pause on the way.
fn wait_for_hello(edit connection: listener.Connection) -> Duration {
  var longest = 0s
  while not link.has_line(connection) {
    waiting_since = Clock.monotonic()
    connection.fill_buffer()
    longest = max(longest, Clock.monotonic() - waiting_since)
  }

  longest
}

// Says why the server is closing a connection, so that the caller doesn't take it for a cut.
pub fn send_goodbye(socket: net.Conn, reason: listener.EndReason) {
  match reason {
    :full => _ = Net.write(socket, "BYE full\n")
    :draining => _ = Net.write(socket, "BYE shutdown\n")
    :idle => _ = Net.write(socket, "BYE silent\n")
    :too_long => _ = Net.write(socket, "ERR bad\n")
    :stopped(_) | :closed | :aborted => {}
  }
}
