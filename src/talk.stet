// Handles one connection, from its HELLO to its end.
import error
import net
import server/listener
import server/rules
import ./access { Access }
import ./protocol
import ./rejection { Rejection }
import ./state { database }

pub const options: listener.Options = listener.Options { shutdown_timeout: 4s }

pub fn handle_connection(edit connection: listener.Connection, access: Access) {
  serve(edit connection, access) catch e {
    match e {
      listener.EndReason(reason) => fail reason
      Rejection(reason) => connection.send("ERR {reason.name}\n")
      error.Error(failure) => {
        Log.line("can't finish a request: {failure}")
        connection.send("ERR down\n")
      }
    }
  }
}

fn serve(edit connection: listener.Connection, access: Access) {
  connection.mark_idle()
  token = protocol.parse_hello(connection.read_line(protocol.max_line_size))
  site = access.identify(connection.socket, token)
  id = database.change(rules.no_caller(), (state, _) => state.new_connection_id(site))
  connection.send("OK connection={id}\n")
}

// Says why the server is closing a connection, so that the caller doesn't take it for a cut.
pub fn send_goodbye(socket: net.Conn, reason: listener.EndReason) {
  match reason {
    :full => _ = Net.write(socket, "BYE full\n")
    :draining => _ = Net.write(socket, "BYE shutdown\n")
    :idle => _ = Net.write(socket, "BYE silent\n")
    :too_long => _ = Net.write(socket, "ERR bad\n")
    :stopped(_) | :closed | :aborted => {}
  }
}
