// A site's requests on the scene's named connections. A name's first use opens its connection, and
// a missing reply doesn't fail the test, so these also suit a simulation with faults.
import server/scenarios { write_bytes }
import ./replies { field, without_advice }
import ./requests { begin_request, digest_of, part_request, photo }
import ./server { with_server }

// Sends a request on the named connection. Returns the reply, which is empty if there wasn't one.
pub fn send_request(connection: Str, request: Str) -> Text {
  write_bytes(connection, request, 10s).bytes().utf8_lossy().trim_end()
}

pub fn send(connection: Str, line: Str) -> Text { send_request(connection, "{line}\n") }

pub fn hello(connection: Str, caller: Str = "seaview") -> Text {
  send(connection, "HELLO {caller}-0123456789abcdef")
}

pub fn begin(connection: Str, contents: [u8] = photo) -> Text {
  send_request(connection, begin_request(contents))
}

pub fn send_part(connection: Str, offset: Int, contents: Str, meant: Str? = none) -> Text {
  send_request(connection, part_request(offset, contents, meant))
}

pub fn finish(connection: Str) -> Text { send(connection, "FINISH pool.jpg") }

// Sends a FINISH or a DELETE that's meant for that photo.
pub fn ask_about(connection: Str, command: Str, meant: Str) -> Text {
  without_advice(send(connection, "{command} pool.jpg {digest_of(meant)}"))
}

// Does all of an upload on one connection, and returns the reply to its FINISH.
pub fn upload_whole(connection: Str, contents: Str) -> Text {
  _ = begin(connection, contents)
  _ = send_part(connection, 0, contents)
  finish(connection)
}

pub fn with_two_connections(scenario: fn()) {
  with_server(() => {
    for name in ["1", "2"] { _ = hello(name) }
    scenario()
  })
}

// Opens the connections "old" and "new", and begins the upload of `photo`.
pub fn with_upload(scenario: fn()) {
  with_server(() => {
    for name in ["old", "new"] { _ = hello(name) }
    expect field(begin("old"), "gaps") == "0-10"
    scenario()
  })
}
