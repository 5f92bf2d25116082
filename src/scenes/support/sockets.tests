// A site's requests on sockets that the test holds. Unlike a named connection, these can be reset,
// and their replies are read one at a time.
import net
import server/scenarios { checkpoint, wait }
import ./replies { without_advice }
import ./requests { begin_request, filler, hello_request, part_request }

pub fn connect() -> net.Conn {
  :ok(socket) = Net.connect("127.0.0.1", 8090) else panic("can't connect")
  socket
}

pub fn read_reply(socket: net.Conn) -> Text {
  var reply = List<u8>()
  while not reply.ends_with("\n") { expect Net.read(socket, edit reply, 1) is :ok(_) }
  reply.utf8_lossy()
}

pub fn ask(socket: net.Conn, request: [u8]) -> Text {
  expect Net.write(socket, request) is :sent
  read_reply(socket)
}

// Sends a line, and returns the reply without its advice.
pub fn say(socket: net.Conn, line: Str) -> Text { without_advice(ask(socket, "{line}\n")) }

// Sends all of the requests at once, and then reads their replies.
pub fn ask_ahead(socket: net.Conn, requests: [Text]) -> List<Text> {
  expect Net.write(socket, requests.join("")) is :sent
  requests.map(_ => without_advice(read_reply(socket)))
}

pub fn sign_in() -> net.Conn {
  socket = connect()
  expect ask(socket, hello_request).starts_with("OK connection=")
  socket
}

// Has a new connection say HELLO and these lines, and leave. Returns the reply to its HELLO.
pub fn visit(lines: [Str] = []) -> Text {
  socket = connect()
  welcome = without_advice(ask(socket, hello_request))
  for line in lines { expect say(socket, line) == "OK" }
  expect say(socket, "BYE") == "OK"
  welcome
}

// Begins a new upload and sends it as one part, whatever the advice. Returns the last reply.
pub fn carry(socket: net.Conn, size: Size) -> Text {
  (name, contents) = ("{checkpoint().at.zero_pad(9)}.jpg", filler(size))
  expect without_advice(ask(socket, begin_request(contents, name))) == "OK gaps=0-{size}"
  reply = ask(socket, part_request(0, contents, name: name))
  expect reply.starts_with("OK")
  reply
}

pub fn hang_up(socket: net.Conn) {
  Net.close(socket)
  wait(100ms)
}

pub fn reset(socket: net.Conn) {
  Net.reset_on_close(socket)
  hang_up(socket)
}
