// Parses a line into a request. README.md describes the protocol.
import ./history { ConnectionId }
import ./names { Name }
import ./rejection { Rejection }

pub const max_line_size = 512

pub type Request = ping | lost(ConnectionId) | closed(ConnectionId)

pub type Query = sites | report(site: Name)

// Returns the token in a connection's first line.
pub fn parse_hello(line: [u8]) -> Text {
  ["HELLO", token] = words_of(line)[..] else fail Rejection.bad
  token
}

// Returns a site's request, or none for BYE.
pub fn parse_request(line: [u8]) -> Request? {
  match words_of(line)[..] {
    ["PING"] => :ping
    ["LOST", id] => :lost(ConnectionId(parse_size(id)))
    ["CLOSED", id] => :closed(ConnectionId(parse_size(id)))
    ["BYE"] => none
    else => fail Rejection.bad
  }
}

// Returns a query from staff, or none for BYE.
pub fn parse_query(line: [u8]) -> Query? {
  match words_of(line)[..] {
    ["SITES"] => :sites
    ["REPORT", site] => :report(parse_name(site))
    ["BYE"] => none
    else => fail Rejection.bad
  }
}

fn parse_name(word: Str) -> Name { Name.of(word) else fail Rejection.bad }

fn parse_size(word: Str) -> Size {
  Size.of(word.parse_digits(10) else fail Rejection.bad) else fail Rejection.bad
}

fn words_of(line: [u8]) -> List<Str> {
  text = line.utf8() else fail Rejection.bad
  text.words().list()
}
