// Parses a line into a request. README.md describes the protocol.
import ./rejection { Rejection }

pub const max_line_size = 512

// Returns the token in a connection's first line.
pub fn parse_hello(line: [u8]) -> Text {
  ["HELLO", token] = words_of(line)[..] else fail Rejection.bad
  token
}

fn words_of(line: [u8]) -> List<Str> {
  text = line.utf8() else fail Rejection.bad
  text.words().list()
}
