// Parses a line into a request. README.md describes the protocol.
import codec
import ./advice { max_part_size }
import ./history { ConnectionId, TrialKind }
import ./names { Name }
import ./rejection { Rejection }
import ./upload { Digest, Offset, Span, UploadSize }

pub const max_line_size = 512

// `meant` is the digest of the whole photo that a request is for, if it says.
pub type Request =
  | begin(name: Name, size: UploadSize, digest: Digest)
  | part(name: Name, span: Span, digest: Digest, meant: Digest?)  // Its bytes follow the line.
  | finish(name: Name, meant: Digest?)
  | delete(name: Name, meant: Digest?)
  | ping
  | lost(ConnectionId)
  | closed(ConnectionId)
  | trial(TrialKind)

pub type Query = sites | report(site: Name) | retest(site: Name) | clear(site: Name)

// Returns the token in a connection's first line.
pub fn parse_hello(line: [u8]) -> Text {
  ["HELLO", token] = words_of(line)[..] else fail Rejection.bad
  token
}

// Returns a site's request, or none for BYE.
pub fn parse_request(line: [u8]) -> Request? {
  claim if succeeds and result is some(:lost(id)) {
    words_of(line)[..] is ["LOST", number] and number.parse_digits(10) == Int(id)
  }

  words = words_of(line)
  match words[..] {
    ["BEGIN", name, size, digest] => :begin(
      parse_name(name),
      UploadSize.of(parse_size(size)) else fail Rejection.bad,
      parse_digest(digest),
    )
    ["PART", name, offset, size, digest, ..] => :part(
      parse_name(name),
      part_span(parse_size(offset), parse_size(size)),
      parse_digest(digest),
      parse_meant(words[5..]),
    )
    ["FINISH", name, ..] => :finish(parse_name(name), parse_meant(words[2..]))
    ["DELETE", name, ..] => :delete(parse_name(name), parse_meant(words[2..]))
    ["PING"] => :ping
    ["LOST", id] => :lost(ConnectionId(parse_size(id)))
    ["CLOSED", id] => :closed(ConnectionId(parse_size(id)))
    ["TRIAL", kind] => :trial(TrialKind.from_name(kind) else fail Rejection.bad)
    ["BYE"] => none
    else => fail Rejection.bad
  }
}

// Returns a query from staff, or none for BYE.
pub fn parse_query(line: [u8]) -> Query? {
  match words_of(line)[..] {
    ["SITES"] => :sites
    ["REPORT", site] => :report(parse_name(site))
    ["RETEST", site] => :retest(parse_name(site))
    ["CLEAR", site] => :clear(parse_name(site))
    ["BYE"] => none
    else => fail Rejection.bad
  }
}

// Follows requests that won't be answered, to see whether one of them is BYE.
pub type Skimmer { body_left: Size, line: List<u8> = [], pub readonly has_bye: Bool = false }

// The input begins with the last `body_left` bytes of a part.
pub fn Skimmer.new(body_left: Size) -> Skimmer { Skimmer { body_left } }

pub fn Skimmer.add(edit self, input: [u8]) {
  for byte in input {
    if @body_left > 0 {
      @body_left -= 1
    } else if byte == '\n' {
      @end_line()
    } else if @line.size < max_line_size {
      @line.push(byte)
    }
  }
}

fn Skimmer.end_line(edit self) {
  line = replace(edit @line, [])
  request = parse_request(line) catch :bad { return }
  if request is none { @has_bye = true }
  if request is some(:part(_, span, _, _)) { @body_left = span.size() }
}

fn part_span(start: Size, size: Size) -> Span {
  if size == 0 or size > max_part_size { fail Rejection.bad }
  end = Offset.of(start + size) else fail Rejection.bad
  Span { start, end }
}

fn parse_meant(last_words: [Str]) -> Digest? {
  match last_words {
    [] => none
    [digest] => parse_digest(digest)
    else => fail Rejection.bad
  }
}

fn parse_digest(word: Str) -> Digest {
  bytes = codec.from_hex(word) else fail Rejection.bad
  var digest: Digest = [0; 32]
  if bytes.size != digest.size { fail Rejection.bad }
  for i, byte in bytes { digest[i] = byte }

  digest
}

fn parse_name(word: Str) -> Name { Name.of(word) else fail Rejection.bad }

fn parse_size(word: Str) -> Size {
  Size.of(word.parse_digits(10) else fail Rejection.bad) else fail Rejection.bad
}

fn words_of(line: [u8]) -> List<Str> {
  text = line.utf8() else fail Rejection.bad
  text.words().list()
}
