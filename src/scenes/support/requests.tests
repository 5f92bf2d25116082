// Builds the requests that a site sends. An upload is named pool.jpg unless a test says otherwise.
import codec
import sha256

pub const hello_request = "HELLO seaview-0123456789abcdef\n"
pub const photo = "0123456789"
pub const large_photo: Text = photo.repeat(200)
pub const old_photo = "AAAAAAAA"
pub const new_photo = "BBBBBBBB"

pub fn filler(size: Size) -> Text { "x".repeat(size) }

pub fn digest_of(contents: [u8]) -> Text { codec.hex(sha256.sha256(contents)) }

pub fn begin_request(contents: [u8], name: Str = "pool.jpg") -> Text {
  "BEGIN {name} {contents.size} {digest_of(contents)}\n"
}

// `meant` is the whole photo, if the request is to give its digest.
pub fn part_line(offset: Int, contents: [u8], meant: Str? = none, name: Str = "pool.jpg") -> Text {
  photo_digest = if meant is some(whole) { " {digest_of(whole)}" } else { "" }
  "PART {name} {offset} {contents.size} {digest_of(contents)}{photo_digest}\n"
}

pub fn part_request(
  offset: Int,
  contents: Str,
  meant: Str? = none,
  name: Str = "pool.jpg",
) -> Text {
  part_line(offset, contents, meant, name) + contents
}

pub type Step = first_half | second_half | finish | delete

pub fn Step.request(self, meant: Str) -> Text {
  match self {
    :first_half => part_request(0, meant[..4], meant)
    :second_half => part_request(4, meant[4..], meant)
    :finish => "FINISH pool.jpg {digest_of(meant)}\n"
    :delete => "DELETE pool.jpg {digest_of(meant)}\n"
  }
}

// The BEGIN, PART and FINISH of a photo, each of which gives its digest.
pub fn upload_requests(contents: Str) -> List<Text> {
  [
    begin_request(contents),
    part_request(0, contents, meant: contents),
    Step.finish.request(contents),
  ]
}
