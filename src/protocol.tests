const digest = "ab".repeat(32)

test "sizes are accepted up to their limits, and no further" {
  expect parse_request("BEGIN a.zip 4294967296 {digest}") is some(:begin(_, 4_294_967_296, _))
  expect parse_request("PART a.zip 4293918720 1048576 {digest}") is some(:part(_, _, _, _))

  start = each(
    "BEGIN a.zip 0",
    "BEGIN a.zip 4294967297",
    "BEGIN ../a.zip 5",
    "PART a.zip 0 0",
    "PART a.zip -1 5",
    "PART a.zip 0 1048577",
    "PART a.zip 4294967296 1",
    "PART a.zip 99999999999999999999 1",
  )
  expect parse_request("{start} {digest}") fails :bad
}

test "a digest is 64 hex digits" {
  expect parse_request("BEGIN a.zip 5 {each("ab", "{digest}ab", "zz".repeat(32))}") fails :bad
}

test "a request may end with its photo's digest, and with nothing else" {
  start = each("PART a.zip 0 5 {"cd".repeat(32)}", "FINISH a.zip", "DELETE a.zip")
  (ending, expected) = each(("", none), (digest, some([u8(0xab); 32])))
  expect parse_request("{start} {ending}")
      is some(:part(_, _, _, meant) | :finish(_, meant) | :delete(_, meant))
    and meant == expected
  expect parse_request("{start} {each("ab", "zz".repeat(32), "{digest} {digest}")}") fails :bad
}

test "any numbers in a part are either refused or read exactly" (offset: Int, size: Int) {
  request = parse_request("PART a {offset} {size} {digest}") catch :bad { return }
  expect request is some(:part(_, span, _, _)) and span.start == offset and span.size() == size
}

test "a skimmer finds a BYE among requests and never in a part, however the input is split" {
  digests = each(digest, "{digest} {digest}")
  lookalikes = "BYE\nPART a 0 5 {digests}\r\n\nBYE\nDELETE BYE\n{"x".repeat(600)}BYE\n"
  (last, is_bye) = each(("", false), ("BYE", false), ("BYE\n", true), ("BYE\r\nPI", true))
  var skimmer = Skimmer(body_left: 4)
  for chunk in (lookalikes + last).bytes.chunks(each(1, 7, 1_000)) { skimmer.add(chunk) }
  expect skimmer.has_bye == is_bye
}
