// The name of a site or of an upload. It's safe as a file's name, and as a word in a reply.
pub type Name = Text where is_name(it)

const max_name_size = 128

fn is_name(text: Str) -> Bool {
  1 <= text.size <= max_name_size
    and not text.starts_with(".")
    and text.bytes.all(c => c is 'a'..='z' | 'A'..='Z' | '0'..='9' | '.' | '_' | '-')
}

expect is_name("Lobby_01-a.jpg")
expect not is_name(each("", "..", ".hidden", "a/b", "a b", "é"))
expect is_name("a".repeat(128)) and not is_name("a".repeat(129))
