// The names of topics, such as gold.22k.

pub const name_bytes = ascii_set("abcdefghijklmnopqrstuvwxyz0123456789._")

// A name begins with a letter, so that a formula can tell it from a number.
pub type Name = Text where is_name(it)

fn is_name(text: Str) -> Bool {
  1 <= text.size <= 64 and text[0] is 'a'..='z' and text.bytes.all(byte => name_bytes.has(byte))
}
