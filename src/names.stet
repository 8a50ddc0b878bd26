// The names of things, which are compared exactly.

const name_bytes =
  ascii_set_where(c => c is 'a'..='z' | 'A'..='Z' | '0'..='9' | '.' | '_' | '-' | '+')

// A name that began with a dot could be "..", which can't be part of a path.
fn is_name(text: Str) -> Bool {
  1 <= text.size <= 64 and text[0] != '.' and text.bytes.all(byte => name_bytes.has(byte))
}

pub type Name = Text
  where is_name(it), "must be 1 to 64 letters, digits or . _ - +, and not begin with a dot"

pub type Vin = Name
pub type Version = Name
pub type Code = Name
