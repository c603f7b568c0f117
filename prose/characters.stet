// Tests on characters and words that several readers of prose share.

pub const alphanumerics = ascii_set_where(is_alphanumeric)

pub fn is_alphanumeric(byte: u8) -> Bool { byte.is_letter() or byte.is_digit() }

// Whether an ASCII letter or digit is at this position, which may be outside the text.
pub fn has_alphanumeric_at(text: Str, at: Int) -> Bool {
  text.get(at) is some(byte) and is_alphanumeric(byte)
}

pub fn starts_with_capital(word: Str) -> Bool { word.get(0) is some('A'..='Z') }

pub fn is_capitals(word: Str) -> Bool { starts_with_capital(word) and word == word.upper_ascii() }
