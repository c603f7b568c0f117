// Decides how a word is spoken, by handing it to the rules for its kind.

import unicode
import ./acronyms
import ./numerals
import ./reading { Reading, unknown }

pub fn read_aloud(word: Str) -> Reading {
  plain = plain_spelling(word)
  (digits, _) = unicode.split_prefix_where(plain, c => c is '0'..='9')
  if not digits.is_empty() { return numerals.read_numeral(digits) }

  (letters, _) = unicode.split_prefix_where(plain, c => c is 'a'..='z' | 'A'..='Z')
  if letters.is_empty() { return unknown() }
  reading = acronyms.read_letters(letters)

  // An accent shows that a u isn't the English "you", as in "Übermensch".
  is_foreign_u = reading.reason is :you_sound and letters[0] is 'u' | 'U' and has_accent_first(word)
  if is_foreign_u { Reading { article: :an, reason: :vowel_sound } } else { reading }
}

// Drops accents, and writes ligatures and other forms of Latin letters in ASCII.
fn plain_spelling(word: Str) -> Text {
  if word.is_ascii() { return word }

  var plain = ""
  for c in unicode.nfkd(word).chars {
    match c {
      'æ' | 'Æ' => plain.add("ae")
      'œ' | 'Œ' => plain.add("oe")
      'ø' | 'Ø' => plain.add("o")
      'ł' | 'Ł' => plain.add("l")
      'đ' | 'Đ' => plain.add("d")
      'þ' | 'Þ' | 'ð' | 'Ð' => plain.add("th")
      else => if not is_accent(c) { plain.push_char(c) }
    }
  }

  plain
}

fn has_accent_first(word: Str) -> Bool {
  unicode.nfd(word.first_chars(2)).char_list().get(1) is some(second) and is_accent(second)
}

fn is_accent(c: Char) -> Bool { unicode.category(c) is :nonspacing_mark }
