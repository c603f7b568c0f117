// Decides how a word is spoken, by handing it to the rules for its kind.

import unicode
import ./acronyms
import ./numerals { Digits, digits_of, starts_with_numeral, suits_digits }
import ./reading { Reading, unknown }
import ./symbols
import ./words

const ascii_letters = ascii_set_where(c => c is 'a'..='z' | 'A'..='Z')

pub fn read_aloud(word: Str) -> Reading {
  claim if starts_with_numeral(word.bytes) { suits_digits(result.article, digits_of(word.bytes)) }

  (marks, rest) = unicode.split_prefix_where(word, c => not is_letter_or_number(c))
  first_mark = first_char(marks) else return read_letters_or_digits(word)
  after_marks = first_char(rest) else {
    // A run of symbols may have a name of its own, as "->" does.
    reading = symbols.read_symbol(first_mark)
    return if marks.char_count() > 1 { reading.uncertain() } else { reading }
  }

  if not unicode.is_letter(after_marks) {
    for mark in marks.chars {
      if symbols.read_before_numeral(mark) is some(reading) { return reading }
    }

    return read_letters_or_digits(rest)
  }

  // A symbol that's joined to a word is often silent, as in "$name", ".exe" or "--all".
  if first_mark is '@' | '#' | '&' | '.' | '/' | '%' {
    return symbols.read_symbol(first_mark).uncertain()
  }

  read_letters_or_digits(rest).uncertain()
}

pub fn is_letter_or_number(c: Char) -> Bool {
  claim if Int(c) < 128 { result == (c is 'a'..='z' | 'A'..='Z' | '0'..='9') }

  unicode.is_letter(c) or unicode.category(c) is :decimal_number | :letter_number | :other_number
}

fn first_char(text: Str) -> Char? { text.first_chars(1).char_list().first() }

fn read_letters_or_digits(word: Str) -> Reading {
  claim if starts_with_numeral(word.bytes) and word[0] != '$' {
    suits_digits(result.article, digits_of(word.bytes))
  }

  // The digits are taken first, since the plain spelling of "1½" starts with "11".
  if leading_digits(word) is some(digits) { return read_number(digits, word) }

  plain = plain_spelling(word)
  (greek, _) = unicode.split_prefix_where(plain, c => unicode.script(c) is :greek)
  if greek.char_list() is [letter] { return symbols.read_greek(letter) }

  if leading_digits(plain) is some(numerator) { return read_number(numerator, word) }

  letters_end = plain.bytes.skip(0, ascii_letters)
  (letters, rest) = (plain[..letters_end], plain[letters_end..])
  if letters.is_empty() { return unknown() }

  // The letter of "s'more" and "L'Oréal" runs into the word, but that of "X'ed" doesn't.
  (mark, ending) = unicode.split_prefix_where(rest, c => c is '\'' | '’')
  if letters.size == 1 and not mark.is_empty() and ending.size > 2 {
    as_word = words.read_word(letters.lower_ascii())
    is_moot = as_word.article == acronyms.read_letters(letters).article
    return Reading { ..as_word, is_certain: is_moot }
  }

  reading = acronyms.read_letters(letters)

  // An accent shows that a u isn't the English "you", as in "Übermensch".
  is_foreign_u = reading.reason is :you_sound and letters[0] is 'u' | 'U' and has_accent_first(word)
  if is_foreign_u { Reading { article: :an, reason: :vowel_sound } } else { reading }
}

// Reads a word that starts with these digits. "1/8" is also "an eighth", and "0-2" is "oh and two".
fn read_number(digits: Digits, word: Str) -> Reading {
  claim suits_digits(result.article, digits.bytes)

  reading = numerals.read_numeral(digits)
  plain = plain_spelling(word)
  is_score = plain.bytes is ['0', '-', '0'..='9', ..]
  is_ordinal = (plain.strip_prefix("1/") else plain.strip_prefix("1\u{2044}")) is some(rest)
    and leading_digits(rest) is some(denominator)
    and numerals.read_numeral(denominator).article is :an

  if is_score or is_ordinal { reading.uncertain() } else { reading }
}

// Returns the digits that a word starts with, in ASCII whatever their script.
fn leading_digits(word: Str) -> Digits? {
  claim if starts_with_numeral(word.bytes) and word[0] != '$' {
    result is some(found) and found.bytes == digits_of(word.bytes)
  }

  var digits = ""
  for c in word.chars {
    invariant if starts_with_numeral(word.bytes) and word[0] != '$' {
      digits.size <= digits_of(word.bytes).size
        and digits.bytes == word.bytes[..digits.size]
        and _rest.bytes == word.bytes[digits.size..]
    }

    digits.add_int(unicode.digit_value(c) else break)
  }

  Digits.of(digits)
}

// Drops accents, and writes ligatures and other forms of Latin letters in ASCII.
fn plain_spelling(word: Str) -> Text {
  if word.is_ascii() { return word }

  var plain = ""
  for c in unicode.nfkd(word).chars {
    match c {
      'æ' | 'Æ' => plain.add("ae")
      'œ' | 'Œ' => plain.add("oe")
      'ø' | 'Ø' => plain.add("o")
      'ł' | 'Ł' => plain.add("l")
      'đ' | 'Đ' => plain.add("d")
      'þ' | 'Þ' | 'ð' | 'Ð' => plain.add("th")
      else => if not is_accent(c) { plain.push_char(c) }
    }
  }

  plain
}

fn has_accent_first(word: Str) -> Bool {
  unicode.nfd(word.first_chars(2)).char_list().get(1) is some(second) and is_accent(second)
}

fn is_accent(c: Char) -> Bool { unicode.category(c) is :nonspacing_mark }
