// Judges a numeral by the first word of its spoken form. It works on the digits, so a numeral can
// be of any length.

import ./reading { Article, Reading }

pub type Digits = Text where it.size > 0 and it.bytes.all(digit => digit is '0'..='9')

// A number that's spoken as one word: up to nineteen, or a multiple of ten.
type NumberWord = Int where 0 <= it <= 90

const below_twenty: List<Text> = [
  "zero", "one", "two", "three", "four", "five", "six", "seven", "eight", "nine", "ten", "eleven",
  "twelve", "thirteen", "fourteen", "fifteen", "sixteen", "seventeen", "eighteen", "nineteen",
]

const tens: List<Text> = [
  "twenty", "thirty", "forty", "fifty", "sixty", "seventy", "eighty", "ninety",
]

spec fn value_of(digits: [u8]) -> Int {
  last = digits.last() else return 0
  value_of(digits[..digits.size - 1]) * 10 + Int(last) - 48
}

// The first word of a number, by how English names it: the millions or thousands come first, then
// the hundreds, and then the tens.
spec fn first_word_of(number: Int) -> Int {
  if number >= 1000 { return first_word_of(number / 1000) }
  if number >= 100 { number / 100 } else if number >= 20 { number - number % 10 } else { number }
}

const digit_bytes = ascii_set("0123456789")

// Where the digits start in a text such as "8" or "$8", and where they end.
pub spec fn digits_start(text: [u8]) -> Int {
  if text.get(0) == '$' { 1 } else { 0 }
}

pub spec fn digits_end(text: [u8]) -> Int { text.skip(digits_start(text), digit_bytes) }

pub spec fn digits_of(text: [u8]) -> [u8] { text[digits_start(text)..digits_end(text)] }

// The text starts with digits, after any "$". What comes next can't add to them, as markup or a
// digit of another script could.
pub spec fn starts_with_numeral(text: [u8]) -> Bool {
  digits_start(text) < digits_end(text)
    and if text.get(digits_end(text)) is some(next) {
      next < 128 and next is not '<' | '&' | '*' | 0x1b
    }
}

// The digits of the groups such as ",000" that a text starts with.
spec fn thousands(text: [u8]) -> [u8] {
  claim result.size % 3 == 0 and every digit in result { '0' <= digit <= '9' }

  if text.get(0) != ',' or text.skip(1, digit_bytes) != 4 { return [] }
  text[1..4] + thousands(text[4..])
}

// The article suits the whole number that the text starts with, such as 18000 for "$18,000 fee".
pub spec fn suits_numeral(article: Article, text: [u8]) -> Bool {
  number = value_of(digits_of(text) + thousands(text[digits_end(text)..]))
  if is_read_in_full(digits_of(text)) {
    (article is :an) == (first_word_of(number) is 8 | 11 | 18 | 80)
  }
}

// It has no leading zero, and isn't a year from 1100 to 1999.
spec fn is_read_in_full(digits: [u8]) -> Bool {
  digits.get(0) != '0' and not (digits.size == 4 and 1100 <= value_of(digits) <= 1999)
}

// Eight, eleven, eighteen and eighty are the number words that start with a vowel sound.
pub spec fn suits_digits(article: Article, digits: [u8]) -> Bool {
  opaque

  if is_read_in_full(digits) {
    (article is :an) == (first_word_of(value_of(digits)) is 8 | 11 | 18 | 80)
  }
}

// The digits before the first comma settle the article of the whole number.
pub proof fn first_group_suffices(article: Article, text: [u8]) {
  require starts_with_numeral(text), suits_digits(article, digits_of(text))
  claim suits_numeral(article, text)

  if digits_of(text)[0] != '0' {
    leading_group_decides(digits_of(text))
    leading_group_decides(digits_of(text) + thousands(text[digits_end(text)..]))
  }
}

// Reads the digits that a numeral starts with. What follows them, such as ",000", ".5" or "th",
// can't change how it starts.
pub fn read_numeral(digits: Digits) -> Reading {
  // Eight, eleven, eighteen and eighty are the number words that start with a vowel sound.
  claim if digits[0] != '0' and not (digits.size == 4 and 1100 <= value_of(digits.bytes) <= 1999) {
    result.is_certain
      and (result.article is :an) == (first_word_of(value_of(digits.bytes)) is 8 | 11 | 18 | 80)
  }

  claim suits_digits(result.article, digits.bytes)

  // "007" starts with "zero" or with "oh", but "0.5" never starts with "oh".
  if digits[0] == '0' {
    return Reading { ..spoken_as(0), is_certain: digits.size == 1 }
  }

  in_full = spoken_as(first_word(digits))
  if digits.size == 4 and digits[0] == '1' and digits[1] != '0' {
    // "1850" is usually a year, and so "eighteen fifty", but may be "one thousand…".
    as_year = spoken_as(10 + digit_at(digits, 1))
    return Reading { ..as_year, is_certain: as_year.article == in_full.article }
  }

  in_full
}

fn first_word(digits: Digits) -> NumberWord {
  require digits[0] != '0'
  claim result == first_word_of(value_of(digits.bytes))

  proof leading_group_decides(digits.bytes)
  first = digit_at(digits, 0)
  if digits.size % 3 != 2 { return first }
  if first == 1 { 10 + digit_at(digits, 1) } else { first * 10 }
}

proof fn leading_group_decides(digits: [u8]) {
  require digits.size > 0 and digits[0] != '0', every digit in digits { '0' <= digit <= '9' }
  claim value_of(digits) >= 1
  claim first_word_of(value_of(digits))
    == if digits.size % 3 != 2 {
      Int(digits[0]) - 48
    } else if digits[0] == '1' {
      10 + Int(digits[1]) - 48
    } else {
      (Int(digits[0]) - 48) * 10
    }

  if digits.size > 3 {
    rest = digits[..digits.size - 3]
    leading_group_decides(rest)

    // Dropping three digits divides by a thousand, which leaves the first word as it was.
    prove value_of(digits) / 1000 == value_of(rest)
  }
}

fn digit_at(digits: Digits, at: Size) -> Int {
  require at < digits.size

  Int(digits[at] - '0')
}

fn spoken_as(number: NumberWord) -> Reading {
  name = if number < 20 { below_twenty[number] } else { tens[number / 10 - 2] }
  Reading { article: if number is 8 | 11 | 18 | 80 { :an } else { :a }, reason: :numeral(name) }
}
