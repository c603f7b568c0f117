// Judges a numeral by the first word of its spoken form. It works on the digits, so a numeral can
// be of any length.

import ./reading { Reading }

pub type Digits = Text where it.size > 0 and it.bytes.all(digit => digit is '0'..='9')

// A number that's spoken as one word: up to nineteen, or a multiple of ten.
type NumberWord = Int where 0 <= it <= 90

const below_twenty: List<Text> = [
  "zero", "one", "two", "three", "four", "five", "six", "seven", "eight", "nine", "ten", "eleven",
  "twelve", "thirteen", "fourteen", "fifteen", "sixteen", "seventeen", "eighteen", "nineteen",
]

const tens: List<Text> = [
  "twenty", "thirty", "forty", "fifty", "sixty", "seventy", "eighty", "ninety",
]

spec fn value_of(digits: [u8]) -> Int {
  last = digits.last() else return 0
  value_of(digits[..digits.size - 1]) * 10 + Int(last) - 48
}

// The first word of a number, by how English names it: the millions or thousands come first, then
// the hundreds, and then the tens.
spec fn first_word_of(number: Int) -> Int {
  if number >= 1000 { return first_word_of(number / 1000) }
  if number >= 100 { number / 100 } else if number >= 20 { number - number % 10 } else { number }
}

// Reads the digits that a numeral starts with. What follows them, such as ",000", ".5" or "th",
// can't change how it starts.
pub fn read_numeral(digits: Digits) -> Reading {
  // Eight, eleven, eighteen and eighty are the number words that start with a vowel sound.
  claim if digits[0] != '0' and not (digits.size == 4 and 1100 <= value_of(digits.bytes) <= 1999) {
    result.is_certain
      and (result.article is :an) == (first_word_of(value_of(digits.bytes)) is 8 | 11 | 18 | 80)
  }

  // "007" starts with "zero" or with "oh", but "0.5" never starts with "oh".
  if digits[0] == '0' {
    return Reading { ..spoken_as(0), is_certain: digits.size == 1 }
  }

  in_full = spoken_as(first_word(digits))
  if digits.size == 4 and digits[0] == '1' and digits[1] != '0' {
    // "1850" is usually a year, and so "eighteen fifty", but may be "one thousand…".
    as_year = spoken_as(10 + digit_at(digits, 1))
    return Reading { ..as_year, is_certain: as_year.article == in_full.article }
  }

  in_full
}

fn first_word(digits: Digits) -> NumberWord {
  require digits[0] != '0'
  claim result == first_word_of(value_of(digits.bytes))

  proof leading_group_decides(digits.bytes)
  first = digit_at(digits, 0)
  if digits.size % 3 != 2 { return first }
  if first == 1 { 10 + digit_at(digits, 1) } else { first * 10 }
}

proof fn leading_group_decides(digits: [u8]) {
  require digits.size > 0 and digits[0] != '0', every digit in digits { '0' <= digit <= '9' }
  claim value_of(digits) >= 1
  claim first_word_of(value_of(digits))
    == if digits.size % 3 != 2 {
      Int(digits[0]) - 48
    } else if digits[0] == '1' {
      10 + Int(digits[1]) - 48
    } else {
      (Int(digits[0]) - 48) * 10
    }

  if digits.size > 3 {
    rest = digits[..digits.size - 3]
    leading_group_decides(rest)

    // Dropping three digits divides by a thousand, which leaves the first word as it was.
    prove value_of(digits) / 1000 == value_of(rest) by { unfold value_of(digits) 4 }
  }
}

fn digit_at(digits: Digits, at: Size) -> Int {
  require at < digits.size

  Int(digits[at] - '0')
}

fn spoken_as(number: NumberWord) -> Reading {
  name = if number < 20 { below_twenty[number] } else { tens[number / 10 - 2] }
  Reading { article: if number is 8 | 11 | 18 | 80 { :an } else { :a }, reason: :numeral(name) }
}
