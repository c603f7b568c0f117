import article { Article }
import ./helpers { certain_among, explain, not_given, uncertain_among }

// A plain model, which spells the whole number out.
fn spelled_out(number: Int) -> Text {
  small = """
    zero one two three four five six seven eight nine ten eleven twelve thirteen fourteen fifteen
    sixteen seventeen eighteen nineteen
    """.words()
    .list()
  tens = "- - twenty thirty forty fifty sixty seventy eighty ninety".words().list()
  scales = "hundred thousand million billion trillion quadrillion".words().list()

  if number < 20 { return small[number] }
  if number < 100 { return tens[number / 10] + remainder(number % 10) }
  scale = (number.text().size - 1) / 3
  unit = if scale == 0 { 100 } else { 1000.pow(scale) }
  "{spelled_out(number / unit)} {scales[scale]}{remainder(number % unit)}"
}

fn remainder(number: Int) -> Text {
  if number == 0 { "" } else { " {spelled_out(number)}" }
}

fn expect_spoken_form(numeral: Str, number: Int) {
  spoken = spelled_out(number)
  expected: Article = if spoken.starts_with("e") { :an } else { :a }
  choice = article.choose(numeral) else panic("a numeral is a word")
  expect choice.article == expected and choice.is_certain
  expect choice.reason == :numeral(spoken.cut(' ').0)
}

expect spelled_out(18_080) == "eighteen thousand eighty"

test "every number up to 20,000 goes by its spoken form" {
  for number in 0..=20_000 {
    expect_spoken_form(number.with_commas(), number)
    if not (1100 <= number <= 1999) { expect_spoken_form("{number}", number) }
  }
}

test "so does a large number" (start: u8, rest: u32) {
  for digits in 4..=15 {
    number = Int(start) * 10.pow(digits) + Int(rest) % 10.pow(digits)
    expect_spoken_form("{number.with_commas()}-strong", number)
    if number > 1999 { expect_spoken_form("{number}", number) }
  }
}

test "a numeral can be longer than any integer" {
  expect article.choose("18" + "000".repeat(500))?.article == :an
  expect article.choose("180" + "000".repeat(500))?.article == :a
}

test "ordinals, decimals, times and units go by how they start" {
  expect not_given(:an, "18,000 11-day 8th 11th 80s 8.5 11.25 18% 11:30 8x8 8GB 800 １８") == []
  expect not_given(:a, "180 110 1,800 1.8 0.8 1st 100th 1/8 1:18 3D 118 180,000") == []
}

test "four digits without a comma are read as a year" {
  expect not_given(:an, "1800 1850s 1100 1199 8000") == []
  expect not_given(:a, "1066 1200 1984 2018 1,850") == []
  expect certain_among("1800 1850s 1100") == []
  expect uncertain_among("1066 1984 8000 1,800") == []
}

test "a leading zero is spoken" {
  expect not_given(:a, "0 08 007 0800") == []
  expect certain_among("08 007") == []
}

expect explain("18,000 crowd")
  == `"an" before "18,000": the number is spoken starting with "eighteen"`

test "one over a number is uncertain just where its ordinal takes an" {
  for number in 2..1000 {
    is_certain = not spelled_out(number).starts_with("e")
    for fraction in ["1/{number}", "1\u{2044}{number}th", "1/{number}-inch"] {
      expect article.choose(fraction)?.is_certain == is_certain
    }

    expect article.choose("3/{number}")?.is_certain == true
  }

  expect certain_among("⅛ ⅛-inch") == [] and uncertain_among("½ ⅜ ¼") == []
}

test "the zero of a score may be spoken as oh" {
  expect certain_among("0-2 0-10") == [] and uncertain_among("0 0.5 0-based 10-2") == []
}
