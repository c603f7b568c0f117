import ./helpers { certain_among, explain, not_given, uncertain_among }

test "a symbol goes by its name" {
  expect not_given(:an, "& @ * = ! _ ∞ — == &&") == []
  expect not_given(:a, "# % + - / $ € £ ~ ? < >") == []
  expect uncertain_among("& @ = # % + €") == []
}

test "a currency is spoken after its amount" {
  expect not_given(:an, "$8 £11 €18,000 ¥800 $80.50") == []
  expect not_given(:a, "$1 €180 £1,800 $.80") == []
}

test "other signs are spoken before their number" {
  expect not_given(:a, "-8 −11 +18 #8 .8 -$8 $-8 ±8") == []
  expect uncertain_among("-8 +18 #8 .8 $8") == []
}

test "a fraction goes by its top number" { expect not_given(:a, "½ ⅛ ¾-inch") == [] }

test "a Greek letter goes by its name" {
  expect not_given(:an, "α ε η ι ο ω Ω α-helix") == []
  expect not_given(:a, "β Δ λ μm µs ξ π Σ χ²") == []
}

test "a symbol that's joined to a word, or has no known name, is uncertain" {
  expect not_given(:an, "@mention $item --all") == []
  expect not_given(:a, "#event .exe /etc") == []
  expect certain_among("@mention $item --all #event .exe %s ~8 🍎 ☃ αλφα") == []
}

expect explain("& sign") == `"an" before "&": the symbol is spoken starting with "ampersand"`

test "a symbol that has a name for each article is uncertain" {
  // Star, bang, dots, dash, dash, left arrow, right arrow and ex.
  expect certain_among("* ! … – — ← → ×") == []
}

test "a run of symbols is uncertain, since it may have a name of its own" {
  symbols = "&@*=!#%+-/|^<>.:?".char_list()
  runs = symbols.flat_map(first => symbols.map(second => "{first}{second}"))
  expect certain_among(runs.join(" ")) == []
}
