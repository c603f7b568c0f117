import article { correct }
import ./helpers { corrected, doubts }

test "indented code stays, and is reported" {
  (page, at) = each(
    ("Run:\n\n    f(x, a int)\n\nIt is @ egg.", 15),
    ("# Run\n\tf(x, a int)\nIt is @ egg.", 12),
    ("> Run:\n>\n>     f(x, a int)\n\nIt is @ egg.", 20),
  )

  expect corrected(page.replace("@", "a")) == page.replace("@", "an")
  expect doubts(page.replace("@", "a")) == ["{at} code"]
}

test "a line that's only wrapped, or is three columns in, is prose" {
  page = each("It is\n    @ egg.", "1. Step\n\n   Take @ egg.")
  expect corrected(page.replace("@", "a")) == page.replace("@", "an")
  expect correct(page.replace("@", "a")).kept == []
}

test "indented prose stays too" {
  text = "1. Step\n\n    Take a egg."
  expect corrected(text) == text
  expect doubts(text) == ["18 code"]
}
