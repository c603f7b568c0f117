import ./helpers { corrected, doubts }

test "a formula stays, and is reported" {
  (page, at) = each(("Then $y = a x^2$ is @ equation.", 10), ("$$\ny = a x^2\n$$\nIt is @ egg.", 7))

  expect corrected(page.replace("@", "a")) == page.replace("@", "an")
  expect doubts(page.replace("@", "a")) == ["{at} code"]
}

test "prices and variables make no formula" {
  page = each("Pay $5 for @ egg or @ $8 fee.", "Set $HOME to @ empty path and $PATH too.")
  expect corrected(page.replace("@", "a")) == page.replace("@", "an")
  expect doubts(page.replace("@", "a")) == []
}
