import article { correct }
import ./helpers { corrected, doubts, expect_corrected }

test "the end of a broken word stays, and is kept as a label" {
  (text, at) = each(
    ("The Europe-\nan countries agree.", 12),
    ("the are-\na east of it", 9),
    ("> the hum-\n> an body", 13),
    ("> the hum\u{ad}\n> an body", 14),
  )

  expect corrected(text) == text
  expect doubts(text) == ["{at} label"]
}

test "a right article before a broken word stays, and is kept as uncertain" {
  text = each("an hon-\nest man", "a Eu-\nropean city", "a unan-\nimous vote")
  expect corrected(text) == text
  expect doubts(text) == ["0 pronunciation"]
}

test "a wrong article is still corrected near a hyphen that leaves no doubt" {
  expect_corrected(each("It is -\n@ egg.", "@ ex-\nample", "@ 11-\nday trip"))
  expect corrected("an well-\nknown fact") == "a well-\nknown fact"
}
