import article { choose, correct }
import ./helpers { expect_corrected }

test "a comparison gets no code span changed" {
  expect_corrected(
    each(
      "Keep t<T and run `sort > a out.txt` now.",
      "While i<n, follow `p->next` and run `grep a input.txt`.",
    )
  )
}

test "a comparison hides no later paragraph" {
  expect_corrected(
    each(
      "If $i<n$, it is @ error.\n\nHere is @ example.\n\nIf $i>n$, stop.",
      "    while (i<n) i++;\n\nHere is @ example.\n\n> Note",
    )
  )
}

test "a tag may hold a backtick or a blank line in a value, or anywhere if it starts its line" {
  expect_corrected(
    each(
      "See <img alt=\"a `x`\n\na input\"> for @ example.",
      "<input\n\n  value=\"grep a input\"> is @ example.",
    )
  )
}
