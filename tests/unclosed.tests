import article { correct }

test "code that hides the rest of the text is reported" {
  (page, at) = each(
    ("It is @ egg. Use <script> to load a image.", 17),
    ("It is @ egg.\n\nTitle\n~~~~~\n\nIt is a egg.", 20),
  )

  correction = correct(page.replace("@", "a"))
  expect correction.text == page.replace("@", "an")
  expect correction.unclosed == at
}

test "code that ends isn't reported" {
  page = each(
    "",
    "It is @ egg.\n\n~~~\ncode\n~~~",
    "> ~~~\n> code\n\nIt is @ egg.",
    `<script src="x.js"/> It is @ egg.`,
  )

  correction = correct(page.replace("@", "a"))
  expect correction.text == page.replace("@", "an")
  expect correction.unclosed is none
}
