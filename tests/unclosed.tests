import article { correct }
import ./helpers { correct_page }

test "code that hides the rest of the text is reported" {
  (page, at) = each(
    ("It is @ egg. Use <script> to load a image.", 17),
    ("It is @ egg.\n\nTitle\n~~~~~\n\nIt is a egg.", 20),
  )

  expect correct_page(page).unclosed == at
}

test "code that ends isn't reported" {
  page = each(
    "",
    "It is @ egg.\n\n~~~\ncode\n~~~",
    "> ~~~\n> code\n\nIt is @ egg.",
    `<script src="x.js"/> It is @ egg.`,
  )

  expect correct_page(page).unclosed is none
}

const marks = [
  "It is a egg. ",
  "an herb ",
  "é",
  " ",
  "\n",
  "\n\n",
  "\r\n",
  "    ",
  "> ",
  "- ",
  "```",
  "~~~",
  "\n```\n",
  "\n> ~~~~\n",
  "`",
  "\\",
  "$",
  "<script>",
  "</script>",
  "<KBD id='x'>",
  "</kbd>",
  "<pre/>",
  "<!--",
  "-->",
  "\u{feff}",
]

type Mark = Int where 0 <= it < marks.size

test "the last sentence is corrected, or else I'm told what hides it" (drawn: List<Mark>) {
  text = "{drawn.map(at => marks[at]).join("")}\n\nIt is a egg."
  correction = correct(text)
  expect correction.text.ends_with("an egg.") == (correction.unclosed is none)
  if correction.unclosed is some(start) {
    expect ["```", "~~~", "<script>", "<KBD"].any(mark => text[start..].starts_with(mark))
    expect correction.text.ends_with(text[start..])
    expect correction.kept.all(kept => kept.at < start)
  }
}

test "the position is that of the first mark, in bytes of the text that was passed in" {
  start = each("", "é is a egg, a owl.\n", "```\n<pre>\n```\n<var>x</var>\n", "> ~~~\n\n")
  (margin, mark) = each(
    ("", "```rust"),
    ("\t ", "~~~~"),
    ("> 1. ", "```"),
    ("So ", "<PRE id='x'>"),
    ("<kbd><kbd></kbd> ", "<kbd>"),
  )

  rest = each("", "\n", "\r\n\r\n", "\n> `` </b> a egg\n")
  expect correct("{start}{margin}{mark}{rest}").unclosed == start.size + margin.size
}

test "code that's closed by the last bytes of the text isn't reported" {
  text = each("> ```\n> ```", "- ~~~\n  ~~~ \r\n", "<pre>x</pre>", "<kbd><kbd></kbd>", "` <!-- $$")
  expect correct(text).unclosed is none
}

expect correct("\u{feff}~~~\ncode").unclosed == 3
expect correct("Use <pre> so:\n~~~\n</pre>").unclosed == 14
