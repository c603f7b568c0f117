import ./helpers { corrected, doubts, expect_corrected }

test "indented code stays, and is reported" {
  (page, at) = each(
    ("Run:\n\n    f(x, a int)\n\nIt is @ egg.", 15),
    ("# Run\n\tf(x, a int)\nIt is @ egg.", 12),
    ("> Run:\n>\n>     f(x, a int)\n\nIt is @ egg.", 20),
  )

  expect_corrected(page, kept: ["{at} code"])
}

test "a line that's only wrapped, or is three columns in, is prose" {
  page = each("It is\n    @ egg.", "1. Step\n\n   Take @ egg.")
  expect_corrected(page)
}

test "indented prose stays too" {
  text = "1. Step\n\n    Take a egg."
  expect corrected(text) == text
  expect doubts(text) == ["18 code"]
}

table Quotation | marks: Str {
  outside       | ""
  quoted        | "> "
  nested        | " >> "
  spaced        | ">   > "
}

table Indentation | written: Str | columns: Int {
  flush           | ""           | 0
  three           | "   "        | 3
  four            | "    "       | 4
  tab             | "\t"         | 4
  mixed           | "   \t"      | 4
  deep            | " \t  \t "   | 9
}

// Each @ is an article that's wrong if it's written "a".
table Body | written: Str {
  blank    | ""
  words    | "It is @ egg."
  call     | "f(x, @ int)"
  item     | "- Take @ egg."
  heading  | "## Take @ egg"
  hash     | "#5 is @ egg."
  rule     | "* * *"
}

data Line { quotation: Quotation, indentation: Indentation, body: Body }

fn Line.is_indented(self) -> Bool { @indentation.columns >= 4 }

// Whether the last of these lines is in a block, by the words of the rule.
fn ends_in_block(page: [Line]) -> Bool {
  for start, line in page {
    may_start = start == 0 or page[start - 1].body is :blank | :heading | :rule
    goes_on = page[start..].all(later => later.is_indented() or later.body is :blank)
    if may_start and line.is_indented() and goes_on { return true }
  }

  false
}

fn expect_blocks_kept(page: [Line], ending: Str) {
  var text = "", kept = List<Text>()
  for index, line in page {
    written = "{line.quotation.marks}{line.indentation.written}{line.body.written}{ending}"
    if ends_in_block(page[..index + 1]) and written.bytes.find('@') is some(at) {
      kept.push("{text.size + at} code")
      text.add("{written[..at]}a{written[at + 1..]}")
    } else {
      text.add(written)
    }
  }

  expect_corrected(text, kept)
}

test "indented blocks stay, and every other line is corrected" (page: List<Line>, is_crlf: Bool) {
  expect_blocks_kept(page, if is_crlf { "\r\n" } else { "\n" })
}

test "each kind of line starts, continues or ends a block as it should" {
  (quotation, body) = (each(Quotation.all), each(Body.all))
  for above in Indentation.all {
    for below in Indentation.all {
      page = [
        Line { quotation, indentation: above, body },
        Line { quotation, indentation: below, body: :call },
        Line { quotation, indentation: :four, body: :words },
      ]

      expect_blocks_kept(page, "\n")
    }
  }
}

test "a block starts after any heading or quotation mark, and can hold a > of its own" {
  before = each(
    "Run\n===\n    ",
    "> Run\r\n> --- \r\n>     ",
    "- # Run\n      ",
    "\u{feff}    ",
    "\u{feff}# Run\n\t",
    "Run:\n\u{a0}\n    ",
    "1. >     ",
    "> \t",
    "Run:\n\n    >>> ",
    ">     > ",
  )

  text = "{before}f(x, a int)"
  expect corrected(text) == text
  expect doubts(text) == ["{before.size + 5} code"]
}

test "a block starts right below a rule or a closing fence" {
  text = each("Run:\n\n***\n    f(x, a int)", "~~~\nx\n~~~\n    f(x, a int)")
  expect corrected(text) == text
  expect doubts(text) == ["19 code"]
}

test "any rule or closing fence will do" {
  before = each(
    "Run\n\n---\n    ",
    "~~~\n~~~\n    ",
    "Run\n___\n\t",
    "Run\r\n - -\t- - \r\n    ",
    "> Run\n> *****\n>     ",
    "1. ***\n       ",
    "- * * *\n      ",
    "```c\r\nx\r\n```` \r\n    g()\r\n    ",
    "> ```\n> x\n> ```\n>     ",
  )

  text = "{before}f(x, a int)\nIt is @ egg."
  expect_corrected(text, kept: ["{before.size + 5} code"])
}

test "a dollar sign in such a block opens no formula" {
  text = "{each("***", "~~~\n~~~")}\n    echo $x\nIt is @ egg for 5$."
  expect_corrected(text)
}

test "no other line starts a block" {
  before = each(
    "Run\n=-=\n    ",
    "-     ",
    "So >     ",
    "Run\n**\n    ",
    "Run\n*-*\n    ",
    "Run ***\n    ",
    "Run\n+++\n    ",
    "> ~~~\n    ",
    "<pre>\n~~~\n~~~\n    </pre> So ",
  )

  expect corrected("{before}it is a egg.") == "{before}it is an egg."
}

test "any underline ends a paragraph, but a block starts only below one of Markdown's" {
  expect_corrected("Results\n^^^^^^^\n    It is @ egg.")
  expect corrected("Results\n^^^^^^^\nA error occurred.") == "Results\n^^^^^^^\nAn error occurred."

  text = "Results\n-------\n    It is a egg."
  expect corrected(text) == text
  expect doubts(text) == ["26 code"]
}

test "labels, guesses, fences and tags work in a block as they do outside it" {
  text = "    vitamin A is an herb, <b title='a egg'> `a egg`\n    ~~~\na egg\n    ~~~\n"
  expect corrected("{text}It is a egg.") == "{text}It is an egg."
  expect doubts(text) == ["12 label", "17 pronunciation"]
}
