import article
import ./helpers { corrected, expect_corrected, is_stepped_over }

test "backticks inside a fenced block don't close it" {
  expect is_stepped_over("```\ns = \"```\"\nprint(\"a egg\")\n```\n")
}

test "backticks in a sentence open no fence" {
  expect is_stepped_over("Use ``` to open a fence.\n\n```\nlet x: a egg\n```\n\n")
  expect corrected("Run ```a egg``` for a hour.") == "Run ```a egg``` for an hour."
}

test "an example of a fence, indented or quoted, doesn't close the block that holds it" {
  expect is_stepped_over(
    each(
      "```python\ndef f():\n    '''\n    ```\n    echo a egg\n    ```\n    '''\n```\n",
      "```md\n> ```\n> echo a egg\n> ```\n```\n",
    )
  )
}

test "a fence ends with the quotation that it's in" {
  page = "> ```\n> echo a egg\n\nIt is @ egg.\n\n```\necho a egg\n```\n"
  expect_corrected(page)
}

test "a fence's marks in a block of HTML open nothing" {
  expect is_stepped_over(
    each(
      "<pre>\n~~~^^\na egg\n</pre>\n",
      "<div><pre>a egg\n```\n</pre></div>",
      "<code>\n```\n</code>\n",
      "Text\n<!-- a egg\n```\n-->\n",
      "Text <!-- a egg\n```\na egg\n```\na egg -->\n",
    )
  )
}

test "a code element can't end inside a fenced block" {
  tag = each("code", "pre")
  expect is_stepped_over("Use <{tag}> so:\n```\n<{tag}>x</{tag}> a egg\n```\n")
}

// Where a fenced block stands: what comes before its first line, and before each later one.
table Place | first: Str | later: Str {
  top       | ""         | ""
  indented  | "\t    "   | "  "
  quoted    | "> "       | "> "
  bullet    | "- "       | "  "
  numbered  | "12. "     | "    "
  nested    | ">> 1) * " | ">>      "
}

type Mark = backtick | tilde
type Extra = Int where 0 <= it <= 2

// Prose with a mark that's left open, which the block below it might seem to close.
const lead_ins = [
  "", "Text", "Text\n", "One `", "Two ``", "Use ``` so", "Use ~~~ so", "``` x ` y", "```x```", "``",
  "~~", "If x <y", "Set <b id='", "Open <!-- so", "Use \\<pre> so", "\\<code>", "\\<!--",
]

// None of these closes a block. M stands for its fence, m for one mark and O for the other fence.
const contents = [
  "a egg", "", "s = \"M\"", "M a egg", "M M", "- M", "M >", "mm", "O", "` a egg", "`` a egg",
  "<code>", "</code> a egg", "<!--", "--> a egg", "'> a egg", "x > a egg", "<b", "\\",
]

type LeadIn = Int where 0 <= it < lead_ins.size
type Content = Int where 0 <= it < contents.size

data Block {
  lead_in: LeadIn,
  contents: List<Content>,
  place: Place,
  mark: Mark,
  extra_opening: Extra = 0,
  extra_closing: Extra = 0,
}

fn Block.marks(self, count: Size) -> Text {
  (if @mark is :backtick { "`" } else { "~" }).repeat(count)
}

fn Block.unclosed(self) -> Text {
  fence = @marks(3 + @extra_opening)
  other = if @mark is :backtick { "~~~~~~" } else { "``````" }
  var text = "{lead_ins[@lead_in]}\n{@place.first}{fence} a egg\n"
  for content in @contents {
    line = contents[content].replace("M", fence).replace("m", @marks(1)).replace("O", other)
    text.add("{@place.later}{line}\n")
  }

  "{text}{@place.later}{fence[1..]}\n{@place.later}a egg\n"
}

fn Block.is_quoted(self) -> Bool { @place.first.has('>') }

fn Block.closed(self) -> Text {
  "{@unclosed()}{@place.later}{@marks(3 + @extra_opening + @extra_closing)} \n"
}

test "fenced blocks stay, and the prose between them is corrected" (
  blocks: List<Block>,
  is_crlf: Bool,
) {
  page = blocks.map(block => "{block.closed()}It is @ egg.\n\n").join("")
  text = if is_crlf { page.replace("\n", "\r\n") } else { page }
  expect_corrected(text)
}

test "nothing that's left open above a block is closed inside it" {
  (place, mark) = (each(Place.all), each(Mark.all))
  for lead_in in 0..lead_ins.size {
    for content in 0..contents.size {
      expect is_stepped_over(Block { lead_in, contents: [content], place, mark }.closed())
    }
  }
}

test "an unclosed fence runs to the end of its quotation, or else of the text" (block: Block) {
  expect article.correct(block.unclosed()).unclosed
    == lead_ins[block.lead_in].size + 1 + block.place.first.size

  text = "{block.unclosed()}\nIt is a egg."
  if block.is_quoted() {
    expect is_stepped_over("{block.unclosed()}\n")
  } else {
    expect corrected(text) == text
  }
}

// A page of fenced blocks inside this one, four columns further in than its fence or else quoted.
fn Block.around(self, page: Str, is_quoted: Bool) -> Text {
  width = @place.first.replace("\t", "    ").size
  margin = if is_quoted { "{@place.later}> " } else { @place.later.pad_end(width + 4) }
  inside = page.lines().map(line => "{margin}{line}\n").join("")
  "{@unclosed()}{inside}{@place.later}{@marks(3 + @extra_opening)}\n"
}

test "a block can hold a whole page of others" (outer: Block, inner: List<Block>, is_quoted: Bool) {
  page = inner.map(block => "{block.closed()}It is a egg.\n").join("")
  expect is_stepped_over(outer.around(page, is_quoted))
}

test "a closing fence may be three columns further in than the one that it closes" {
  place = each(Place.all)
  margin = place.later.pad_end(place.first.replace("\t", "    ").size + each(0..4))
  expect is_stepped_over("{place.first}```\n{place.later}a egg\n{margin}```\n")
}

test "a fence's language isn't the next word of the sentence above it" {
  text = "Make an\n{each(Place.all).first}{each("```", "~~~")}python\nobject"
  expect corrected(text) == text
}

test "markup right after an article can't be closed inside a fenced block" {
  text = "It is a{each("<!--", "</b ")}\n```\n--> egg\n```\n"
  expect corrected(text) == text
}
