import article { correct }
import ./helpers { changed_among, corrected, expect_corrected }

test "wrong articles are corrected, and right ones stay" {
  expect corrected("In a hour, an unicorn takes a 11-day trip with a FAQ and an apple.")
    == "In an hour, a unicorn takes an 11-day trip with an FAQ and an apple."
  expect corrected("A error. An user saw a 18,000 and an 180.")
    == "An error. A user saw an 18,000 and a 180."
  expect corrected("") == ""
}

test "spacing and line endings stay" {
  expect corrected("é a  egg,\tan\r\npear, a\u{a0}owl\n") == "é an  egg,\ta\r\npear, an\u{a0}owl\n"
}

test "correction looks past quotes and markup" {
  expect corrected(`a "honest" try, "a egg" (a owl)`) == `an "honest" try, "an egg" (an owl)`
  expect corrected("a **old** one, **a** egg, _a owl_") == "an **old** one, **an** egg, _an owl_"
  expect corrected("a `int`, a [egg](x)\n> and a\n> owl")
    == "an `int`, an [egg](x)\n> and an\n> owl"
  expect corrected(`<p>a <a href="x">hour</a>, <b>a</b>&nbsp;egg</p>`)
    == `<p>an <a href="x">hour</a>, <b>an</b>&nbsp;egg</p>`
}

test "a letter that's part of something else stays" {
  expect changed_among("""
    a Q&A event, pizza oven, Ivan runs, façade à a\u{300} eux, éa egg, foo_a egg, f(a else)
    (a) apples, a) eggs, a. owls, A-list actors, A* algorithm, N/A entries, -a option, a/an pear
    <b>pizz</b>a oven, caf&eacute;a egg, pizz\u{ad}a oven, x<sub>a</sub> ever, http://x.org/a opens
    the word "a" usually, 'an' before, *a* approaching zero, <i>a</i> approaching zero
    """)
    == []
}

test "a dash or an ellipsis sets an article apart, but a hyphen doesn't" {
  expect_corrected(each("Wait—@ egg", "Well…@ egg", "x-a egg"))
}

test "code and tags stay" {
  expect changed_among("""
    `a egg` and ``a ` a egg`` and <code>a egg</code> and <PRE class="x">a egg</PRE>
    <a id="x" title="a egg > a owl">pear</a> <!-- a egg --> <script>let a egg</script>
    use a <div> element, or a <name> argument
    """)
    == []

  expect corrected("a egg\n```\na egg\n\na egg\n```\na egg\n~~~\na egg\n~~~\na egg")
    == "an egg\n```\na egg\n\na egg\n```\nan egg\n~~~\na egg\n~~~\nan egg"
}

test "a stray mark doesn't hide the text after it" {
  expect corrected("one ` then a egg\n\nand ` a owl") == "one ` then an egg\n\nand ` an owl"
  expect corrected("x <y, so it's a egg > z") == "x <y, so it's an egg > z"
  expect corrected("the <code> tag is a element") == "the <code> tag is an element"
}

test "the next word has to be in the same paragraph" {
  text = each("see a\n\negg", "see a\r\n \r\negg", "<td>see a </td><td>egg</td>", "see a ")
  expect corrected(text) == text
}

test "an article that may be right is kept, and reported" {
  text = "an herb, a SQL query, an \{name}, a herb"
  expect corrected(text) == text
  expect correct(text).kept.map(kept => (kept.at, kept.doubt))
    == [(0, :pronunciation), (9, :pronunciation), (22, :pronunciation)]
}

test "each change is reported with its place and its reason" {
  changes = correct("é a hour, an unicorn").changes
  expect changes.map(change => "{change.at} {change.from} {change.to}") == ["3 a an", "11 an a"]
  expect changes.map(change => change.choice.reason) == [:silent_h, :you_sound]
}

test "a table settles what the rules would leave" {
  table = article.house_style(article.parse_examples("an herb\na SQL"))
  expect correct("a herb, an SQL query, an house", table).text == "an herb, a SQL query, a house"
}

test "right articles from real documentation stay" {
  expect changed_among("""
    a uint32, a UintType, a ushort, a Ucred, a ustar header, a NaN value, a SIGUSR1, a STARTTLS
    typed as a *Outer, not a *ast.Ident
    an _func struct
    Package a exports a type, for [A any]
    a 1½-inch nail, a 1⁸, a s'more, a L'Oréal ad, an o'clock, a *h*ouse
    """)
    == []
}

test "markup may close long after the word that it starts with" {
  (open, close) = each(("*", "*"), ("**", "**"), ("_", "_"), ("~~", "~~"), ("<term>", "</term>"))
  phrase = "{open}old man with a dog,\na cat and a hen{close}"
  expect corrected("It is a {phrase}.") == "It is an {phrase}."
}

test "a mark in a later paragraph doesn't close emphasis" {
  text = "It is typed as a *Outer.{each("\n\n", "\n# ", "\n- ", "\n```\n")}/* so */"
  expect corrected(text) == text
}

test "an article is passed over if what looks like markup after it holds two more" {
  expect corrected("So an `<!--` is a egg, a owl and `-->` too")
    == "So an `<!--` is an egg, an owl and `-->` too"
}

test "a letter that ends a heading or a list item doesn't go by the line below" {
  text = each("## A\nApple", "# Option a\nEvery user gets one.", "7. A\n8. B")
  expect corrected(text) == text
}
