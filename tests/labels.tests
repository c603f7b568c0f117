import article { correct }
import ./helpers { changed_among, corrected, doubts }

test "a capital A in the middle of a sentence is a label" {
  expect changed_among("""
    Vitamin A is good, and vitamin A intake matters.
    Plan A ended badly, as Exhibit A illustrates.
    She got an A in math and an A overall.
    Vitamin A Overdose: Series A Investors Object
    VITAMIN A OVERDOSE
    Take <b>vitamin</b> A every day, or **vitamin A** early.
    Of B, A even won.
    Ji An spoke.
    """)
    == []
}

test "a label is known after a line break or a mark" {
  text = each("vitamin\nA intake", "Grade: A overall", "See Fig. A above.", `the "A effort"`)
  expect corrected(text) == text
}

test "a label can start a sentence" {
  expect changed_among("""
    A is for apple. A and B agree. A or B. A isn’t here. A IS FOR APPLE.
    A owes money. A outran B. A opened the door.
    """)
    == []
}

test "a small a can be a label or a variable" {
  expect changed_among("""
    a and b, from a into c, a = 5, a * c, a & c, a == c, a x b, a e i o u
    vitamin a intake, the letter a appears, option a offers more, if a exists, let a equal 5
    use a or an before the word
    """)
    == []
}

test "a symbol that starts the next line isn't the next word" {
  text = each("// it's an\n// apple", " * it's a\n * pear", "choose an\n- apple")
  expect corrected(text) == text
}

test "articles that look a little like labels are still corrected" {
  expect corrected("a if statement, a & sign, a \"@\", a in-depth look, a only child, a IT job")
    == "an if statement, an & sign, an \"@\", an in-depth look, an only child, an IT job"
  expect corrected("plan a outing, a A grade, a x axis, a events page, the vitamin, a orange")
    == "plan an outing, an A grade, an x axis, an events page, the vitamin, an orange"
}

test "a capital article is corrected where a sentence can start" {
  expect corrected("We have a plan. A expired key? Error: A item broke. He said, \"A owl.\"")
    == "We have a plan. An expired key? Error: An item broke. He said, \"An owl.\""
  expect corrected("# A egg\n- A owl\n1) A hour\nA address<li>A ant")
    == "# An egg\n- An owl\n1) An hour\nA address<li>An ant"
}

test "titles and capitals keep their case" {
  expect corrected("How To Make A Omelet") == "How To Make An Omelet"
  expect corrected("THIS IS A ERROR, NOT AN WARNING") == "THIS IS AN ERROR, NOT A WARNING"
  expect corrected("A ERROR OCCURRED. A APPLE.") == "AN ERROR OCCURRED. AN APPLE."
  expect corrected("A FBI agent. A FAQ. A 8") == "An FBI agent. An FAQ. An 8"
}

test "a label that was left is reported" {
  expect correct("vitamin A is").kept.map(kept => (kept.at, kept.doubt)) == [(8, :label)]
}

const articles_and_marks = "a |A |an |An |AN |a|n| |\n|. |, |: |\"|(|*|**|`|```|<|>|$"
const tags = "<b>|</b>|<p>|<code>|<!--|-->|&amp;"
const other_words = "é|\u{301}|egg |pear |EGG |FAQ |IS |is |vitamin |With |opened |owes |b |x |8"
const fragments = "{articles_and_marks}|{tags}|{other_words}".split('|').map(part => "{part}")

type Fragment = Int where 0 <= it < fragments.size

fn text_of(drawn: [Fragment]) -> Text { drawn.map(at => fragments[at]).join("") }

test "correcting a corrected text changes nothing" (drawn: List<Fragment>) {
  expect correct(corrected(text_of(drawn))).changes.is_empty()
}

test "correcting one article doesn't change the verdict on another" {
  once = corrected(each("a A a owes", `a "a x axis"`, "a IS A Egg"))
  expect corrected(once) == once
}

test "vitamin A stays, whatever is around it" (before: List<Fragment>, after: List<Fragment>) {
  start = "{text_of(before)} vitamin "
  expect correct("{start}A {text_of(after)}").changes.all(change => change.at != start.size)
}

test "any text can be corrected" (text: Text) {
  expect corrected(text).replace("n", "").replace("N", "") == text.replace("n", "").replace("N", "")
}

test "a label stays after a link, a closing quote or a note" {
  expect changed_among("""
    Take [vitamin](https://example.com/v) A every day.
    The shares go to "Company" A immediately.
    The students' A average held.
    It went to Patient[^1] A overnight.
    [Vitamin] A intake matters.
    """)
    == []
}

test "a label stays before a word that could name something" {
  expect changed_among("""
    A is key.
    A and Mark left.
    Take option a on condition that it's free.
    Set a = Symbol('a').
    Find a AND c.
    """)
    == []
}

test "a letter before a verb, a joining word or an operator stays, whatever comes next" {
  next = each(
    "is",
    "isn't",
    "are",
    "equals",
    "and",
    "or",
    "in",
    "on",
    "at",
    "as",
    "of",
    "into",
    "=",
    "==",
    "*",
    "!=",
    "&&",
    "→",
  )
  followers = """
    block branch button character child clause condition expression gate key keyword loop mark
    operator sign statement symbol Block Gate Key Mark Symbol c 5 apple
    """
  for following in followers.words() {
    text = "A {next} {following}. So a {next} {following}."
    expect corrected(text) == text
  }
}

test "a letter that's joined to another by a word in capitals stays" {
  text = "So a {each("AND", "OR", "IN", "IS")} {each("c", "x", "C")}."
  expect corrected(text) == text
}

test "a word or a symbol that's being named gets its article" {
  phrase = each(
    "if block",
    "else clause",
    "until loop",
    "on switch",
    "up button",
    "AND gate",
    "@ symbol",
    "_ character",
    `"=" sign`,
    "`in` operator",
  )
  expect corrected("Use a {phrase}.") == "Use an {phrase}."
  expect corrected("Use an for loop, or an # sign.") == "Use a for loop, or a # sign."
}

test "a label stays after a shortened word that takes one" {
  text = "See {each("vit", "Ex", "Exh", "Apt", "Bldg", "ch", "Pt", "Sect")}. A above."
  expect corrected(text) == text
}

test "a label before a past verb stays" {
  text = each("A opened his mail.", "A ordered a pizza.")
  expect corrected(text) == text
  expect doubts(text) == ["0 label"]
}

test "a past verb is known by each word that can start its object" {
  object = each("a box", "an urn", "the box", "his box", "her box", "its box", "their box")
  (before, letter) = each(("", "A"), ("It ends. ", "A"), ("option ", "a"), ("So if ", "a"))
  text = "{before}{letter} {each("opened", "emptied")} {object}."
  expect corrected(text) == text
  expect doubts(text) == ["{before.size} label"]
}

test "a quoted label stays after an article or a joining word" {
  before = each("He got an ", "He got a ", "He got B and ", "He got B or ", "An ")
  (open, close) = each((`"`, `"`), ("'", "'"), ("“", "”"))
  text = "{before}{open}A average{close} twice."
  expect corrected(text).ends_with("{open}A average{close} twice.")
  expect doubts(text) == ["{before.size + open.size} label"]
}

expect corrected(`He got an "A average" twice.`) == `He got an "A average" twice.`

test "a sentence's first article is corrected after each kind of full stop" {
  before = each("Why?", "Stop!", "It ends.", "Well…", "What?!", `"Why?"`, "(Stop!)", "**Stop!**")
  space = each(" ", "\n")
  expect corrected("{before}{space}A error occurred.") == "{before}{space}An error occurred."
  expect corrected("{before}{space}An user left.") == "{before}{space}A user left."
}
