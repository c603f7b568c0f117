import article { correct }
import ./helpers { Separator, corrected, separators }

test "a label stays when the line wraps just before it" {
  text = each(
    "The shares go to Company\nA immediately.",
    "We gave Patient\r\nA oxygen.",
    "> It was sent from B to\n> A earlier.",
    "<p>Take one dose of drug\n  A every day.</p>",
  )

  expect corrected(text) == text
}

test "a label stays wherever else its sentence wraps" {
  text = each("vitamin\na intake", "B lost;\nA even won.", "Pass `one\ntwo` A early.")
  expect corrected(text) == text
}

test "a line that has only a tag isn't blank" {
  expect corrected("a\n<b>\nold drug\n</b>\nA every day") == "an\n<b>\nold drug\n</b>\nA every day"
}

test "a label that starts a line is reported" {
  kept = correct("The shares go to Company\nA immediately.").kept
  expect kept.map(one => (one.at, one.doubt)) == [(25, :label)]
}

test "a list with no marks is read as one sentence" {
  expect corrected("A apple\nA egg") == "An apple\nA egg"
}

test "a sentence can still start on a new line" {
  expect corrected("We sold it.\nA investor bought it.") == "We sold it.\nAn investor bought it."
  expect corrected("# Results\nA error occurred.") == "# Results\nAn error occurred."
  expect corrected("Shopping\n- A apple\n- A egg") == "Shopping\n- An apple\n- An egg"
}

test "a sentence can start wherever a block starts or ends" {
  before = each(
    "Results\n\n",
    "Results\r\n \r\n",
    "> Results\n>\n> ",
    "\u{feff}# Results\r\n",
    "> - ## **Results**\n>   ",
    "Results\n=======\n",
    "Results\n___\n",
    "Results\n## ",
    "Results,\n  * ",
    "Results\n+ ",
    "Results\n• ",
    "Results\n✅ ",
    "Results\n12) ",
    "<h1>Results</h1>\n",
    "Results\n<p>",
    "Results\n  <center>",
    "<legend>Results</legend>\n",
    "Results<br>\n",
    "Results\\\n",
    "Results:\n",
  )

  expect corrected("{before}A error occurred.") == "{before}An error occurred."
}

// None of these makes a heading or a list item of a line that it starts.
const words = """
  A A A An AN a a an **A** <b>A</b> (A "A Company Company, B; B 7 5% #5 & café “drug” **drug** _drug_
  <em>drug</em> <term>drug</term> <b> </b> [drug](x) `drug` `one two` <code>x</code> vitamin option
  Make IS it. Fig. said: egg Omelet ERROR pear offers
  """.words()
  .map(word => "{word}")

type Word = Int where 0 <= it < words.size

// Whether each article is changed or kept just as it would be with spaces between the words.
fn is_judged_as_one_line(sentence: [(Word, Separator)]) -> Bool {
  var wrapped = "", unwrapped = ""
  for (word, separator) in sentence {
    wrapped.add(words[word] + separators[separator])
    unwrapped.add(words[word] + " ".repeat(separators[separator].size))
  }

  (actual, expected) = (correct("{wrapped}early."), correct("{unwrapped}early."))
  actual.changes == expected.changes and actual.kept == expected.kept
}

test "wrapping a sentence changes no verdict" (sentence: List<(Word, Separator)>) {
  expect is_judged_as_one_line(sentence)
}

test "a wrap between any two words changes no verdict" {
  separator = each(0..separators.size)
  for first in 0..words.size {
    for second in 0..words.size {
      expect is_judged_as_one_line([(first, separator), (second, 0)])
    }
  }
}

// The end of one block and the start of the next. @ stands for an article, and WORD for a word.
const block_breaks = [
  "# @\nWORD",
  "> ### Option @\n> WORD",
  "- ## **@**\n  WORD",
  "# @\n> *WORD*",
  "# @\n1. WORD",
  "Say @\n\nWORD",
  "Say @\n# WORD",
  "Say @\n---\nWORD",
  "Say @\n- WORD",
  "Say @\n• WORD",
  "Say @\n1. WORD",
  "7. @\n8. WORD",
  "10) @\n11) WORD",
  "17. Say\n    @\n18. WORD",
  "1. @\n   1. WORD",
  "Say @\n<p>WORD",
  "Say @\n<center>WORD",
  "<legend>@ </legend>\nWORD",
  "Say @\n```WORD\n```",
]

test "no article is changed for a word in the next block" {
  shape = each(block_breaks)
  for written in ["a", "A", "an", "An", "AN"] {
    for word in ["egg", "Apple", "pear", "Pear", "8", "1"] {
      for ending in ["\n", "\r\n", "  \n", " <a id=\"x\"></a>\n", " <!-- x -->\n"] {
        text = shape.replace("@\n", "@{ending}").replace("@", written).replace("WORD", word)
        expect corrected(text) == text
      }
    }
  }
}
