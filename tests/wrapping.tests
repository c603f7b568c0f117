import article { correct }
import ./helpers { corrected }

test "a label stays when the line wraps just before it" {
  text = each(
    "The shares go to Company\nA immediately.",
    "We gave Patient\r\nA oxygen.",
    "> It was sent from B to\n> A earlier.",
    "<p>Take one dose of drug\n  A every day.</p>",
  )

  expect corrected(text) == text
}

test "a label that starts a line is reported" {
  kept = correct("The shares go to Company\nA immediately.").kept
  expect kept.map(one => (one.at, one.doubt)) == [(25, :label)]
}

test "a list with no marks is read as one sentence" {
  expect corrected("A apple\nA egg") == "An apple\nA egg"
}

test "a sentence can still start on a new line" {
  expect corrected("We sold it.\nA investor bought it.") == "We sold it.\nAn investor bought it."
  expect corrected("# Results\nA error occurred.") == "# Results\nAn error occurred."
  expect corrected("Shopping\n- A apple\n- A egg") == "Shopping\n- An apple\n- An egg"
}
