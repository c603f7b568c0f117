import ./helpers { corrected }

// Whether correction leaves this text alone, and still corrects a sentence after it.
fn is_stepped_over(text: Str) -> Bool { corrected("{text}It is a egg.") == "{text}It is an egg." }

test "backticks inside a fenced block don't close it" {
  expect is_stepped_over("```\ns = \"```\"\nprint(\"a egg\")\n```\n")
}

test "backticks in a sentence open no fence" {
  expect is_stepped_over("Use ``` to open a fence.\n\n```\nlet x: a egg\n```\n\n")
  expect corrected("Run ```a egg``` for a hour.") == "Run ```a egg``` for an hour."
}

test "an escaped tag hides nothing" {
  expect is_stepped_over("- allow \\<code> in header elements\n\n")
}
