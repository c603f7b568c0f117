// Finds where a word is hyphenated across lines, as in text from a PDF.

// An ASCII letter, a "-" and one line break come before this position, past any margin.
pub spec fn follows_plain_break(text: [u8], at: Int) -> Bool {
  any feed in 0..at {
    hyphen = if text.get(feed - 1) == '\r' { feed - 2 } else { feed - 1 }
    text.get(hyphen - 1) is some('a'..='z' | 'A'..='Z')
      and text.get(hyphen) == '-'
      and text.get(feed) == '\n'
      and every later in feed + 1..at { text.get(later) is some(' ' | '\t' | '>') }
  }
}
