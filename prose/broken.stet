// Finds where a word is hyphenated across lines, as in text from a PDF.

import unicode
import ./lines

const hard_hyphens: [Char; 3] = ['-', '\u{2010}', '\u{2011}']
const hyphens: List<Text> = hard_hyphens.map(c => "{c}") + ["\u{ad}", "&shy;"]
const first_bytes = hyphens.map(hyphen => hyphen[0])  // They rule most places out at once.

// An ASCII letter, a "-" and one line break come before this position, past any margin.
pub spec fn follows_plain_break(text: [u8], at: Int) -> Bool {
  any feed in 0..at {
    hyphen = if text.get(feed - 1) == '\r' { feed - 2 } else { feed - 1 }
    text.get(hyphen - 1) is some('a'..='z' | 'A'..='Z')
      and text.get(hyphen) == '-'
      and text.get(feed) == '\n'
      and every later in feed + 1..at { text.get(later) is some(' ' | '\t' | '>') }
  }
}

// Whether the letter at this position comes right after a word's break.
pub fn follows_break(text: Str, at: Size) -> Bool {
  require text.is_boundary(at)
  claim if follows_plain_break(text.bytes, at) { result }

  above = text[..at].trim_end_chars(lines.margin).strip_suffix("\n") else return false
  line = above.trim_suffix("\r")
  ends_with_hyphen(line)
}

spec fn ends_with_plain_hyphen(line: [u8]) -> Bool {
  line.get(line.size - 2) is some('a'..='z' | 'A'..='Z') and line.get(line.size - 1) == '-'
}

fn ends_with_hyphen(line: Str) -> Bool {
  claim if ends_with_plain_hyphen(line.bytes) { result }

  for hyphen in hyphens {
    if line.strip_suffix(hyphen) is some(before) and ends_with_letter(before) { return true }
  }

  false
}

// If a word is broken by a hyphen at this position, returns where its next part starts.
pub fn next_part(text: Str, at: Size) -> Size? {
  require text.is_boundary(at)
  claim if result is some(start) { at < start < text.size and text.is_boundary(start) }

  if not (text.get(at) is some(byte) and first_bytes.has(byte)) { return none }
  for hyphen in hyphens {
    after = text[at..].strip_prefix(hyphen) else continue
    part = (try after.trim_prefix("\r").strip_prefix("\n")).trim_start_chars(lines.margin)
    (first, _) = try part.bytes.decode_char(0)
    if unicode.is_letter(first) and ends_with_letter(text[..at]) { return text.size - part.size }
  }

  none
}

// A soft hyphen is never part of a spelling, but a hard one may be.
pub fn is_hard_hyphen(c: Char) -> Bool { hard_hyphens.has(c) }

// Any accents on the letter are looked past.
fn ends_with_letter(text: Str) -> Bool {
  claim if text.get(text.size - 1) is some('a'..='z' | 'A'..='Z') { result }

  for at in reverse 0..text.size {
    (c, _) = text.bytes.decode_char(at) else continue
    if unicode.category(c) is not :nonspacing_mark | :spacing_mark { return unicode.is_letter(c) }
  }

  false
}
