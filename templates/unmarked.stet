// Finds the plain articles that come before a slot, and so may have been meant as marks.

import unicode
import ../prose/markup { is_emphasis }
import ../prose/next_word { next_word }
import ../prose/walk { Walk }
import ./parts { Part }

// A template is judged with an ordinary noun in its slots. Only a word that starts with a slot
// starts differently with the other, which has the same size so that positions agree.
const noun = "thing"
const other_noun = "chair"

// Returns their positions in the template. Labels and code are left out, as correction judges them.
pub fn find(parts: [Part]) -> List<Size> {
  proved require every part in parts { part.at < 1 << 48 }  // No text is longer.

  (text, other_text, starts) = samples(parts)
  var walk = Walk(text), unmarked = List<Size>()
  for index in 0..walk.found.candidates.size {
    at = walk.found.candidates[index].at
    part = starts.partition_point(start => start <= at) - 1
    if parts[part].kind is not :plain(_) { continue }

    site = walk.visit(text, index)
    if site.is_in_code { continue }
    next = site.next_word(text) else continue
    other = next_word(other_text[site.candidate.gap_at..]) else continue
    if not (starts_with(next.word, noun) and starts_with(other.word, other_noun)) { continue }
    if site.role(text, next) is :article(_) { unmarked.push(parts[part].at + at - starts[part]) }
  }

  unmarked
}

// The texts that the parts make with each of the nouns, and where each part starts in them.
fn samples(parts: [Part]) -> (Text, Text, List<Size>) {
  claim are_aligned(result.0.bytes, result.1.bytes)
  claim result.2.size == parts.size
  claim result.0.is_empty() or result.2.get(0) == 0

  var text = "", other_text = "", starts = List<Size>()
  for part in parts {
    starts.push(text.size)
    (one, other) = match part.kind {
      :plain(written) | :brace(written) => (written[..], written[..])
      :slot(_) => (noun, other_noun)
      :mark(mark) => (mark.written, mark.written)
    }

    text.add(one)
    other_text.add(other)
  }

  (text, other_text, starts)
}

// They differ only in ASCII bytes, so their characters start at the same positions.
spec fn are_aligned(one: [u8], other: [u8]) -> Bool {
  one.size == other.size
    and every at in 0..one.size { one[at] == other[at] or one[at] < 128 and other[at] < 128 }
}

// Whether a word starts so, past any currency sign and the emphasis that follows one.
fn starts_with(word: Str, start: Str) -> Bool {
  (sign, amount) = unicode.split_prefix_where(word, c => unicode.category(c) is :currency_symbol)
  rest = if sign.is_empty() { word } else { unicode.split_prefix_where(amount, is_emphasis).1 }
  rest.starts_with(start)
}
