// Finds the plain articles that come before a slot, and so may have been meant as marks.

import unicode
import ../prose/candidates
import ../prose/formulas
import ../prose/indented
import ../prose/labels { is_label }
import ../prose/lines
import ../prose/markup { is_emphasis }
import ../prose/next_word { markup_runs_past, next_word }
import ./parts { Part }

// A template is judged with an ordinary noun in its slots. Only a word that starts with a slot
// starts differently with the other, which has the same size so that positions agree.
const noun = "thing"
const other_noun = "chair"

// Returns their positions in the template. Labels and code are left out, as correction judges them.
pub fn find(parts: [Part]) -> List<Size> {
  (text, starts) = sample(parts, noun)
  (other_text, _) = sample(parts, other_noun)
  findings = candidates.find(text)
  found = findings.candidates
  math = formulas.find(text, findings.dollars, findings.fence_ends)
  var unmarked = List<Size>(), blocks = indented.Blocks()
  for index, candidate in found {
    part = starts.partition_point(start => start <= candidate.at) - 1
    if parts[part].kind is not :plain(_) { continue }
    if blocks.has(text, findings.fence_ends, candidate.at) or math.has(candidate.at) { continue }

    // As in correction, seeking no further than this keeps the work linear.
    horizon = found.get(index + 2)?.gap_at else text.size
    phrase = text[candidate.gap_at..]
    if markup_runs_past(phrase, horizon - candidate.gap_at) { continue }
    next = next_word(phrase, 0) else continue
    other = next_word(other_text[candidate.gap_at..], 0) else continue
    if not (starts_with(next.word, noun) and starts_with(other.word, other_noun)) { continue }

    word_end = candidate.gap_at + next.end
    following = next_word(text[..horizon], word_end)?.word else ""
    if lines.ends_block(text, candidate.gap_at, word_end) { continue }
    if is_label(text, candidate, next, following) { continue }
    unmarked.push(parts[part].at + candidate.at - starts[part])
  }

  unmarked
}

// The text that the parts make with this in each slot, and where each part starts in it.
fn sample(parts: [Part], value: Str) -> (Text, List<Size>) {
  var text = "", starts = List<Size>()
  for part in parts {
    starts.push(text.size)
    match part.kind {
      :plain(written) | :brace(written) => text.add(written)
      :slot(_) => text.add(value)
      :mark(mark) => text.add(mark.written)
    }
  }

  (text, starts)
}

// Whether a word starts so, past any currency sign and the emphasis that follows one.
fn starts_with(word: Str, start: Str) -> Bool {
  (sign, amount) = unicode.split_prefix_where(word, c => unicode.category(c) is :currency_symbol)
  rest = if sign.is_empty() { word } else { unicode.split_prefix_where(amount, is_emphasis).1 }
  rest.starts_with(start)
}
