// Pairs a text's dollar signs into formulas.

import unicode
import ./indented
import ./lines
import ./markup { is_escaped }

// The positions of each formula's first and last dollar sign, in the order of the text.
pub type Formulas { ends: List<(Size, Size)> }

pub spec fn Formulas.is_empty(self) -> Bool { @ends.is_empty() }

pub fn Formulas.has(self, at: Size) -> Bool {
  claim if result { not @is_empty() }

  @ends.get(@ends.partition_point(((_, last)) => last < at)) is some((first, _)) and first < at
}

// `dollars` has the position of each "$" that's outside spans, fences, elements and tags, in order.
pub fn find(text: Str, dollars: [Size], fence_ends: Set<Size>) -> Formulas {
  proved require every at in dollars { text.get(at) == '$' }
  proved require dollars.is_sorted()
  claim if dollars.is_empty() { result.is_empty() }

  var ends = List<(Size, Size)>(), blocks = indented.Blocks()
  var paragraph = List<Size>(), paragraph_end: Size = 0
  for index, at in dollars {
    invariant if index < dollars.size { blocks.is_ready(text.bytes, dollars[index]) }

    if is_escaped(text, at) or blocks.has(text, fence_ends, at) { continue }
    if at >= paragraph_end {
      ends.append(pair(text, paragraph))
      paragraph.clear()
      paragraph_end = lines.paragraph_end(text, at)
    }

    paragraph.push(at)
  }

  ends.append(pair(text, paragraph))
  Formulas { ends }
}

// Pairs the dollar signs of one paragraph, from left to right.
fn pair(text: Str, dollars: [Size]) -> List<(Size, Size)> {
  proved require every at in dollars { text.get(at) == '$' }

  var ends = List<(Size, Size)>(), index = 0
  while index < dollars.size {
    rest = dollars[index..]
    last = closing_sign(text, rest)
    if last is some(found) { ends.push((rest[0], rest[found])) }
    index += (last else 0) + 1
  }

  ends
}

// If the first of these dollar signs opens a formula, returns which of them ends it.
fn closing_sign(text: Str, dollars: [Size]) -> Size? {
  proved require every at in dollars { text.get(at) == '$' }
  claim if result is some(last) { last < dollars.size }

  [first, second, ..] = dollars else return none
  if second == first + 1 {
    for last in 3..dollars.size {
      if dollars[last] == dollars[last - 1] + 1 { return last }
    }

    return none
  }

  is_spaced = text.bytes.decode_char(first + 1) is some((c, _)) and c.is_space()
    or not unicode.split_suffix_where(text[..second], c => c.is_space()).1.is_empty()
  is_price = text.get(second + 1) is some(next) and next.is_digit()
  if is_spaced or is_price { none } else { 1 }
}
