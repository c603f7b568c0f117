// Pairs a text's dollar signs and backslashed brackets into formulas.

import unicode
import ./indented
import ./lines
import ./markup { is_escaped }
import ./paragraphs { Run }

// The positions of each formula's first and last delimiter, in the order of the text.
type Ends = List<(Size, Size)>

// Each kind of delimiter is paired by itself, so a stray one can't open up another kind of formula.
pub type Formulas { dollars: Ends, round: Ends, square: Ends }

pub spec fn Formulas.is_empty(self) -> Bool {
  @dollars.is_empty() and @round.is_empty() and @square.is_empty()
}

pub fn Formulas.has(self, at: Size) -> Bool {
  claim if result { not @is_empty() }

  is_between(@dollars, at) or is_between(@round, at) or is_between(@square, at)
}

fn is_between(ends: Ends, at: Size) -> Bool {
  ends.get(ends.partition_point(((_, last)) => last < at)) is some((first, _)) and first < at
}

// Whether a "$" is here, or a backslash and a bracket.
pub fn is_delimiter(text: [u8], at: Int) -> Bool {
  0 <= at < text.size
    and (text[at] == '$' or text[at] == '\\' and text.get(at + 1) is some('(' | ')' | '[' | ']'))
}

// `delimiters` has where each one is that's outside spans, fences, elements and tags, in order.
pub fn find(text: Str, delimiters: [Size], fence_ends: Set<Size>) -> Formulas {
  proved require every at in delimiters { is_delimiter(text.bytes, at) }
  proved require delimiters.is_sorted()
  claim if delimiters.is_empty() { result.is_empty() }

  var dollars = List<Size>(), brackets = List<Size>(), blocks = indented.Blocks()
  for index, at in delimiters {
    invariant if index < delimiters.size { blocks.is_ready(text.bytes, delimiters[index]) }

    if is_escaped(text, at) or blocks.has(text, fence_ends, at) { continue }
    if text[at] == '$' { dollars.push(at) } else { brackets.push(at) }
  }

  Formulas {
    dollars: pair_dollars(text, dollars),
    round: pair_brackets(text, brackets, '(', ')'),
    square: pair_brackets(text, brackets, '[', ']'),
  }
}

// Knows where the latest paragraph ends, so that its delimiters don't each read the rest of it.
type Reach { paragraph_end: Size = 0, display_end: Size = 0 }

// Where a formula that opens here has to close by. Positions have to be asked about in order.
fn Reach.limit(edit self, text: Str, at: Size) -> Size {
  require text.is_boundary(at)

  if text.bytes[at..] is ['$', '$', ..] | ['\\', '[', ..] and lines.starts_line(text, at) {
    if at >= @display_end { @display_end = Run.display.end(text, at) }
    return @display_end
  }

  if at >= @paragraph_end { @paragraph_end = Run.paragraph.end(text, at) }
  @paragraph_end
}

// Each closing bracket ends the formula of the first open one that reaches it.
fn pair_brackets(text: Str, brackets: [Size], open: u8, close: u8) -> Ends {
  proved require every at in brackets { text.get(at) == '\\' }
  claim if brackets.is_empty() { result.is_empty() }

  var ends = List<(Size, Size)>(), opened = List<(Size, Size)>(), reach = Reach {}
  for at in brackets {
    if text.get(at + 1) == open { opened.push((at, reach.limit(text, at))) }
    if text.get(at + 1) == close {
      if opened.first_where(((_, limit)) => at < limit) is some((first, _)) {
        ends.push((first, at))
      }

      opened.clear()
    }
  }

  ends
}

// Pairs dollar signs from left to right.
fn pair_dollars(text: Str, dollars: [Size]) -> Ends {
  proved require every at in dollars { text.get(at) == '$' }
  claim if dollars.is_empty() { result.is_empty() }

  var ends = List<(Size, Size)>(), index = 0, reach = Reach {}
  while index < dollars.size {
    rest = dollars[index..]
    if closing_sign(text, rest) is some(last) and rest[last] < reach.limit(text, rest[0]) {
      ends.push((rest[0], rest[last]))
      index += last
    }

    index += 1
  }

  ends
}

// Which of these dollar signs would end a formula that the first opens, if it's near enough.
fn closing_sign(text: Str, dollars: [Size]) -> Size? {
  proved require every at in dollars { text.get(at) == '$' }
  claim if result is some(last) { last < dollars.size }

  [first, second, ..] = dollars else return none
  if second == first + 1 {
    for last in 3..dollars.size {
      if dollars[last] == dollars[last - 1] + 1 { return last }
    }

    return none
  }

  is_spaced = text.bytes.decode_char(first + 1) is some((c, _)) and c.is_space()
    or not unicode.split_suffix_where(text[..second], c => c.is_space()).1.is_empty()
  is_price = text.get(second + 1) is some(next) and next.is_digit()
  if is_spaced or is_price { none } else { 1 }
}
