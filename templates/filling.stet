// Fills a template's parts. It goes from last to first, since a mark depends on all that follows.

import ../choice { Choice }
import ../prose/candidates { Spelling }
import ../speech/reading { Article }
import ../tables/prefix_table { PrefixTable }
import ./hearing { Hearing }
import ./message { Message, Placed, is_filled, is_made_of, is_placed, suits_what_follows }
import ./parts { Part }
import ./tail { Tail }

pub type FillError =
  | no_value(Text)  // The name of the first slot that has none.
  | no_word(Size)   // The byte position, in the template, of the first mark with no word after it.

pub FillError is Shown {
  fn text(self) -> Text {
    match self {
      :no_value(name) => "the slot \"{name}\" has no value"
      :no_word(at) => "the mark at byte {at} of the template has no word after it"
    }
  }
}

pub spec fn first_missing(parts: [Part], values: Map<Text, Text>) -> Text? {
  part = try parts.first_where(one => one.kind is :slot(name) and not values.has(name))
  if part.kind is :slot(name) { name } else { none }
}

pub spec fn has_mark_at(parts: [Part], at: Int) -> Bool {
  parts.any(part => part.at == at and part.kind is :mark(_))
}

pub fn fill(parts: [Part], values: Map<Text, Text>, table: PrefixTable) -> Message fails FillError {
  claim if succeeds { is_made_of(result, parts, values) }
  claim if succeeds { suits_what_follows(result, table) }
  claim if fails :no_value(name) { first_missing(parts, values) == name }
  claim if succeeds or fails :no_word(_) { first_missing(parts, values) is none }
  claim if fails :no_word(at) { has_mark_at(parts, at) }

  for part in parts {
    if part.kind is :slot(name) and not values.has(name) { fail :no_value(name) }
  }

  // Until the message is finished, an article's place is counted from its end.
  var tail = Tail(), from_end = List<(Size, Choice)>(), wordless: Size? = none
  var hearing = Hearing()
  for index, part in reverse parts {
    invariant every placed in from_end { placed.0 <= tail.text().size }
    invariant if wordless is some(at) {
      has_mark_at(parts, at)
    } else {
      is_filled(
        tail.text().bytes,
        parts[index..],
        values,
        from_end.map(one => (Int(one.0), one.1.article)),
      )
    }

    invariant if wordless is none { hearing.count() <= from_end.size }
    invariant if wordless is none {
      every one in from_end {
        is_placed(tail.text(), tail.text().size - one.0, one.1, from_end.size, table)
      }
    }

    match part.kind {
      :plain(text) | :brace(text) => tail.prepend(text)
      :slot(name) => tail.prepend(values.get(name) else never)
      :mark(mark) => if hearing.choose(tail.text(), table) is some(choice) {
        tail.prepend(spell(mark, choice.article).written)
        from_end.push((tail.text().size, choice))
      } else {
        wordless = part.at
        tail.prepend(mark.written)  // It's still a word for the marks before it.
      }
    }
  }

  if wordless is some(at) { fail :no_word(at) }
  text = tail.text()
  articles = from_end.reversed().map(((size, choice)) => Placed { at: text.size - size, choice })
  Message { text, articles }
}

table spell(mark: Spelling, article: Article) -> Spelling {
  :a or :an                 | :a  => :a
  :a or :an                 | :an => :an
  _                         | :a  => :capital_a
  :capital_a or :capital_an | :an => :capital_an
  :shouted_an               | :an => :shouted_an
}
