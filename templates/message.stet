// What filling returns, and the terms in which its claims describe that.

import ../choice { Choice, choose }
import ../prose/candidates { Spelling }
import ../report { Change, is_choice_after, is_swap }
import ../speech/reading { Article }
import ../tables/prefix_table { PrefixTable }
import ./closing { after_closing_markup }
import ./parts { Part }

// `articles` has one for each mark, in order.
pub data Message { text: Text, articles: List<Placed> }

// `at` counts bytes in the message.
pub data Placed { at: Size, choice: Choice }

spec fn size_of(article: Article) -> Int {
  if article is :an { 2 } else { 1 }
}

pub spec fn Placed.end(self) -> Int { @at + size_of(@choice.article) }

// The message is these parts, with a value for each slot and one of its articles for each mark.
pub spec fn is_made_of(message: Message, parts: [Part], values: Map<Text, Text>) -> Bool {
  from_end = message.articles.reversed()
    .map(placed => (message.text.size - placed.at, placed.choice.article))
  is_filled(message.text.bytes, parts, values, from_end)
}

// `from_end` has the articles from last to first, each with how far it starts from the text's end.
pub spec fn is_filled(
  text: [u8],
  parts: [Part],
  values: Map<Text, Text>,
  from_end: [(Int, Article)],
) -> Bool {
  first = parts.first() else return text.is_empty() and from_end.is_empty()
  match first.kind {
    :plain(own) | :brace(own) =>
      text.starts_with(own) and is_filled(text[own.size..], parts[1..], values, from_end)
    :slot(name) => values.get(name) is some(value)
      and text.starts_with(value)
      and is_filled(text[value.size..], parts[1..], values, from_end)
    :mark(mark) => from_end.last() is some((distance, article))
      and distance == text.size
      and text.starts_with(letters_of(mark, article))
      and is_filled(text[size_of(article)..], parts[1..], values, from_end[..from_end.size - 1])
  }
}

// The a keeps the case of the mark's, and the n is a capital only for {AN}.
spec fn letters_of(mark: Spelling, article: Article) -> [u8] {
  mark.written.bytes[..1]
    + if article is :a { [] } else if mark.written == "AN" { ['N'] } else { ['n'] }
}

pub spec fn suits_what_follows(message: Message, table: PrefixTable) -> Bool {
  every placed in message.articles {
    is_placed(message.text, placed.at, placed.choice, message.articles.size, table)
  }
}

// This choice's article is here. Only among more than a hundred marks may it go by less than all
// that follows, and then it's uncertain.
pub spec fn is_placed(text: Str, at: Int, choice: Choice, marks: Int, table: PrefixTable) -> Bool {
  end = at + size_of(choice.article)
  text.get(at) is some('a' | 'A')
    and text.is_boundary(end)
    and (if choice.article is :an { text[at + 1] is 'n' | 'N' })
    and if choice.is_certain or marks <= 100 { is_heard(choice, text[end..], table) }
}

// It's what `choose` says of all this text, which follows a mark, past any markup that closes.
pub spec fn is_heard(choice: Choice, after: Str, table: PrefixTable) -> Bool {
  opaque

  after_closing_markup(after) returns _
    and choose(after_closing_markup(after), table) returns _
    and choose(after_closing_markup(after), table) == choice
}

pub spec fn is_spaced_and_heard(message: Message, placed: Placed) -> Bool {
  message.text.get(placed.end()) is some(next)
    and next.is_space()
    and (placed.choice.is_certain or message.articles.size <= 100)
}

// Correction hears the same text as the mark did, so it can't make the other choice.
pub proof fn change_is_elsewhere(
  message: Message,
  placed: Placed,
  change: Change,
  table: PrefixTable,
) {
  require is_placed(message.text, placed.at, placed.choice, message.articles.size, table)
  require is_swap(message.text.bytes, change)
  require is_choice_after(message.text, change.at + change.from.size, table, change.choice)
  claim if is_spaced_and_heard(message, placed) { change.at != placed.at }
}
