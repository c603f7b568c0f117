// Chooses the articles of a message's marks, from the last to the first.

import ../choice { Choice, choose }
import ../prose/next_word { word_ends_past }
import ../tables/prefix_table { PrefixTable }
import ./closing { after_closing_markup }
import ./message { is_heard }

// A mark overlaps the next if that's in its word, or in the markup around its word. In a long run
// of such marks, as in copies of "{a}" or "{a} <!--", hearing each in full would take time that
// grows with the square of the run. So no mark is heard past more of them than this.
const max_overlaps = 100

// Any number of marks may share one distant word, and each has its own copy. So that's cut to this
// many bytes, once the choice has been made.
const max_shared_size = 100

// It gives a mark's place as the size of the text after it, which stays as the message grows.
pub type Hearing {
  latest: Size = 0,
  overlapping: List<Size> = [],

  // The latest mark whose word was beyond all those, and its choice.
  distant: (Size, Choice?)? = none,
}

pub fn Hearing.new() -> Hearing { Hearing {} }

pub spec fn Hearing.count(self) -> Int { @overlapping.size }

// `after` is all of the message that follows a mark. Returns none if it has no word.
pub fn Hearing.choose(edit self, after: Str, table: PrefixTable) -> Choice? {
  claim @count() <= (old self).count() + 1
  claim if result is some(choice) and (choice.is_certain or (old self).count() < max_overlaps) {
    is_heard(choice, after, table)
  }

  phrase = after_closing_markup(after)
  next_mark = replace(edit @latest, after.size)
  if not word_ends_past(phrase, phrase.size - next_mark) { return choose(phrase, table) }

  ahead = @overlapping.partition_point(place => place < phrase.size)
  horizon = @overlapping.get(ahead - max_overlaps)
  @overlapping.push(after.size)
  if horizon is some(place) and word_ends_past(phrase, phrase.size - place) {
    guess = try @guess(phrase, phrase.size - place, table)
    return Choice { ..guess, is_certain: false }
  }

  choose(phrase, table)
}

// Goes by a phrase's first `size` bytes, unless they end in markup before any word. Marks that are
// behind the same markup have the same word, so only one of them has to seek it.
fn Hearing.guess(edit self, phrase: Str, size: Int, table: PrefixTable) -> Choice? {
  if choose(phrase.first_bytes(size), table) is some(near) and not near.word.starts_with("<") {
    return near
  }

  choice = match @distant {
    some((place, shared)) if word_ends_past(phrase, phrase.size - place) => shared
    else => choose(phrase, table)
      .map(far => Choice { ..far, word: far.word.first_bytes(max_shared_size) })
  }

  @distant = (phrase.size, choice)
  choice
}
