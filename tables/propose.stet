// Proposes the entries for a table.

import unicode
import ../speech/reading { Article }
import ../speech/speech
import ./capitals
import ./coverage { are_for, has_stem, has_word, is_for, is_listed, stem }
import ./prefix_table { Entry }

// A prefix in a tree of the examples' letters.
type Node {
  parent: Size?,
  prefix: Str,
  // How many entries are saved at and below here if this prefix takes "an" and not "a".
  saving: Int = 0,
}

// Each node comes after its parent, and its saving is no further than this from 0.
spec fn is_tree(nodes: [Node], most_saved: Int) -> Bool {
  every at, node in nodes {
    -most_saved <= node.saving <= most_saved and if node.parent is some(parent) { parent < at }
  }
}

// Returns the prefixes of a table with the fewest entries.
pub fn fewest(examples: Map<Text, Article>) -> List<Entry> {
  var nodes = letter_tree(examples)

  // One entry can switch a whole branch, so a branch never saves its parent more than one.
  for at in reverse 0..nodes.size {
    invariant is_tree(nodes, examples.size + nodes.size - at)

    if nodes[at].parent is some(parent) { nodes[parent].saving += nodes[at].saving.sign() }
  }

  var entries = List<Entry>(), articles = List<Article>()
  for node in nodes {
    inherited = node.parent.map(parent => articles[parent])
    article: Article = match node.saving.sign() {
      1 => :an
      -1 => :a
      else => inherited else speech.read_aloud("{node.prefix}a").article  // A tie: as in a word.
    }

    if inherited != article { entries.push(Entry { start: node.prefix, article }) }
    articles.push(article)
  }

  entries
}

// Returns the entries of a house style. Capitals get entries of their own, so a table is read the
// same way whatever made it.
pub fn house_style(examples: Map<Text, Article>) -> List<Entry> {
  claim are_for(result, examples)

  forms = capitals.articles_of_forms(examples)
  var words = examples
  for form, article in forms {
    invariant every word, _ in examples { words.has(word) }
    invariant every start, given in words { is_listed(start, given, examples) }

    words[form] = article
  }

  // No stem covers a short form, whose reasoning should name the table even if the rules agree.
  short_forms = forms
    .filter((form, _) => not is_own_stem(form))
    .map((start, article) => Entry { start, article, is_whole_word: true })

  entries = stems(words) + short_forms
  prove every entry in entries { is_for(entry, examples) }
  prove every start, _ in words { has_stem(entries, start) }
  prove every form, _ in forms { has_stem(entries, form) } by { prove words.has(form) }
  prove every form, article in forms { has_word(entries, form) } by {
    if not is_own_stem(form) {
      spec entry = Entry { start: form, article, is_whole_word: true }
      prove entries.has(entry) and entry.covers(form)
    }
  }

  entries
}

// Returns prefixes that reach only the examples' own words and longer ones that start with them.
fn stems(examples: Map<Text, Article>) -> List<Entry> {
  claim every entry in result {
    not entry.is_whole_word
      and any word, article in examples { entry.start == stem(word) and entry.article == article }
  }

  claim every word, _ in examples { has_stem(result, word) }

  // In sorted order, the stems that a word starts with are on top of the stack.
  var entries = List<Entry>(), enclosing = List<Entry>()
  sorted = examples.map((word, article) => (stem_of(word), article)).sorted_by(pair => pair.0[..])
  prove every word, article in examples { sorted.has((stem(word), article)) }
  for at, (start, article) in sorted {
    invariant every outer in enclosing { entries.has(outer) }
    invariant every done in sorted[..at] {
      any entry in entries { done.0.starts_with(entry.start) }
    }

    while enclosing.last() is some(outer) and not start.starts_with(outer.start) {
      _ = enclosing.pop()
    }

    if enclosing.last()?.article == article { continue }
    entries.push(Entry { start, article })
    enclosing.push(Entry { start, article })
  }

  entries
}

// A numeral or a very short word starts too many unrelated words, so it covers only its compounds.
fn stem_of(word: Str) -> Text {
  claim result == stem(word)

  if is_own_stem(word) { word } else { "{word}-" }
}

fn is_own_stem(word: Str) -> Bool {
  claim stem(word) == if result { word } else { "{word}-" }

  starts_with_letter(word) and word.char_count() > 2
}

fn letter_tree(examples: Map<Text, Article>) -> List<Node> {
  claim is_tree(result, examples.size)

  var nodes = List<Node>(), children = Map<(Size?, Char), Size>()
  spec var counted = 0
  for word, article in examples {
    // Each example moves one node's saving by one, so no saving can overflow.
    invariant counted == examples.size - _rest.size()
    invariant is_tree(nodes, counted) and every _, child in children { child < nodes.size }

    spec counted += 1
    if not starts_with_letter(word) { continue }
    var parent: Size? = none
    for (at, c) in unicode.char_indices(word) {
      invariant is_tree(nodes, counted - 1) and every _, child in children { child < nodes.size }
      invariant if parent is some(last) { last < nodes.size }

      node = children.get_or_insert((parent, c), nodes.size)
      if node == nodes.size {
        nodes.push(Node { parent, prefix: word[..at + c.utf8_size()] })
      }

      parent = node
    }

    if parent is some(last) {
      nodes[last].saving += if article is :an { 1 } else { -1 }
    }
  }

  nodes
}

// Only such words get prefixes, since no prefix can tell "18" from "180" for every length.
fn starts_with_letter(word: Str) -> Bool {
  word.bytes.decode_char(0) is some((first, _)) and unicode.is_letter(first)
}
