// A table of prefixes and whole words, which is asked before the built-in rules.

import json { Json }
import ../speech/reading { Article, Reading }
import ../speech/speech

// One line of a table. It covers every word that starts with `start`, or only that whole word.
pub data Entry { start: Text, article: Article, is_whole_word: Bool = false }

pub Entry is Json

pub type PrefixTable { prefixes: Prefixes, whole_words: Map<Text, Article> }

// `sizes` has each size of prefix once, longest first, so a long word costs no more to look up.
type Prefixes { articles: Map<Text, Article>, sizes: List<Size> }

pub spec fn PrefixTable.is_empty(self) -> Bool {
  @whole_words.is_empty() and @prefixes.sizes.is_empty()
}

// Makes a table from entries, such as those of an earlier table. If two cover exactly the same
// words, the later one wins.
pub fn PrefixTable.new(entries: [Entry] = []) -> PrefixTable {
  claim terminates
  claim if entries.is_empty() { result.is_empty() }

  var articles = Map<Text, Article>(), whole_words = Map<Text, Article>(), sizes = Set<Size>()
  for entry in entries {
    if entry.is_whole_word {
      whole_words[entry.start] = entry.article
    } else {
      articles[entry.start] = entry.article
      sizes.add(entry.start.size)
    }
  }

  prefixes = Prefixes { articles, sizes: sizes.keys().sorted().reversed() }
  PrefixTable { prefixes, whole_words }
}

// Lists the entries in order of their text.
pub fn PrefixTable.entries(self) -> List<Entry> {
  claim terminates

  prefixes = @prefixes.articles.map((start, article) => Entry { start, article })
  whole_words = @whole_words.map((start, article) => Entry { start, article, is_whole_word: true })
  (prefixes + whole_words).sorted_by(entry => entry.start[..])
}

// Reads a word by its own entry, or else by its longest prefix, or else by the built-in rules.
pub fn read_with(table: PrefixTable, word: Str) -> Reading {
  article = table.whole_words.get(word) else return table.prefixes.read(word)
  Reading { article, reason: :table_word }
}

fn Prefixes.read(self, word: Str) -> Reading {
  for size in @sizes {
    prefix = word.slice(0, size) else continue
    if @articles.get(prefix) is some(article) {
      return Reading { article, reason: :table_prefix(prefix) }
    }
  }

  speech.read_aloud(word)
}

// Makes a table from some entries, and adds a whole word for each example that they get wrong or
// leave in doubt. So whatever proposes the entries affects only the table's size and reach.
pub fn fit(proposed: [Entry], examples: Map<Text, Article>) -> PrefixTable {
  claim every word, article in examples {
    if read_with(result, word) returns reading { reading.is_surely(article) }
  }

  var table = PrefixTable(proposed)
  for word, article in examples {
    invariant every done, given in examples {
      _rest.has(done) or if read_with(table, done) returns reading { reading.is_surely(given) }
    }

    if not read_with(table, word).is_surely(article) { table.whole_words[word] = article }
  }

  table
}
