// A table of prefixes and whole words, which is asked before the built-in rules.

import json { Json }
import ../speech/reading { Article, Reading }
import ../speech/speech

// One line of a table. It covers every word that starts with `start`, or only that whole word.
pub data Entry { start: Text, article: Article, is_whole_word: Bool = false }

pub Entry is Json

pub spec fn Entry.covers(self, word: Str) -> Bool {
  if @is_whole_word { word == @start } else { word.starts_with(@start) }
}

pub type PrefixTable { prefixes: Prefixes, whole_words: Map<Text, Article> }

// `sizes` has each size of prefix once, longest first, so a long word costs no more to look up.
type Prefixes { articles: Map<Text, Article>, sizes: List<Size> }
  claim every start, _ in @articles { @sizes.has(start.size) }
  claim every later in 0..@sizes.size {
    every at in 0..later { @sizes[at] >= @sizes[later] }
  }

pub spec fn PrefixTable.is_empty(self) -> Bool {
  @whole_words.is_empty() and @prefixes.sizes.is_empty()
}

pub spec fn PrefixTable.has(self, entry: Entry) -> Bool {
  articles = if entry.is_whole_word { @whole_words } else { @prefixes.articles }
  articles.get(entry.start) == entry.article
}

// It has this entry, or the same one with the other article.
spec fn PrefixTable.has_start(self, entry: Entry) -> Bool {
  if entry.is_whole_word {
    @whole_words.has(entry.start)
  } else {
    @prefixes.articles.has(entry.start)
  }
}

// Makes a table from entries, such as those of an earlier table. If two cover exactly the same
// words, the later one wins.
pub fn PrefixTable.new(entries: [Entry] = []) -> PrefixTable {
  claim terminates
  claim if entries.is_empty() { result.is_empty() }
  claim every entry: Entry {
    if result.has(entry) { entries.has(entry) }
  }

  claim every entry in entries { result.has_start(entry) }

  var articles = Map<Text, Article>(), whole_words = Map<Text, Article>(), sizes = Set<Size>()
  for at, entry in entries {
    invariant every start, article in articles {
      sizes.has(start.size) and entries.has(Entry { start, article })
    }

    invariant every start, article in whole_words {
      entries.has(Entry { start, article, is_whole_word: true })
    }

    invariant every done in entries[..at] {
      if done.is_whole_word { whole_words.has(done.start) } else { articles.has(done.start) }
    }

    if entry.is_whole_word {
      whole_words[entry.start] = entry.article
    } else {
      articles[entry.start] = entry.article
      sizes.add(entry.start.size)
    }
  }

  prefixes = Prefixes { articles, sizes: sizes.keys().sorted().reversed() }
  PrefixTable { prefixes, whole_words }
}

// Lists the entries in order of their text.
pub fn PrefixTable.entries(self) -> List<Entry> {
  claim terminates
  claim every entry: Entry { result.has(entry) == @has(entry) }

  prefixes = @prefixes.articles.map((start, article) => Entry { start, article })
  whole_words = @whole_words.map((start, article) => Entry { start, article, is_whole_word: true })
  (prefixes + whole_words).sorted_by(entry => entry.start[..])
}

// Reads a word by its own entry, or else by its longest prefix, or else by the built-in rules.
pub fn read_with(table: PrefixTable, word: Str) -> Reading {
  article = table.whole_words.get(word) else return table.prefixes.read(word)
  Reading { article, reason: :table_word }
}

// It's what the built-in rules say.
pub spec fn is_by_rule(word: Str, reading: Reading) -> Bool {
  speech.read_aloud(word) returns _ and reading == speech.read_aloud(word)
}

// It goes by the word's longest prefix, or by the built-in rules if it has none.
spec fn Prefixes.is_read_as(self, word: Str, reading: Reading) -> Bool {
  if reading.reason is :table_prefix(prefix)
      and @articles.has(prefix)
      and word.starts_with(prefix) {
    reading.is_certain
      and @articles.get(prefix) == reading.article
      and every start, _ in @articles {
        if word.starts_with(start) { start.size <= prefix.size }
      }
  } else {
    is_by_rule(word, reading) and every start, _ in @articles { not word.starts_with(start) }
  }
}

fn Prefixes.read(self, word: Str) -> Reading {
  claim @is_read_as(word, result)

  for size in @sizes {
    prove every start, _ in @articles {
      if word.starts_with(start) { start.size <= size and word.slice(0, start.size) == start }
    }

    prefix = word.slice(0, size) else continue
    if @articles.get(prefix) is some(article) {
      return Reading { article, reason: :table_prefix(prefix) }
    }
  }

  speech.read_aloud(word)
}

// It covers what's proposed, and adds only whole examples.
pub spec fn PrefixTable.is_fitted(self, proposed: [Entry], examples: Map<Text, Article>) -> Bool {
  (every entry in proposed { @has_start(entry) }) and every entry: Entry {
    if @has(entry) {
      proposed.has(entry) or entry.is_whole_word and examples.get(entry.start) == entry.article
    }
  }
}

// Makes a table from some entries, and adds a whole word for each example that they get wrong or
// leave in doubt. So whatever proposes the entries affects only the table's size and reach.
pub fn fit(proposed: [Entry], examples: Map<Text, Article>) -> PrefixTable {
  claim every word, article in examples {
    if read_with(result, word) returns reading { reading.is_surely(article) }
  }

  claim result.is_fitted(proposed, examples)

  var table = PrefixTable(proposed)
  for word, article in examples {
    invariant table.is_fitted(proposed, examples)
    invariant every done, given in examples {
      _rest.has(done) or if read_with(table, done) returns reading { reading.is_surely(given) }
    }

    if not read_with(table, word).is_surely(article) { table.whole_words[word] = article }
  }

  table
}

pub proof fn empty_reading(table: PrefixTable, word: Str) {
  require table.is_empty()
  claim if read_with(table, word) returns reading { is_by_rule(word, reading) }
}

// A fitted table goes by a proposed entry if one covers the word, unless that's an example.
pub proof fn fitted_reading(
  table: PrefixTable,
  proposed: [Entry],
  examples: Map<Text, Article>,
  word: Str,
) {
  require table.is_fitted(proposed, examples)
  claim if read_with(table, word) returns reading {
    if any entry in proposed { entry.covers(word) } {
      reading.is_certain
        and reading.reason is :table_prefix(_) | :table_word
        and (examples.get(word) == reading.article
          or any entry in proposed { entry.covers(word) and entry.article == reading.article })
    } else {
      examples.has(word) or is_by_rule(word, reading)
    }
  }

  prove every start, article in table.prefixes.articles {
    proposed.has(Entry { start, article })
  } by {
    prove table.has(Entry { start, article })
  }

  if table.whole_words.get(word) is some(article) {
    spec entry = Entry { start: word, article, is_whole_word: true }
    prove table.has(entry) and entry.covers(word)
  } else if table.prefixes.read(word) returns reading {
    if reading.reason is :table_prefix(start)
        and table.prefixes.articles.has(start)
        and word.starts_with(start) {
      spec entry = Entry { start, article: reading.article }
      prove proposed.has(entry) and entry.covers(word)
    } else {
      prove every entry in proposed { not entry.covers(word) }
    }
  }
}

pub proof fn entries_read_alike(table: PrefixTable, word: Str) {
  claim read_with(PrefixTable(table.entries()), word) == read_with(table, word)

  if PrefixTable(table.entries()) returns saved {
    prove every entry: Entry {
      if table.has(entry) { saved.has(entry) }
    } by {
      prove saved.has(Entry { ..entry, article: :a }) or saved.has(Entry { ..entry, article: :an })
    }

    same_entries_read_alike(saved, table, word)
  }
}

proof fn same_entries_read_alike(one: PrefixTable, other: PrefixTable, word: Str) {
  require every entry: Entry { one.has(entry) == other.has(entry) }
  claim read_with(one, word) == read_with(other, word)

  prove every start, article in one.whole_words {
    other.has(Entry { start, article, is_whole_word: true })
  }

  prove every start, article in other.whole_words {
    one.has(Entry { start, article, is_whole_word: true })
  }

  prove every start, article in one.prefixes.articles { other.has(Entry { start, article }) }
  prove every start, article in other.prefixes.articles { one.has(Entry { start, article }) }
}
