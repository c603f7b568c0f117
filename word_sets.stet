// Lets a module write a list of words as plain text.

// Makes a set from a list of words that are separated by whitespace.
pub fn word_set(words: Str) -> Set<Text> {
  var set = Set<Text>()
  for word in words.words() { set.add(word) }
  set
}
