// A short tour of the package.

import article

fn main() {
  Console.print("Choosing")
  for phrase in ["hour", "unicorn", "11-day trip", "FAQ", "180", "<em>honest</em> try", "herb"] {
    choice = article.choose(phrase) else panic("each of these has a word")
    Console.print("  {choice}")
  }

  Console.print("Correcting")
  correction = article.correct("A **hourly** dose of vitamin A is an European idea.")
  Console.print("  {correction.text}")
  for change in correction.changes { Console.print("  changed byte {change.at}: {change.choice}") }
  for kept in correction.kept { Console.print("  kept byte {kept.at}: {kept.doubt.name}") }

  Console.print("Using a house style")
  style = article.house_style(article.parse_examples("an herb\na SQL"))
  Console.print("  {article.correct("a herbal tea and an SQL query", style).text}")
  Console.print("  {article.correct("A Herb Garden", style).text}")

  Console.print("Filling a template")
  template = article.parse_template(`You found {a} {item}.`)
  for item in ["umbrella", "unicorn"] {
    Console.print("  {article.fill(template, Map.of_pairs([("item", "{item}")])).text}")
  }

  Console.print("Condensing")
  examples = article.parse_examples("""
    a hat
    a horse
    a house
    an hour
    an hourglass
    an uncle
    an umbrella
    an urn
    a unicorn
    a unit
    """)

  for entry in article.condense(examples).entries() {
    Console.print(
      "  {entry.article.name} {entry.start}{if entry.is_whole_word { "" } else { "…" }}"
    )
  }
}
