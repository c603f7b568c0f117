import article { correct }
import ./helpers { corrected }

test "an ordinary sentence that starts with acronyms gets An" {
  page = each("@ HTTP GET request is sent.", "@ 8 GB disk is enough.", "Note: @ XML API is here.")
  expect corrected(page.replace("@", "A")) == page.replace("@", "An")
}

test "a house style doesn't make it shout" {
  style = article.house_style(article.parse_examples("an html"))
  rest = each("HTML 5 page is here.", "HTML 5")
  expect correct("A {rest}", style).text == "An {rest}"
}

test "a sentence in capitals gets AN" {
  page = each("@ EGG IS HERE. Eat it.", "@ <b>EGG</b> IS HERE.", "THIS IS @ EGG, he said.")
  expect corrected(page.replace("@", "A")) == page.replace("@", "AN")
}
