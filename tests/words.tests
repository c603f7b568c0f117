import article
import ./helpers { certain_among, changed_among, explain, not_given, uncertain_among }

test "regular words go by their first letter" {
  expect not_given(:an, "apple egg igloo orange umbrella Owl eye aunt oyster") == []
  expect not_given(:a, "pear Yacht year wheel rhythm knight psalm mnemonic llama") == []
}

test "a silent h takes an" {
  expect not_given(:an, "hour hourly Hourglass honest honor honourable heir heirloom hors") == []
  expect not_given(:a, "house hound honey horse hotel heifer history hone houri") == []
}

test "a vowel that's spoken as you takes a" {
  expect not_given(:a, """
    unicorn union unit unique universe uniform unilateral unison unanimous unary unidirectional
    unimodal use user usual utility utopia uranium urine ubiquitous ukulele Ukrainian uvula Utah
    European euro eulogy euphemism eucalyptus ewe ewer
    """)
    == []

  expect not_given(:an, """
    uncle under unusual unable unopened unimportant uninvited unidentified unironic unissued
    unanimated unanswered unignorable upper upended urn urgent usher utter ugly ulcer Uzbek Uber
    umami Euler Ewok
    """)
    == []
}

test "an o that's spoken as w takes a" {
  expect not_given(:a, "one one-time once oneness onesie Ouija Oaxacan") == []
  expect not_given(:an, "onerous oneiric only onion oncologist ounce oak") == []
}

test "x and y depend on the next letter" {
  expect not_given(:an, "Xbox Xmas xterm xor yttrium Yves") == []
  expect not_given(:a, "xylophone Xerox xenon Xhosa yard Yule") == []
}

test "accents and ligatures are read through" {
  expect not_given(:an, "élan e\u{301}clair Ångström Übermensch Ümit æon œuvre Øresund") == []
  expect not_given(:a, "café Škoda Łódź ﬁle Þorn") == []
}

test "a disputed or unreadable word is marked as uncertain" {
  expect not_given(:a, "herb historic homage") == []
  expect certain_among("herb herbal historic historical homage 日本 яблоко") == []
  expect uncertain_among("hour history unicorn apple") == []
}

test "a choice gives its reasoning" {
  expect explain("hour ago") == `"an" before "hour": its h is silent`
  expect explain("unicorn") == `"a" before "unicorn": it starts with the sound of "you"`
  expect explain("herb") == `"a" before "herb": it starts with a consonant sound (uncertain)`
  expect explain("one") == `"a" before "one": it starts with a w sound`
  expect explain("日本") == `"a" before "日本": how it's spoken isn't known (uncertain)`
}

expect article.with_article("honest answer") == "an honest answer"
expect article.with_article(each("", " \n")) is none

test "a right article isn't overruled by a guess" {
  expect changed_among("""
    Write a yml file.
    Read an xattr value.
    Cut an ⅛ inch strip, or an 1/8 inch one.
    He faced an 0-2 count.
    Add a "!" or a "*" or an "->" here.
    See a UNEP report.
    """)
    == []
}

test "an x before a vowel, or a y before a consonant, is certain only in a known word" {
  var terms = ""
  for second in "abcdefghijklmnopqrstuvwxyz".chars {
    first = if second is 'a' | 'e' | 'i' | 'o' | 'u' | 'y' { "x" } else { "y" }
    for third in "abcdefghijklmnopqrstuvwxyz".chars { terms.add("{first}{second}{third}on ") }
  }

  expect certain_among(terms).map(term => term.first_bytes(3)).join(" ")
    == "xan xav xen xer ygg ypr ytt xyl"
  expect uncertain_among("xylophone Xerox xenon yttrium Yves Yvonne Xbox xterm yard") == []
}
