# Notes

## Rules that must always hold
1. Every example that I build a prefix table from gets its own article back.
2. A numeral gets the article of its spoken form: "an 18,000", but "a 180".
3. Correction changes only articles. Every other byte of my text stays, and every change is reported.
4. Correction leaves labels such as "vitamin A" alone. Wrapping a sentence onto another line never gets one of its labels changed.
5. Correction changes nothing in my code, tags or formulas. That includes an indented block, and a fenced block whatever it holds, and the prose after a fenced block is still corrected. The limit is that "i<n" is a tag where a ">" follows in its paragraph with no backtick between, so a formula that opens or closes inside that tag can be changed.
6. A comparison such as "i<n" never gets a code span changed, and never hides a later paragraph. That has the same limit: "i<pre and j>0" is a tag, and opens a code element that hides later paragraphs.
7. If unclosed code hides the rest of my text, I'm told where it starts, and no change or kept article lies after that.
8. No part of a broken word is ever changed, and its break never gets a right article before it changed.
9. Where a choice is uncertain, the article that I wrote stays.
10. Correcting a corrected text changes nothing.
11. Quotes and markup around a word don't change its article.
12. No text crashes my program or stalls it.
13. A filled message is my template with each slot replaced by exactly its value, each mark by an article, and each doubled brace by one. Nothing else differs, whatever the values hold.
14. Each mark's article suits what follows it, so correcting the message by the same table changes none of them. The one limit is where over a hundred marks run into each other, and there an uncertain guess will do.
15. A word that my house style doesn't cover, as written or in capitals, gets the answer that it gets with no table.
16. A table made from my house style's saved entries answers just as the house style does.

## Other rules that a user would notice
Choosing
- Four digits from 1100 to 1999 are read as a year ("an 1850s house"), but "1,850" is read in full. A leading 0 is "zero". A score such as "0-2" is uncertain, and so is a fraction such as "1/8", which may be "an eighth".
- A currency is spoken after its amount ("an $8 fee"), and other signs before it ("a -8", "a #8").
- A lone symbol goes by its name. One that's joined to a word (`@user`, `.exe`, `{name}`, `*pointer`) is uncertain. So is a run of them, and one with a name for each article, such as "*" (star, asterisk) or "!".
- A word that starts with x and a vowel, or y and a consonant, is uncertain ("xattr", "yml") unless it's built in ("xenon", "yttrium").
- Capitals are read as a word if there are four or more and they look like one, but spelling can't settle those whose second letter is A, E, I, O, U or Y. They're uncertain if they need one article when spelled out and the other as a word, apart from a few that are built in, such as NASA, NATO, FIFA and NAACP. Three that could be a word are spelled out, and are uncertain unless they're on a built-in list.
- A word in a script other than Latin, or an emoji, gets an uncertain "a". A lone Greek letter goes by its name.
- A tag that's alone in its backticks, apart from spaces, goes by its name, and the choice is uncertain. That includes a closing tag, and one with attributes. With anything else in the backticks, as in `` `<div></div>` ``, tags are looked past.
- A word is broken where a letter, a hyphen or soft hyphen, and one line break come before another letter, past any indentation or ">". It takes the article of its first part. The choice is uncertain unless all of its parts, joined, certainly take the same one, both with their hyphens and without. A table has its say in that too.

Correcting
- An article is followed by whitespace, so "(a)", "A-list" and "a/an" are never changed. Nor is one that's joined to what comes before it, as in "x-a egg", though a dash or an ellipsis sets it apart. Nor is one whose next word is in another paragraph or block, such as the label of the heading "## A".
- An article is also passed over, and not reported, if its next word is behind what looks like a tag or a comment that holds two more articles, as in "an `<!--` … `-->`". For this, and in `choose`, the text from one "<!--" to another is looked past even if nothing closes them.
- Emphasis may close anywhere in its paragraph. A sign in a later one doesn't close it.
- Code is what's in backticks, a fence, or a `code`, `kbd`, `math`, `pre`, `samp`, `script`, `style`, `tt` or `var` element. An element ends at its matching closing tag, or at the first with its name if none matches. A bare tag before the word "tag" or "element" is only a mention, unless its closing tag is the next one. Tags, with their attributes, and comments are left alone too. A comment runs from its first "<!--" to the next "-->". In prose, a backslash escapes the "<", the backtick or the backslash after it, which then starts nothing.
- A "<" in mid-line starts no tag if a backtick or a blank line comes before its ">", outside an attribute's value. It's in mid-line if anything but indentation and ">" comes before it. If it has no whitespace or ">" just before it, as in "i<n", a heading, a divider, a new list item or a table's next row stops it too, and it opens no code element whose name runs into a sign, as in "x<math.pi".
- A fence opens where three or more backticks or tildes start a line, after any indentation, ">" or list marker, unless it's of backticks and the line has more of them later. It closes at a line that has at least as many of the same sign, nothing else but whitespace and as many leading ">" as the opening line, and no more than three further columns of indentation. A quoted block also ends with its quotation.
- An indented block starts at a line with four or more columns of indentation that starts the text, or follows a blank line, a heading, a rule or a closing fence. A heading starts with "#", or is underlined with "=" or "-". A rule is three or more of "*", of "-" or of "_", with any spaces between them. The block goes on through blank lines and other lines with four or more. Tabs stop at every fourth column. In a quotation, columns and tab stops count from after the last ">" and one space, but a ">" that's itself four columns in is code, as in Python's ">>>".
- A formula runs from "$$" to the next "$$", from `\(` to the next `\)`, or from `\[` to the next `\]`. It also runs from a "$" with no whitespace after it to the next "$", if that one has no whitespace before it and no digit after it. It has to close in its paragraph, but one whose "$$" or `\[` starts its line, past any indentation or ">", goes on through lines that start with "+ " or "- ". A delimiter doesn't count if it's escaped, in code, in an indented block, or in a tag or a comment. Dollar signs are paired from left to right, and if nothing closes a "$$", its second sign may still open a formula. Dollar signs, round brackets and square ones are each paired without regard to the others, so formulas may overlap.
- `unclosed` points at a fence's first backtick or tilde, or at an element's "<". It's also set for a quoted fence that's left open with only whitespace after its quotation.
- A paragraph ends at a blank line, a fence, a heading, a divider, a new list item, a table's next row or an HTML block. A divider is any line of "=", "-", "*", "_", "~", "^" or "+", such as a rule or a title's underline.
- A run of backticks that is no fence opens a span if a run of the same length closes it in the same paragraph, and otherwise hides nothing. A table's next cell doesn't end that paragraph, so a span can hold a bar.
- A table's row is a line that starts with a bar. There, backticks start no span if they're all that their cell holds. Nor does a single one that has whitespace after it and no later backtick in its cell, as in "| Ctrl+` |". An escaped bar ends no cell. A span that starts with a bar, as in "| `|x| x + 1` |", is still code if whitespace comes before it, and its closing backtick has no whitespace before it and no letter or digit after it.
- A comment or an element such as `pre` that starts its line is HTML, and no fence opens inside it. One that starts in a sentence can't be closed from inside a fenced block. Inside a comment that's void for that reason, only one that holds no second "<!--" counts.
- A capital "A" or "An" in the middle of a sentence is a label, except after a word such as "Is" or "Make" in a title. A sentence can start after a colon, a dash or an opening quote, and after brackets that start one, as in "(1) A error". Closing quotes, a link's target and brackets in mid-sentence are looked past, as in "Patient[1] A".
- A wrapped line's indentation and any ">" are part of its line break. A line is wrapped whatever it ends in, so a label is safe after "B;" too. A sentence can still start after a blank line, a heading, a divider, a `<br>` or a line's final backslash, and at a new heading, list item or HTML block. A bullet or an emoji marks a list item too.
- An "a" or "an" at a word's break, in capitals or not, is part of its word. One before the break isn't reported, while one after it is kept as a label if it looks wrong.
- An "a" or "A" is a label before a word such as "and" or "is", before an operator, or where the words around it suggest one ("option a offers", "A owes B"). The exceptions are a quoted word or symbol, and a few set phrases such as "an if statement" and "an & sign".
- "A" becomes "AN" among capitals, and "An" otherwise. Where it opens a sentence, it becomes "An" if any word of that sentence has a small letter. No table alters this choice.
- For that, a sentence ends with its block or its table's cell, at a `<br>`, or at ".", "!", "?" or "…" before whitespace, past any closing marks. A period before a small letter doesn't end it, as in "A.M. meeting". Code counts as words, but tags, comments and a link's target don't.

Reading a template
- Case matters in a slot's name and in a mark, so `{aN}` is a slot. Braces are read from left to right, so `{{x}` is refused at its last byte.
- A plain article is listed as unmarked, right or wrong, if its next word starts with a slot, past quotes, markup and a currency sign. Any other sign is part of the word, so "a #{n}" and "a {{{x}}}" aren't listed.
- Labels and code are left out of that list, as correction would judge them with "thing" in each slot. Code includes indented blocks, formulas and whatever unclosed code hides.

Filling
- A mark gets the choice for all of the finished message after it, which includes the articles of later marks. So a later mark counts as a word, and `{a} {x} {a} {y}` with both values empty fails at the second mark. A lone symbol is a word, so `Take {a} {x}.` with x empty gives "Take a ." and doesn't fail.
- Markup that closes right after a mark is passed over, unless a letter or a digit comes next. That's any run of "*", "_", "~", backticks, closing tags that only style text, color codes, and the "](target)" of a link.
- A mark overlaps the next one if that's inside its word, or inside markup before or within its word. If a mark would have to be heard past a hundred marks that overlap their next, it's heard only that far, and its choice is uncertain. If its word lies beyond there, it shares the word that a later mark found behind the same markup, and its choice has only the first hundred bytes of that word.

Tables
- An example counts by its first word, with any hyphenated parts, and case matters: "US" and "us" may be given different articles.
- `condense` makes no prefix of a numeral or a symbol. It stores one as a whole word, and only if the built-in rules get it wrong or are unsure of it.
- In a house style, a numeral, a symbol or a word of one or two letters covers only itself and its hyphenated compounds.
- In a house style, a word that starts with a small letter and has no capital also covers itself with a capital first, and in all capitals if it has four or more letters. Each form reaches as far as the word does, and an example with a capital gets no other forms. Digits, hyphens and accents aren't letters, so "a utf8" says nothing of "UTF8".
- All capitals are Unicode's, so "straße" covers "STRASSE". A first letter that has no single capital, such as "ß" or the ligature "ﬁ", gives no form with a capital first.
- A house style's `entries()` cover its forms with capitals. `condense` and `PrefixTable(entries)` add none, so a style that was saved without them has to be made again from its examples.
- If two entries cover exactly the same words, the later one wins.
- Where examples overlap, the longest wins. An example that's written with a capital wins over the same form of a small one, so "an herb" and "a Herb" don't conflict. If two small words have the same form, as "maße" and "masse" do, the first one listed wins.
