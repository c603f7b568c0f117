# Notes

## Open questions about the spec
- **What should happen where speakers differ,** as with "herb", "historic", "SQL" and "1800"? For now one article is chosen and marked as uncertain, and correction keeps whichever the writer used.
- **How far should a prefix table reach beyond its examples?** The smallest table for "an herb" alone says that every h takes "an". For now `condense` makes that smallest table, for broad lists, and `house_style` makes one that reaches only its own words and their endings.

## Rules that must always hold
1. Every example that I build a prefix table from gets its own article back.
2. A numeral gets the article of its spoken form: "an 18,000", but "a 180".
3. Correction changes only articles. Every other byte of my text stays, and every change is reported.
4. Correction leaves labels such as "vitamin A" alone, and my code and tags too.
5. Quotes and markup around a word don't change its article.
6. Correcting a corrected text changes nothing.
7. No text crashes my program or stalls it.
