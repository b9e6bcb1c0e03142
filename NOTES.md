# Notes

## Rules that must always hold
1. No article that my search would find is lost by a catalog's searches, even when the catalog can't
   do something that I put under a NOT, and whatever ending a truncated word has in it.
2. When I combine the results and apply the local filter, I have exactly the articles that my search
   would find.
3. Every widening is reported: if a catalog returns an article that I didn't ask for, a line of the
   report accounts for it, and each line is about my search.
4. No catalog is sent a search that's longer than it allows, or that has something it can't take, such
   as a star, a group or one of its stop words, even where dropping a star would leave that word.
5. What's printed means what was worked out, and a search that could be read two ways is refused.
6. My search is widened only for something that a catalog lacks, or because it's too long for it. One
   that's rewritten as an AND of ORs, whose choices are words or ANDs of words, isn't widened for length
   or for `--max-combinations` if its combinations each fit and are within that limit.
7. Length aside, every catalog fetches just the same articles for a NEAR between groups as for its
   pairs written out.
8. A plus or minus is refused, and never silently dropped, if it ends a word of my search or follows
   its star, even with a closing quote or an invisible character between them. So is one that's alone
   in round brackets anywhere after a phrase's first word, with or without spaces, and in wide, small,
   raised or lowered brackets too. Typeset signs such as ⁺, − and – count, and ± is a plus. A typeset
   dash may join two words only in quotes, as in `"covid–19"`.
9. The way that my records were exported never changes which articles are kept:
   - Stars, subheadings and the order of an article's copies don't, unless the outline itself has that
     longer heading.
   - Nor do blank headings, or README.md's tags around whole words. These change no warning either.
   - Dividing the records among several files, in the same order, changes nothing in the output.

## Other rules

### Reading a search
- Two words with no operator between them are refused. Brackets may be nested 500 deep.
- A phrase that holds a curly or angled double quote is refused, as is one with a typeset wildcard,
  such as ∗ or ＊.
- A stem is the one word before its star, so that of `covid-19*` is 19. Its characters are counted
  as it's printed. `anti*-viral` is the phrase `"anti* viral"`, and `not*` is a word, with no quotes.
- A group may have more brackets inside it, or just one choice. A choice that's written twice counts
  twice toward the 2,500 pairs.
- A heading in a search has to be in the outline, whatever its case and spacing.

### Words and lines
- A word is a run of letters, accents and digits. Phrases and NEAR reach across the end of a sentence,
  and the two sides of a NEAR can't share a word.
- A ligature such as ﬁ, a subscript digit, or a wide, bold or italic letter or digit, is read as its
  plain form, in a word or a heading.
- An invisible character, such as a soft hyphen, is skipped in an abstract, a quoted phrase or a
  `[Heading]`, except that a zero-width space or non-joiner ends a word. A heading in the outline
  that has one is refused, unless it's a joiner or non-joiner after a character that isn't ASCII.
- In a search or an outline, a line ends at LF, CR LF, CR, or any other of Unicode's line breaks.

### Outlines, profiles, records and options
- In the outline, a line has to be deeper than the one above it, or line up with that one or with a
  heading that it comes under. A `//` that doesn't begin its line is refused.
- An unknown field in a profile or an abstract is refused, as are two catalogs with one name. So is
  a null for `truncation`, `min_stem`, `near_groups` or `stop_words`. `"near_groups": false` is
  accepted, but it too needs `max_near`.
- A stop word may be listed twice. Listing "and", "or", "not" or "near" stops that word, and not the
  operator. One that the search would read as two words, such as "don't", is bad input. So is one with
  a space or punctuation beside it, such as `"of "` or `"of,"`.
- A record's heading is blank if it has only Unicode's spaces, tabs and line breaks. Zero-width spaces
  and joiners and the byte-order mark count among those, but a soft hyphen and `*` don't.
- A heading that isn't in the outline is listed once for each way that an article's records write it.
- A tag in a record is written in plain ASCII, so one with a wide letter or an invisible character is
  just text. Skipping one tag never makes another out of what's around it.
- `--list` may be given twice, and so may one file of abstracts, whose records are then copies. Any
  other option is refused the second time, even with the same value.

### What's sent and reported
- Searches are printed in the librarian's own language, with no vendor's spellings. So
  `a AND NOT b AND c` gets no brackets, and those in `a OR (NOT b)` count toward a catalog's length.
- Every catalog is taken to agree with the outline, and to accept `near` as a plain word and `"not"` in
  quotes. One with exclusions accepts a leading NOT.
- If one choice of an OR is left out, even for being too long, so is the whole OR, which is reported.
  A search that's left with no word or subject to require gets a warning, as it fetches nearly the
  whole catalog.
- When an AND doesn't fit, its parts are kept in the order written, with exclusions last. One that
  can't be dealt out whole is passed over, and the first such part gets any room that's left.
- Groups that are too long are dealt out as smaller groups of neighboring choices, and down to
  single pairs if need be. That's one split part for `--max-combinations`. Under NOT, as many of
  their pairs are excluded as fit.
- Expanding a subject, spelling `NEAR/0` as two phrases, writing out pairs, and dealing out an OR or
  groups change nothing, so they aren't listed as widenings.
- A word, a phrase or a NEAR that's widened for several lacks gets one line, with what was sent in
  the end. The reason given is the first of these that applies: a lack of NOT, a stop word, groups
  that are out of reach, a star, and then any other.
- The filter has those parts of the outermost AND that were widened for any catalog, and is `*` if
  there are none.
- The trial acts as if every catalog held every abstract. The same seed makes the same abstracts.
