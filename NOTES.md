# Notes

## Open questions
- A record's heading that has only zero-width spaces, joiners or byte-order marks looks empty, so it's
  ignored as white space is. One that has only a soft hyphen, or only `*`, still counts as a heading.
  Is that what was meant?

## Rules that must always hold
1. No article that my search would find is lost by a catalog's searches, even when the catalog can't
   do something that I put under a NOT, and whatever ending a truncated word has in it.
2. When I combine the results and apply the local filter, I have exactly the articles that my search
   would find.
3. Every widening is reported: if a catalog returns an article that I didn't ask for, a line of the
   report accounts for it, and each line is about my search.
4. No catalog is sent a search that uses something it lacks, such as a star or a group that it can't
   take, or is longer than it allows.
5. What's printed means what was worked out, and a search that could be read two ways is refused.
6. My search is widened only for something that a catalog lacks, or because it's too long for it.
7. A plus or minus that ends a word of my search, follows its star, or is alone in round brackets
   after it, is never silently dropped.
8. Stars, subheadings and the order of an article's copies never change whether it's kept, unless the
   outline itself has that longer heading.
9. Length aside, every catalog fetches just the same articles for a NEAR between groups as for its
   pairs written out.
10. No catalog is sent one of its stop words, even where dropping a star would leave one.
11. Stop words change nothing for a catalog that has none, neither its searches nor how quickly they
    come.
12. Dividing my records among several files, in the same order, changes nothing in the output.
13. Putting the tags that README.md lists around whole words of a record, or adding a blank heading
    to it, never changes what's kept or warned of.
14. A search that's rewritten as an AND of ORs, whose choices are words or ANDs of words, isn't widened
    for length or for `--max-combinations` if its combinations each fit and are within that limit.

## Other rules
- Searches are printed in the librarian's own language, with no vendor's spellings. A NOT covers the
  next operand alone there too, so `a AND NOT b AND c` gets no brackets.
- Every catalog agrees with this program on words and on the hierarchy, and accepts `*`, `near` as a
  plain word, and `"not"` in quotes. One with exclusions accepts a leading NOT.
- Combining the results means their union.
- A NOT needs brackets on either side of an OR, so `a OR NOT b` is refused too. They count toward a
  catalog's length.
- A subject is never replaced by the words of its heading, since an abstract needn't use them.
- If one choice of an OR is left out, so is the whole OR. A search that's left with no word or
  subject to require gets a warning, as it fetches nearly the whole catalog.
- When an AND doesn't fit, its parts are kept in the order written, with exclusions last. One that
  can't be dealt out whole is passed over, and the first such part gets any room that's left.
  So one overlong choice may cost a whole OR, which is reported.
- There's one filter for all the catalogs. It has those parts of the outermost AND that were widened
  for any of them, and is `*` if there are none.
- Expanding a subject, spelling `NEAR/0` as two phrases, writing out pairs, and dealing out an OR or
  groups change nothing, so they aren't listed as widenings.
- A word, a phrase or a NEAR that's widened for several lacks gets one line, with what was sent in
  the end. The reason given is the first of these that applies: a lack of NOT, a stop word, groups
  that are out of reach, a star, and then any other.
- A stop word may be listed twice. Listing "and", "or", "not" or "near" stops that word, and not the
  operator. One that the search would read as two words, such as "don't", is bad input. So is one with
  a space or punctuation beside it, such as `"of "` or `"of,"`.
- Groups that are too long are dealt out as smaller groups of neighboring choices, and down to
  single pairs if need be. That's one split part for `--max-combinations`. Under NOT, as many of
  their pairs are excluded as fit.
- A stem is the one word before its star, so that of `covid-19*` is 19. Its characters are counted
  as it's printed. `anti*-viral` is the phrase `"anti* viral"`, and `not*` is a word, with no quotes.
- A group may have more brackets inside it, or just one choice. A choice that's written twice counts
  twice toward the 2,500 pairs.
- A word is a run of letters, accents and digits. Case doesn't count, but accents do. Phrases and
  NEAR reach across the end of a sentence, and the two sides of a NEAR can't share a word.
- Operators may be in any case, so to search for "and", "or" or "not", put it in quotes. Two words
  with no operator between them are refused.
- A phrase that holds a curly or angled double quote is refused, as is one with a typeset wildcard,
  such as ∗ or ＊.
- Typeset signs such as ⁺, − and – are refused as plain ones are, and ± counts as a plus. A closing
  quote or an invisible character between the word and its sign doesn't hide it.
- A sign that's alone in round brackets is refused anywhere after a phrase's first word, with or
  without spaces around it, and in wide, small, raised or lowered brackets too.
- Words that are joined by a typeset dash, as in `"covid–19"`, need their quotes.
- A heading in a search has to be in the outline, whatever its case and spacing. One in an abstract
  needn't be. In the outline, a line has to be deeper than the one above it, or line up with that
  one or with a heading that it comes under.
- A heading that isn't in the outline is listed once for each way that an article's records write it.
- A record's heading is blank if it has only Unicode's spaces, tabs and line breaks. Zero-width spaces
  and joiners and the byte-order mark count among those, but a soft hyphen doesn't.
- In the outline, a line that begins with `//` is a comment, and a `//` anywhere else is refused.
- A ligature such as ﬁ, a subscript digit, or a wide, bold or italic letter or digit, is read as its
  plain form, in a word or a heading.
- An invisible character, such as a soft hyphen, is skipped in an abstract, a quoted phrase or a
  `[Heading]`, except that a zero-width space or non-joiner ends a word. A heading in the outline
  that has one is refused, unless it's a joiner or non-joiner after a character that isn't ASCII.
- In a search or an outline, a line ends at LF, CR LF, CR, or any other of Unicode's line breaks.
- A tag in a record is written in plain ASCII, so one with a wide letter or an invisible character is
  just text. Skipping one tag never makes another out of what's around it.
- `--list` may be given twice, as it takes no value. So may one file of abstracts, whose records are then
  copies. Any other option is refused the second time, even with the same value.
- Brackets may be nested 500 deep.
- An unknown field in a profile or an abstract is refused, as are two catalogs with one name. So is
  a null for `truncation`, `min_stem`, `near_groups` or `stop_words`.
- `"near_groups": false` is accepted, but it too needs `max_near`.
- The trial acts as if every catalog held every abstract. The same seed makes the same abstracts.
