# Notes

## Open questions
- SPEC.md gives no syntax for a catalog's searches. They're printed in the librarian's own query
  language, using only what the catalog's profile allows. Should a profile also give its vendor's
  spelling, such as `ADJ3` or `[mh]`?
- In an AND, a NOT is taken to cover only the next operand, so `a AND NOT b AND c` is accepted and
  printed with no brackets. A catalog that read it as `a AND NOT (b AND c)` would return articles
  that weren't asked for. Does any of the librarian's catalogs?
- Catalogs are taken to agree with this program on what a word is, and on the subject hierarchy. One
  that stems words, or skips common ones, could lose articles under a NOT. One that keeps Crohn's or
  2.5 as a single word may not find `"crohn s"` or `"2 5"`. Should a profile say so?
- A sign is no part of a word, so `"HER2+" NOT "HER2-"` is read as `her2 AND NOT her2`. That finds
  nothing, with no warning. Should a + or - that ends a word be refused? `"CD4+ cells"` would be too.
- CO₂ isn't the word CO2, and Meißner isn't Meissner. The filter drops such an article even if a
  catalog found it. Should they be the same?
- Every catalog is taken to accept `*`, `near` as a plain word, and `"not"` in quotes even if it has
  no phrases. One with exclusions is taken to accept a NOT with nothing before it, as in
  `NOT a AND b`. Should a profile be able to rule these out?
- When an AND doesn't fit, one overlong choice can cost a whole OR, even the first, while later parts
  are kept. And `electrocardiogram AND "heart attack"` becomes `*` in 10 characters, though `heart`
  fits. Both are reported, and lose no article. Are any real limits short enough for this to matter?
- The filter is taken to see each result's full text and subject headings, even from a catalog that
  can't search by subject. Is that so? A record that's exported without its headings has none,
  and MEDLINE's `*Heart/surgery` isn't the heading Heart. `--list` calls such a record "not fetched"
  by `[Heart]`, with no warning. Should stars and subheadings be taken off?
- Two abstracts with one id are judged apart, so a copy that has no headings can be kept while the
  other is shut out by a NOT. Should they be merged, or refused?
- A trial passes even if it has no abstracts, or the search finds none of them. Should it warn?
- "Combining the results" is taken to mean their union, so a catalog's searches can be run in any
  order and exported to one pile.

## Rules that must always hold
1. No article that my search would find is lost by a catalog's searches, even when the catalog can't
   do something that I put under a NOT.
2. When I combine the results and apply the local filter, I have exactly the articles that my search
   would find.
3. Every widening is reported: if a catalog returns an article that I didn't ask for, a line of the
   report accounts for it, and each line is about my search.
4. No catalog is sent a search that uses something it lacks, or is longer than it allows.
5. What's printed means what was worked out, and a search that could be read two ways is refused.
6. My search is widened only for something that a catalog lacks, or because it's too long for it.

## Other rules
- A NOT needs brackets on either side of an OR, so `a OR NOT b` is refused too. They count toward a
  catalog's length.
- A subject is never replaced by the words of its heading, since an abstract needn't use them.
- If one choice of an OR is left out, so is the whole OR. A search that's left with no word or
  subject to require gets a warning, as it fetches nearly the whole catalog.
- When an AND doesn't fit, its parts are kept in the order written, with exclusions last. One that
  can't be dealt out whole is passed over, and the first such part gets any room that's left.
- There's one filter for all the catalogs. It has those parts of the outermost AND that were widened
  for any of them, and is `*` if there are none.
- Expanding a subject, spelling `NEAR/0` as two phrases, and dealing out an OR change nothing, so
  they aren't listed as widenings.
- A word is a run of letters, accents and digits. Case doesn't count, but accents do. Phrases and
  NEAR reach across the end of a sentence, and the two sides of a NEAR can't share a word.
- Operators may be in any case, so to search for "and", "or" or "not", put it in quotes. Two words
  with no operator between them are refused, and so is a NEAR beside a bracket or another NEAR.
- A phrase that holds a curly or angled double quote is refused, as is one with a typeset wildcard,
  such as ∗ or ＊.
- A heading in a search has to be in the outline, whatever its case and spacing. One in an abstract
  needn't be. In the outline, a line has to be deeper than the one above it, or line up with that
  one or with a heading that it comes under.
- In the outline, a line that begins with `//` is a comment, and a `//` anywhere else is refused.
- A ligature such as ﬁ, or a wide, bold or italic letter or digit, is read as its plain form, in a
  word or a heading.
- An invisible character, such as a soft hyphen, is skipped in an abstract, a quoted phrase or a
  `[Heading]`, except that a zero-width space or non-joiner ends a word. A heading in the outline
  that has one is refused, unless it's a joiner or non-joiner after a character that isn't ASCII.
- In a search or an outline, a line ends at LF, CR LF, CR, or any other of Unicode's line breaks.
- Brackets may be nested 500 deep.
- An unknown field in a profile or an abstract is refused, as are two catalogs with one name.
- The trial acts as if every catalog held every abstract. The same seed makes the same abstracts.
