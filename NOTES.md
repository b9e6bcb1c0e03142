# Notes

## Open questions
- SPEC.md gives no syntax for a catalog's searches. They're printed in the librarian's own query
  language, using only what the catalog's profile allows. Should a profile also give its vendor's
  spelling, such as `ADJ3` or `[mh]`?
- Catalogs are taken to agree with this program on what a word is, and on the subject hierarchy. One
  that stems words, or skips common ones, could lose articles under a NOT. Should a profile say so?
- "Combining the results" is taken to mean their union, so a catalog's searches can be run in any
  order and exported to one pile.

## Rules that must always hold
1. No article that my search would find is lost by a catalog's searches, even when the catalog can't
   do something that I put under a NOT.
2. When I combine the results and apply the local filter, I have exactly the articles that my search
   would find.
3. Every widening is reported: if a catalog returns an article that I didn't ask for, a line of the
   report accounts for it.
4. No catalog is sent a search that uses something it lacks, or is longer than it allows.
5. What's printed means what was worked out, and a search that could be read two ways is refused.
