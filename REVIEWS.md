# Reviews

## 2027-01-07, at 41900d3

I ran 83,000 random searches, each on three random profiles, and checked the printed text with a
separate reader and matcher. None lost an article, kept an extra one, left a widening unreported, or
sent a catalog a stop word, something it lacks or too long a search. Another 43,000 long searches were
tried against `--max-combinations`. By hand, I tried stop words with NOT, stars, groups and length, odd
signs, quotes and Unicode, bad profiles, copies of records, exported headings, links, pipes, a full
disk, an outline of 30,000 headings, 100,000 abstracts and `--count 1000000`.

### Bugs

None of these loses an article.

**1. A whole OR is left out for `--max-combinations`, though it's within the limit.** With the profile
`{"name": "C", "phrases": true, "stop_words": ["of"], "max_length": 60}` and no options, search for:

    (asthma OR "shortness of breath") AND (glaucoma OR cataract OR "loss of vision")
    AND (eczema OR pruritus OR urticaria OR psoriasis OR "loss of hair")

- Right: all three parts are sent. They multiply out to 2 × 3 × 5 = 30 searches that each fit, and
  README.md says that multiplying stops at 50. With `--max-combinations 1000`, the program prints those 30.
- Seen: 3 searches, with the last OR left out "because splitting it too would take more searches than
  --max-combinations allows". That reason is false, and the catalog fetches more than it has to.
- It needs no stop words. With `"max_length": 13`, `((a AND b) OR (c AND d)) AND (e OR f)` takes 4
  searches, yet loses `e OR f` at `--max-combinations 7`. I saw it with lengths of up to 256.

**2. The trial takes minutes for a broad heading that has no plus.** Use an outline of `Root` with 5,000
headings below it, the profile `{"name": "A", "subjects": "hierarchy"}`, and `--count 1000000`.
- Right: `[Root]` takes about a second, as `[Heading 1]` does, since each tests for one heading.
- Seen: `[Root]` took 108 s, with nothing printed until the end. Even `[Root]+` took only 7 s.

**3. The trial takes minutes for large groups that are sent as pairs.** Search for a NEAR/3 between two
groups of 50 stems, which is the most allowed, with `--abstracts` of 100,000 records of 250 words. The
profile is `{"name": "A", "max_near": 9, "truncation": "anywhere"}`.
- Right: about 10 s, which is what it takes to fetch the same 248 articles with `"near_groups": true`.
- Seen: 106 s for that one catalog. Groups of 20, on 10,000 records and two catalogs, took under 4 s.

### For the owner to decide

These look deliberate, or are named as gaps. I tried each, and each could hurt.
- **Should `[Heading]+` reach into another branch?** If Eye is below both Sense Organs and Face, and
  Eyebrows is below Eye only under Face, then `[Sense Organs]+` includes Eyebrows. So
  `NOT [Sense Organs]+` shuts out an article on eyebrows. A catalog that expands just the one branch
  would disagree with the filter. README.md's proved rule read as if it didn't, and now says that it does.
- **Should more signs be refused?** `cancer NOT "HER2 -"` is read as `cancer NOT her2`, with no warning,
  which shuts out HER2-positive articles too. `"HER2(++)"`, `"HER2[+]"` and `"‘HER2’+"` are also her2.
- **Should other vendors' wildcards be refused in quotes?** `"child!"` and `"child%"` are read as child,
  and `"wom_n"` as `"wom n"`. A `//` comment inside a phrase that spans lines becomes words of it.
- **Should a long exclusion give way?** One that just fits is kept at any cost. With the outline of
  bug 2, `"headings"` and a length of 200, `[Root]+` takes 447 searches. Excluding 14 eight-character
  words makes that 5,000, while excluding 15 gives 447 again.
- **Should the filter drop other spellings silently?** `sjogren OR crohn's` keeps none of Sjögren, Crohns
  and Crohnʼs, whose apostrophe is U+02BC. README.md warns of the first two.
- **Should a record's unknown heading be cut without a warning?** If only HIV is in the outline,
  `NOT [HIV]` shuts out a record that has HIV/AIDS. But it keeps a copy of an HIV article that has a
  copyright line and no headings, with just the general warning about headings.
- **Should "don't" be allowed as a stop word?** It's bad input, so a vendor's list may need editing.
