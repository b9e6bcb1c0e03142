# Reviews

Since these reviews, bugs 1 and 4 have been fixed, as have a second `--abstracts`, the tags that README.md
lists, and blank headings. The owner asked for no other change to the program, so bugs 2 and 3 stand.

## 2027-01-07, at 41900d3

I ran 83,000 random searches, each on three random profiles, and checked the printed text with a
separate reader and matcher. None lost an article, kept an extra one, left a widening unreported, or
sent a catalog a stop word, something it lacks or too long a search. Another 43,000 long searches were
tried against `--max-combinations`. By hand, I tried stop words with NOT, stars, groups and length, odd
signs, quotes and Unicode, bad profiles, copies of records, exported headings, links, pipes, a full
disk, an outline of 30,000 headings, 100,000 abstracts and `--count 1000000`.

### Bugs

None of these loses an article.

**1. A whole OR is left out for `--max-combinations`, though it's within the limit.** With the profile
`{"name": "C", "phrases": true, "stop_words": ["of"], "max_length": 60}` and no options, search for:

    (asthma OR "shortness of breath") AND (glaucoma OR cataract OR "loss of vision")
    AND (eczema OR pruritus OR urticaria OR psoriasis OR "loss of hair")

- Right: all three parts are sent. They multiply out to 2 × 3 × 5 = 30 searches that each fit, and
  README.md says that multiplying stops at 50. With `--max-combinations 1000`, the program prints those 30.
- Seen: 3 searches, with the last OR left out "because splitting it too would take more searches than
  --max-combinations allows". That reason is false, and the catalog fetches more than it has to.
- It needs no stop words. With `"max_length": 13`, `((a AND b) OR (c AND d)) AND (e OR f)` takes 4
  searches, yet loses `e OR f` at `--max-combinations 7`. I saw it with lengths of up to 256.

**2. The trial takes minutes for a broad heading that has no plus.** Use an outline of `Root` with 5,000
headings below it, the profile `{"name": "A", "subjects": "hierarchy"}`, and `--count 1000000`.
- Right: `[Root]` takes about a second, as `[Heading 1]` does, since each tests for one heading.
- Seen: `[Root]` took 108 s, with nothing printed until the end. Even `[Root]+` took only 7 s.

**3. The trial takes minutes for large groups that are sent as pairs.** Search for a NEAR/3 between two
groups of 50 stems, which is the most allowed, with `--abstracts` of 100,000 records of 250 words. The
profile is `{"name": "A", "max_near": 9, "truncation": "anywhere"}`.
- Right: about 10 s, which is what it takes to fetch the same 248 articles with `"near_groups": true`.
- Seen: 106 s for that one catalog. Groups of 20, on 10,000 records and two catalogs, took under 4 s.

### For the owner to decide

These look deliberate, or are named as gaps. I tried each, and each could hurt.
- **Should `[Heading]+` reach into another branch?** If Eye is below both Sense Organs and Face, and
  Eyebrows is below Eye only under Face, then `[Sense Organs]+` includes Eyebrows. So
  `NOT [Sense Organs]+` shuts out an article on eyebrows. A catalog that expands just the one branch
  would disagree with the filter. README.md's proved rule read as if it didn't, and now says that it does.
- **Should more signs be refused?** `cancer NOT "HER2 -"` is read as `cancer NOT her2`, with no warning,
  which shuts out HER2-positive articles too. `"HER2(++)"`, `"HER2[+]"` and `"‘HER2’+"` are also her2.
- **Should other vendors' wildcards be refused in quotes?** `"child!"` and `"child%"` are read as child,
  and `"wom_n"` as `"wom n"`. A `//` comment inside a phrase that spans lines becomes words of it.
- **Should a long exclusion give way?** One that just fits is kept at any cost. With the outline of
  bug 2, `"headings"` and a length of 200, `[Root]+` takes 447 searches. Excluding 14 eight-character
  words makes that 5,000, while excluding 15 gives 447 again.
- **Should the filter drop other spellings silently?** `sjogren OR crohn's` keeps none of Sjögren, Crohns
  and Crohnʼs, whose apostrophe is U+02BC. README.md warns of the first two.
- **Should a record's unknown heading be cut without a warning?** If only HIV is in the outline,
  `NOT [HIV]` shuts out a record that has HIV/AIDS. But it keeps a copy of an HIV article that has a
  copyright line and no headings, with just the general warning about headings.
- **Should "don't" be allowed as a stop word?** It's bad input, so a vendor's list may need editing.

## 2027-01-07, at 6f3d940

The code is as in the review above, so its bugs still stand. I looked where it didn't.

I ran 30,000 random searches on catalogs with length limits. None panicked or failed its trial, and
none blamed the length where a larger `--max-combinations` was all that it took. A sample of the printed
searches, piped back in, came out unchanged. For 13,000 ANDs of ORs, each at 100 or more lengths, more
room never brought in a widening where less room had needed none. Another 10,000 nested searches were
compared with the shortest that they could be dealt out in. By hand, I tried repeated and mistyped JSON
fields, the extremes of each number, repeated options, markup and other scripts in abstracts, six shapes
of nesting 499 deep, an OR of 100,000 words, 5,000 NOTs, 20,000 catalogs, and the memory that a run takes.

### Bugs

I found one. It loses no article.

**4. The trial takes minutes if a list of synonyms comes before an expanded heading.** Use an outline of
`Root` with `Heading number 0` to `Heading number 4999` below it, and `--abstracts` of 100,000 records.
Each has one of those headings, and 250 words drawn from `w0` to `w19999`. The profile is
`{"name": "A", "phrases": true, "truncation": "anywhere", "subjects": "headings", "max_length": 500}`.

    (aspirin OR "acetylsalicylic acid" OR clopidogrel OR prasugrel OR ticagrelor OR ticlopidine
     OR dipyridamole OR cilostazol OR abciximab OR eptifibatide OR tirofiban OR cangrelor OR vorapaxar
     OR antiplatelet* OR "platelet inhibitor*" OR thienopyridine* OR warfarin OR heparin OR apixaban
     OR w7) AND [Root]+

- Right: about 4 s. That's what it takes with `[Root]+` written first, which also gives 625 searches
  and finds the same 1,257 articles.
- Seen: 134 s for that one catalog, with nothing printed until the end.
- It needs no NEAR or groups, as bug 3 does. With an outline of MeSH's size and 12 headings a record,
  the two orders took 110 s and 12 s, and the slow one took 11 s on 10,000 records.

### For the owner to decide

These look deliberate, or are named as gaps. I tried each, and each could hurt. The first five can lose
an article with no warning about the cause.
- **Should a second `--abstracts` be refused, or added to the first?** README.md says to put all the
  results together. `--abstracts one.json --abstracts two.json` filters just the second, and passes.
- **Should "not" in lower case be an operator?** `do not resuscitate` is read as `do AND NOT resuscitate`,
  which shuts out the very articles that were wanted. `heart attack` without its quotes is refused.
- **Should markup and more spellings be seen through?** `"e coli infection"` misses
  `<i>E. coli</i> infection`, and `co2` misses `CO<sub>2</sub>`. `aspirin` misses aspirin¹ with its footnote,
  `"type II diabetes"` misses type Ⅱ diabetes, `izmir` misses İZMİR, and 阿司匹林 misses 小剂量阿司匹林治疗.
- **Should records with no real abstract be merged?** Two catalogs may each have a record 7 whose text
  is empty, or "[No abstract available]". If one has Heart and the other Mice, they become one article,
  and `[Heart] NOT [Mice]` keeps neither.
- **Should an outline's line that begins with `#` be refused?** `# added in May` at the margin is read as
  a heading. It takes the indented lines after it, so they drop out of the real heading's `[…]+`.
- **Should an OR be left out when a better split would keep it?** With just `"max_length": 100`, the
  search below loses its last OR for `--max-combinations`, since the program's own split takes 54
  searches. Yet 16 would do, of at most 99 characters, with the ORs in 1, 2, 2 and 4 pieces. That
  happened, at a length of 100 or 128, to 397 of 3,000 random ANDs of up to four ORs of words.

      (cough OR rivaroxaban) AND (ticagrelor OR asthma OR fever OR elderly)
      AND (heparin OR angina OR fatigue OR infant OR sepsis) AND (bleeding OR death OR obesity OR cilostazol)

  Likewise, `(asthma OR of OR rat) NOT (stroke AND of)` loses its NOT at a length of 24, as not fitting,
  though it could be dealt out. And one search may be listed twice: `"quality of life" OR "quality in life"`
  gives `quality AND life` twice, at a length of 20 with those two stop words.
- **Should OR beside NEAR need brackets?** `heart OR cardiac NEAR/3 failure` is read with heart standing
  alone, and not as a group, so under NOT it shuts out every article with heart. The printed search shows
  that, but README.md doesn't say that NEAR binds first.
- **Should headings that differ only in case be one?** With AIDS below Infections, and Hearing Aids below
  Aids, `[Infections]+` includes Hearing Aids, and `[Aids]` is sent as `[AIDS]`. Maße and Masse are one too.
- **Should a record's odd headings get a warning?** `x NOT [Mice]` keeps a record whose headings came as one
  string, `["Heart; Mice"]`. One with `[""]` doesn't count toward the warning about missing headings.
- **Should a sign before the first word be refused?** `catechin NOT "(-)-catechin"` is read as
  `catechin AND NOT catechin`.
- **Should `--count` be bounded by memory?** At 1,000,000, four NEAR/15s took 3.4 GB, and
  `aspirin NEAR/200 dose` took 7.6 GB.
