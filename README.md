# widen

widen is for a librarian who has to run one literature search in several catalogs. The catalogs differ
in what they can do: one has no phrases, another has no subject headings, and a third takes only short
searches. You write your search once, and widen rewrites it for each of them without losing an article.

Where a catalog can't run a part of your search, widen replaces that part with something that finds at
least as much, or leaves it out. That's called a *widening*, and each one is reported. A widened search
may fetch articles that you didn't ask for, so widen also prints a *local filter*, which is a search that
takes those out again.

## A first run

Your search goes in a text file. This is example/search.txt:

    // Does low-dose aspirin prevent heart attacks? Animal studies aren't wanted.
    ([Myocardial Ischemia]+ OR [Heart Arrest])
    AND (aspirin OR "acetylsalicylic acid")
    AND low NEAR/3 dose
    NOT ("animal model" OR knockout NEAR/8 mice)

Each catalog has a *profile*, which lists what it can do. This is example/catalogs.json:

    [
      {"name": "Atlas", "phrases": true, "max_near": 10, "subjects": "hierarchy", "exclusions": true},
      {"name": "Beacon", "max_near": 5, "subjects": "headings", "exclusions": true, "max_length": 170},
      {"name": "Cairn", "phrases": true, "max_length": 40}
    ]

A search that names subjects, in square brackets, also needs an outline of their headings. This is
example/subjects.txt:

    Heart Diseases
      Heart Arrest
      Myocardial Ischemia
        Angina Pectoris
          Unstable Angina
        Coronary Disease
        Myocardial Infarction
    Necrosis
      Myocardial Infarction
        Cardiogenic Shock

Build the program and run it, from the project's top folder:

    stet release
    out/main example/search.txt --catalogs example/catalogs.json --subjects example/subjects.txt

It prints a section for each catalog, and then the local filter. Cairn has no NEAR, subjects or NOT, and
takes only 40 characters, so its section begins like this:

    Cairn: 2 searches
      1. aspirin AND low AND dose
      2. "acetylsalicylic acid" AND low AND dose
      Widened, because the catalog has no NEAR:
        low NEAR/3 dose  ->  low AND dose
      Widened, because the catalog has no subjects:
        [Myocardial Ischemia]+  ->  (left out)
        [Heart Arrest]  ->  (left out)

Last comes a *trial*, in which widen runs those searches and the filter on abstracts that it makes up.
It counts the abstracts that each catalog fetched, and those that the filter then kept. The trial passes
if no wanted abstract was lost, and no extra one was kept.

    Trial on 200 abstracts, of which the original search finds 100
                    fetched  kept  lost  extra
      Atlas             100   100     0      0
      Beacon            126   100     0      0
      Cairn             164   100     0      0
      All together      170   100     0      0
      Passed: the filter keeps exactly what the original search finds.

Now run every search in its catalog, put all the results together, and keep those that meet the filter.
widen can do the filtering, if you give it the results as a file of abstracts:

    out/main example/search.txt --catalogs example/catalogs.json --subjects example/subjects.txt \
      --abstracts example/abstracts.json --list

The output then ends with what became of each one:

    Abstracts
      kept          1: Low-dose aspirin halved second attacks. [Myocardial Infarction]
      filtered out  2: Low-dose aspirin in an animal model. [Unstable Angina]
      not fetched   3: Statins at a high dose. [Coronary Disease]

`--help` has the other options, such as `--count`, which makes up as many as 1,000,000 abstracts. The
exit code is 0 if the trial passes, 1 if it fails, 2 for bad input, and 3 if the output couldn't be
written.

Two warnings may follow the trial's verdict. Neither changes the exit code.
- `no subject headings on N of these abstracts`: the search names a subject, and N of your own
  articles have no headings in any copy. They're judged as having none.
- `the search finds none of these abstracts`, whether they're yours or made up, or if there are none.
  Such a trial can't show that nothing is lost.

## The search

| Write | To find |
|-|-|
| `aspirin` | that word, in any case |
| `vaccin*` | any word that begins with the stem vaccin, itself included. A star may end any word, in a phrase or beside NEAR too |
| `"heart attack"`, `covid-19` | those words in a row, whatever punctuation is between them |
| `low NEAR/3 "daily dose"` | two words or phrases, in either order, with at most 3 words between |
| `(heart OR cardi*) NEAR/2 (fail* OR arrest)` | what any pair of a left and a right choice would. Either side may be such a group, for up to 2,500 pairs |
| `[Heart Diseases]` | articles that are indexed with that subject heading |
| `[Heart Diseases]+` | the same, or with any heading below it |
| `a AND b`, `a OR b` | both, or either. To mix OR with AND or NOT, use brackets, as in `(NOT a) OR b` |
| `a NOT b`, `NOT b` | articles without b. `NOT b AND c` still requires c |
| `*`, as the whole search | every article |

NEAR binds before OR, so `heart OR cardiac NEAR/3 failure` finds every article with heart. "not" is an
operator in any case, as are "and" and "or", so `"do not resuscitate"` needs its quotes.

`//` begins a comment. A group beside NEAR holds only words and phrases, joined by OR, and NEARs can't
be chained. Other wildcards are refused, such as `*itis`, `h*art`, `"a b"*` and `wom?n`.

So is a plus straight after a word or its star, and a minus, hyphen or dash there unless another word
follows at once, and a sign that's alone in round brackets after a word, as in `"HER2(-)"`. A sign
can't be searched for, so for `"CD4+ cells"` write `"CD4 cells"`.

In quotes, `!`, `%` and `_` are punctuation, and not wildcards. So `"child!"` is child, and `"wom_n"` is
`"wom n"`.

The subjects file is an outline, with each heading indented by spaces below a broader one. A heading
may appear in several places, and headings that differ only in case are one. `#` begins no comment in
an outline, so a line that starts with it is a heading. For a comment, start the line with `//`.

## The catalogs

The catalogs file is a JSON list of profiles. Every catalog has words, AND, OR and brackets, and
lacks any other ability that its profile leaves out.

| Field | Value | Without it |
|-|-|-|
| `name` | any line of text | It's required. |
| `phrases` | `true` | A phrase becomes `NEAR/0` pairs, or else its words, and a NEAR beside it becomes AND. Under NOT, both are left out. |
| `max_near` | the largest n in `NEAR/n` | NEAR becomes AND. Under NOT, it becomes the widest NEAR that there is, or two phrases, or is left out. |
| `near_groups` | `true`. It needs `max_near`. | Groups become the OR of their pairs. |
| `subjects` | `"hierarchy"`, or `"headings"` to have `[…]+` expanded | Subjects are left out. |
| `exclusions` | `true` | What's under NOT is left out. |
| `stop_words` | a list of single words that it refuses, in any case, such as `["of", "in"]` | It takes every word, as it does if the list is empty. |
| `truncation` | `"anywhere"`, or `"words"` for only outside phrases and NEAR | The catalog can take no star. |
| `min_stem` | the fewest characters before a star. It needs `truncation`. | One is enough. |
| `max_length` | the most characters in a search | Nothing is split. |

Where a catalog can't take a star, a lone word is left out. A phrase is cut on both sides of that
word, and becomes the AND of its pieces, and a NEAR becomes the AND of its sides. Each piece is then
treated by itself, so `"acute heart attack*"` becomes `"acute heart" AND attack*`, or `"acute heart"`.
Under NOT, just that star is dropped, so `NOT rat*` becomes `NOT rat`, and the table goes on from there.

A lone stop word is left out. A phrase is cut at each one, so `"quality of life"` becomes
`quality AND life`, and a NEAR that has one becomes the AND of its sides, each cut in the same way. The
table then applies to what's left. Under NOT, cutting would lose articles, so the whole phrase or NEAR
is left out. `in*` is no stop word, but `NOT in*` is left out if its star has to be dropped and `in` is
one. Headings are sent as they are, and the filter keeps its stop words.

Groups are sent as written to a catalog that has `near_groups`, the reach, and all their words and
phrases. Without the reach, or with a stop word, they become `(heart OR cardi*) AND (fail* OR arrest)`,
unless they're under NOT, or the catalog can run one of their pairs or spell it as two phrases. In all
other cases, each pair is treated as a single NEAR.

What's left out of a catalog's searches is left to the filter. An OR that's too long is *dealt out*:
its choices are spread over as many searches as it takes. So are those of long groups. Splitting several
parts of one AND multiplies their searches, so that stops at `--max-combinations`, 50 by default, and
the other parts are left out.

If the rewritten search is an AND of ORs, whose choices are words or ANDs of words, nothing is left out
so long as each combination of choices fits, and they number no more than `--max-combinations`.

## Your own abstracts

An abstracts file is a JSON list of records, each with an `id`, a `text` and any `subjects`. Give
`--abstracts` once for each file. They're read in that order, as if their records were one list. Any
other option that takes a value is refused if it's given twice.

In a record's text, `<sub>` and `</sub>` are skipped, so `CO<sub>2</sub>` is CO2. The opening and closing
tags `i`, `b`, `u`, `em`, `strong` and `sup` are each read as a space. A tag may be in any case. Copies
are compared by the words that this leaves, and `--list` still shows the tags.

A heading may be as MEDLINE exports it, such as `*Heart/surgery`. If it isn't in the outline as
written, it loses its stars, and then one `/subheading` at a time from its end, until it is. If it
never is, it stays as written. A star that's inside a name in the outline, as in `HLA-B*57`, is kept.
A heading that's empty or only white space is ignored, so an article with no others has no headings.

Records with exactly the same id, and the same words in the same order, are one article. It has the
first copy's place and text, and the headings of all, and is counted and listed once. `--list` shows
each of its headings once, in the order first met. Records with the same id and no real abstract may
merge, as when both say "[No abstract available]", so different articles need different ids.

## Limits

- Catalogs are taken to read words as this program does. One that stems words, or skips common ones
  that aren't in its `stop_words`, could lose articles under a NOT. One that keeps Crohn's or 2.5 as a
  single word may not find `"crohn s"` or `"2 5"`. The trial can't show either.
- A catalog that takes a star is taken to find every word with that stem. One that stops after so
  many endings could lose articles, and the trial can't show that.
- CO₂ is CO2, but some spellings stay different. CO² isn't CO2, Meißner isn't Meissner, Sjögren isn't
  Sjogren, and Crohn's isn't Crohns. The filter drops the other spelling even if a catalog finds it,
  so list both with OR.
- No other markup is understood, nor is a tag that has spaces or attributes. `<p>` is read as the
  word p and `&lt;` as lt, so either can break a phrase. `p<0.05` is p, 0 and 05. In searches, stop
  words and headings, nothing is a tag.
- A sign that's neither straight after a word nor alone in round brackets after one is only
  punctuation, so `"HER2 -"` and `"HER2(+/-)"` are read as her2.
- A record's heading such as HIV/AIDS is taken for HIV if only HIV is in the outline.
- Copies whose words differ, even by a title or a copyright line, stay separate. So a NOT may shut
  out one of them, while another that lacks its headings is kept.
- Several headings in one string, such as "Heart; Mice", are read as one. A footnote's digit, as in
  aspirin¹, is part of its word, and text with no spaces, such as Chinese, isn't cut into words.
- The searches aren't always the fewest or the narrowest possible. A better split might keep an OR
  that's left out, and a search may be listed twice.
- An exclusion that just fits is kept, even if that costs thousands of searches.
- The trial can take minutes for a broad heading with no plus at `--count 1000000`, or for 2,500 pairs
  on 100,000 records. Thousands of NOTs are slow too.
- A large `--count` can take gigabytes of memory.

## What's proved, and what's tested

### Proved

These are proved for every search, profile and article, once they've been read (src/planning.stet):
- Each catalog's searches find every article that the original does, whatever is under a NOT.
- An article is found by a catalog's searches and passes the filter exactly when the original finds
  it. So the combined results are exact, whichever catalogs hold which articles.
- No search uses an ability in the table that its catalog lacks, or is printed in more characters
  than it allows. Any catalog may be sent `*`.
- No search has one of its catalog's stop words, other than before a star or in a heading.
- Every widening is reported. If a catalog fetches an article that misses a part of the search's
  outermost AND, a widening of that same part lets the article through.
- Each widening is about the search, and its replacement finds at least as much as what it replaces.
- A catalog that has the abilities and the room for the search, and refuses none of its words, gets
  one search, with no widening.
- A catalog fetches just what the table and the rules under "The catalogs" say (src/fallbacks.stet),
  unless a widening gives the length or `--max-combinations` as its reason. With that same exception,
  a NEAR between groups fetches just what its pairs written out would, under NOT too.
- If the search fits once the program has rewritten it for a catalog, it's sent as one search, and
  nothing is widened for length.
- If the rewritten search is just words, phrases and subjects, joined by AND and OR to any depth,
  nothing is widened for length or for `--max-combinations`, so long as each combination of its choices
  fits, and they number no more than that limit.
- However long the search is, its first part isn't widened for length if it's rewritten as a word, a
  phrase, a NEAR, a subject or an OR of those, and each would fit alone. A NEAR's brackets count here,
  and groups count as the OR of their pairs. A phrase that's been cut into an AND isn't covered.

Once each line of the outline has been read as an indent and a heading, it's proved that `[Heading]+`
stands for that heading and all that are below it, at any depth, and no others (src/subjects.stet). A
heading that's in several places brings along what's below it in all of them. So in example/subjects.txt,
`[Myocardial Ischemia]+` includes Cardiogenic Shock, which is written only under Necrosis.

The proofs leave some things out:
- They don't show that a widening's reason was its cause, but only that the catalog has such a lack or
  limit.
- They don't show that the rewritten search is as short as it could be, that the printed text means
  what was worked out, or that the program always finishes.
- They don't cover reading the input, which is where the case of words and stop words is folded.

### Checked on every run

The trial reads the printed searches and filter back, and checks that they keep just the right ones of
that run's abstracts. It shares the program's parser, and takes each subject's headings as given. It
tries a part that several searches repeat just once, which is proved to give the same answer.

### Only tested

These are tested on generated input:
- The printed searches, widenings and filter mean what was worked out, and have brackets wherever
  OR meets another operator. A separate reader and model check that (src/report.tests).
- A search and an outline's lines are read rightly, and different spellings of a heading are matched.
- Text with odd line endings, invisible characters, ligatures or curly quotes is read as it looks,
  or is refused. NOTES.md has the exact rules.
- A plus or minus that ends a word is refused, at its place. The typeset forms are Unicode's dashes
  and a list of other signs.
- Stars, subheadings and the order of an article's copies don't change whether it's found. The proofs
  take an article's words and headings as given.
- Dividing the records among several files, in the same order, changes nothing in the output. Nor
  does adding blank headings to them.
- The seven tags, put around whole words, change neither a record's words nor what it's a copy of.
- Stop words that a search doesn't use, even as stems, change none of its searches or widenings.
- Groups are dealt out with each pair in just one search, if the longest pair fits.
- Each of the trial's two warnings is given just when it's true.
- Multiplying stops at `--max-combinations`.

These are tested only on examples:
- The options, profiles and abstracts are read rightly, and text is cut into the right words.
- A search is refused if it could be read two ways, or has a misplaced star, a bad group or a sign in
  brackets.
- A widening names the lack or limit that caused it, and shows just what was sent in its place.
- Groups are sent as pairs or as an AND, as described above, and pieces and pairs come in order.
- Of a long search's later parts, the right ones are left out. Several choices are packed into one
  search, and the filter is kept short.
- The made-up abstracts try both meeting the search and just missing it.
- The trial stays quick when a search is dealt out.
- The exit codes 0, 2 and 3 are given when they should be.
