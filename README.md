# widen

Rewrites one literature search for catalogs with different abilities. It expands subjects, replaces
what a catalog lacks with something that finds at least as much, and splits a search that's too
long. It prints each catalog's searches, every widening, and one local filter that takes the extra
articles out again. Then it tries all that on made-up abstracts.

Build it with `stet release`, and run:

    out/main example/search.txt --catalogs example/catalogs.json --subjects example/subjects.txt

Part of what that prints:

    Cairn: 2 searches
      1. aspirin AND low AND dose
      2. "acetylsalicylic acid" AND low AND dose
      Widened, because the catalog has no NEAR:
        low NEAR/3 dose  ->  low AND dose

    Trial on 200 abstracts, of which the original search finds 100
                    fetched  kept  lost  extra
      Atlas             100   100     0      0
      Beacon            126   100     0      0
      Cairn             164   100     0      0
      All together      170   100     0      0
      Passed: the filter keeps exactly what the original search finds.

Run every search in its catalog, put all the results together, and keep those that meet the filter.
To filter abstracts of your own, add `--abstracts example/abstracts.json --list`. `--help` has the
other options. The exit code is 0 if the trial passes, 1 if it fails, 2 for bad input, and 3 if the
output couldn't be written.

## The search

| Write | To find |
|-|-|
| `aspirin` | that word, in any case |
| `"heart attack"`, `covid-19` | those words in a row, whatever punctuation is between them |
| `low NEAR/3 "daily dose"` | two words or phrases, in either order, with at most 3 words between |
| `[Heart Diseases]` | articles that are indexed with that subject heading |
| `[Heart Diseases]+` | the same, or with any heading below it |
| `a AND b`, `a OR b` | both, or either. To mix OR with AND or NOT, use brackets, as in `(NOT a) OR b` |
| `a NOT b`, `NOT b` | articles without b. `NOT b AND c` still requires c |
| `*`, as the whole search | every article |

`//` begins a comment. Wildcards such as `vaccin*` are refused.

The subjects file is an outline, with each heading indented by spaces below a broader one. A heading
may appear in several places.

## The catalogs

The catalogs file is a JSON list of profiles. Every catalog has words, AND, OR and brackets, and
lacks any other ability that its profile leaves out.

| Field | Value | Without it |
|-|-|-|
| `name` | any line of text | It's required. |
| `phrases` | `true` | A phrase becomes `NEAR/0` pairs, or else its words. Under NOT, it's left out. |
| `max_near` | the largest n in `NEAR/n` | NEAR becomes AND. Under NOT, it becomes the widest NEAR that there is, or two phrases, or is left out. |
| `subjects` | `"hierarchy"`, or `"headings"` to have `[…]+` expanded | Subjects are left out. |
| `exclusions` | `true` | What's under NOT is left out. |
| `max_length` | the most characters in a search | Nothing is split. |

What's left out of a catalog's searches is left to the filter. A long OR is dealt out over as many
searches as it takes. Splitting several parts of one AND multiplies their searches, so that stops at
`--max-combinations`, 50 by default, and the other parts are left out.

## What's proved, and what's tested

Proved, for every search, profile and article, once the search has been read (src/planning.stet):
- Each catalog's searches find every article that the original does, whatever is under a NOT.
- An article is found by a catalog's searches and passes the filter exactly when the original finds
  it. So the combined results are exact, whichever catalogs hold which articles.
- If a catalog's searches find an article that the original doesn't, one of that catalog's listed
  widenings lets the article through.
- No search uses an ability that its catalog lacks. Which abilities a single phrase, NEAR or subject
  needs is only tested.

Checked on every run, and tested on generated searches, but not proved: each search fits its
catalog's length, and the printed searches and filter, read back, keep just the right abstracts.

Only tested: reading the files, finding the headings below a subject, cutting text into words,
printing the widenings, and that a search isn't widened when the catalog can run it. The searches
aren't always the fewest or the narrowest possible.
