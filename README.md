# Top results without scoring everything

`top-results` searches the pages of a developer portal, which keeps many versions of each article. It lists
the articles that best match some words, and shows one version of each.

The portal used to be searched by Python code that scores every page for every search, which gets slower as
old versions pile up. This program gives the same scores, but it skips the pages that can't win.

## A first search
Building needs Stet, Python 3.11 or later and a C compiler. From the top of the project, build the program
and search the sample portal for the best two articles in versions 2 to 2.2.

    stet build -o tmp/top-results
    tmp/top-results search sample/pages.jsonl webhook retry --from 2 --to 2.2 -n 2 --no-compare

The search prints this.

    #  Score  Article          Version  Title
    1    439  guides/webhooks  2.2      Receive a webhook
    2    182  guides/payouts   2.2      Payouts

    Work saved: 81.2%. Scored 12 of 64 pages, and opened 2 of 4 blocks.

If you move the program, keep the folder top-results.foreign beside it, since that holds its Python.

## How it works
A *page* is one version of an article. Each word on a page has a whole-number *weight*, and a page's *score* is
the sum of its weights for the words that you search for, which are the *query*.

As it starts, the program builds an *index*, which keeps the weights in *blocks* of 16 pages. For each word, a
block also has a *bound*, which is the word's highest weight on any of its pages. A search opens a block only if
its bounds add up to enough to win. The *work saved* is the share of the pages that it didn't have to score.

The Python code is called a *ranker*, and a search in which it scores every page is a *full scan*. There are
two rankers, and the spec and the program's messages call either one "the old ranker".
- The *original ranker*, legacy/plain_ranker.py, is the portal's code as it was first written. It defines the
  right scores, so it's never changed or copied.
- The *tuned ranker*, legacy/tuned_ranker.py, gives the same answers without repeating its work. It splits the
  pages into words and weighs them for the index. It also splits any query that isn't all ASCII.

## The file of pages
The file has a line of JSON for each page, in any order. Pages with the same `article` are versions of one
article. A version looks like `2.10`, `v3` or `2024-06-20`.

    {"article": "guides/refunds", "version": "2.0", "title": "Refund a payment", "text": "Make a full refund."}

A line may instead be a *removal*, which says that an article was withdrawn. That isn't a page, so it changes no
score, and a page with a later version brings the article back.

    {"article": "api/charges", "version": "3.0", "removed": true}

## Searching
`search PAGES WORDS` lists the best articles that have any of the words. Each is shown by its best-scoring
page, even if it has a newer one. A tie goes to the article whose name comes first, and then to its newest version.

| Option | What it does |
|-|-|
| `--from VERSION`, `--to VERSION` | These set the *range* of versions to search, which includes both ends. |
| `-n N` | This is how many articles to show, and is 10 by default. |
| `--no-compare` | This turns off the comparison that's described next. |
| `--current` | This leaves out pages that are out of date, as described below. |
| `--after SCORE:ARTICLE` | This goes on from an earlier result, as described below. |

Unless you turn it off, each search is compared with the tuned ranker's full scan. One more line then gives the
time that each took, and the *verdict*. That says that both found the same pages, or that only tied articles
differ, or that there's a mismatch.

### Pages that are out of date
An article's *last line* is its page or removal with the highest version in the range, and a page is *current* if
it's that line. Any other result has a *mark* below the table, which gives that line's version.

    $ tmp/top-results search sample/pages.jsonl create a charge -n 2 --no-compare
    #  Score  Article         Version  Title
    1    557  api/charges     1.2      Charges API
    2    219  guides/refunds  1.2      Refund a payment
    #1 was removed in version 3.0.
    #2 is superseded by version 3.1.

    Work saved: 50.0%. Scored 32 of 64 pages, and opened 2 of 4 blocks.

A *current search*, with `--current`, looks only at current pages. So an article is left out if it was removed, or
if its current page has none of the words.

### Going on to the next results
A *bookmark* is a score and an article's name. To see more of the first search, repeat it with its last result
as the bookmark.

    $ tmp/top-results search sample/pages.jsonl webhook retry --from 2 --to 2.2 -n 2 --no-compare --after 182:guides/payouts
    #  Score  Article          Version  Title
    1    154  api/idempotency  2.2      Idempotent requests

    Work saved: 57.8%. Scored 27 of 64 pages, and opened 4 of 4 blocks.

The list has the articles whose best page scores less than the bookmark, or scores the same and has a later name.
When none is left, it prints `No more results.` Nothing is remembered between searches, so a bookmark needn't be
a real result.

## Answering a portal's searches with `batch`
The index isn't saved, so a portal should keep one `batch` running. That reads a *request* from each line of
standard input, replies to them in order as they arrive, and uses every core. The times in a reply will vary.

    $ echo '{"query":"declined card","to":"2.0","top":1}' | tmp/top-results batch sample/pages.jsonl
    {"results":[{"article":"api/errors","version":"2.0","title":"Error codes","score":260}],"work":{"pages":64,"pages_scored":8,"blocks":4,"blocks_opened":1},"microseconds":86,"full_scan":{"verdict":"identical","scores":[260],"microseconds":154}}

A request has a `query`, and may have `from`, `to`, `top`, `current`, `after` and `compare`, which match the options
above. An `after` is null, or looks like `{"score":182,"article":"guides/payouts"}`. In a reply, a result's mark
follows its `score`, as `"superseded_by":"3.1"` or `"removed_in":"3.0"`. The verdict is `identical`, `ties_differ`
or `mismatch`.

A running `batch` never looks at the file again. To publish new pages, write a new file, rename it into place and
restart the program.

## Checking a release with `check`
`check` compares the search with the original ranker, which is given every page whole. Run it on a log of real
searches before a release. It reads requests as `batch` does, compares each whatever its `compare` says, and prints
a line for each. `scores` are the search's.

    $ echo '{"query":"declined card","top":2}' | tmp/top-results check sample/pages.jsonl
    {"verdict":"identical","scores":[260,237],"original_scores":[260,237]}

## Exit codes
| Code | When it's used |
|-:|-|
| 1 | A search and its full scan disagree. |
| 2 | The input is bad, or Python can't start. |
| 3 | Some output was lost. |
| 4 | A ranker raised an exception. |
| 101 | Python's process was killed, which is noticed at the next call of it. Replies that weren't yet printed are lost. |

## Limits and unusual input
- A query can have at most 4,096 bytes of UTF-8, and a longer one is refused as bad input. They're counted once
  JSON's escapes are read, and before any normalizing. `search` counts its words joined by single spaces. Pages
  have no such limit.
- A blank article name is refused.
- An article that has a removal and no page may be misspelled, so every command warns of it on standard error
  before any answer. The first ten are listed with their first lines' numbers, and the rest are counted. That
  changes no answer or exit code.
- A bookmark's score is from 1 to 2^63 - 1. In `--after`, the article is everything after the first colon, which
  can't be empty.
- The table puts a name in double quotes if it begins with `"`, begins or ends with white space, or has a control
  character, a direction mark or another that isn't safe to print. Those become `\u` and four hex digits, and `"`
  and `\` get a backslash. `--after` reads an article that begins with `"` as a JSON string, so give it the name
  just as it's shown, as in `--after '31:"guides/cards\u200e"'`.
- If a file's size or modification time changes while it's being read, it's refused as bad input. A rewrite that
  keeps both isn't noticed, as when the time is put back or the disk's clock hasn't ticked. Nor is a writer that's
  paused for the whole read. Pipes aren't checked.
- With no requests or no pages, `check` prints no reply, says `nothing to check` and which was missing, and exits
  with 2.

NOTES.md has the finer rules for words, versions and bad input.

## Speed
`bench/load.py PROGRAM FOLDER` times one `batch` of 200,000 searches on 100,000 made-up pages (116 MB),
with 100 of them compared. On four shared cores it takes 1.2 s, or up to about twice that when the
machine is busy. About 0.5 s of that is starting. It holds 100 MB, of which Python has 47 MB.

On those pages, a query of 4,096 bytes of the commonest words takes the search 0.1 s, and the full scan
up to 1 s. `check` takes 25 s to start and about 0.3 s for an ordinary request, and holds 1.6 GB.

Later replies wait for a compared search, which is slowest the first time that its words come up. These waits
are from slow/long_waits.py, on a machine that takes 2.3 s over the load above. Portal A has 60,000 articles of 20
to 2,000 words, and a changelog of 1,500 versions. Portal B has 1,000 articles of 50 to 5,000 words that grow over
20 versions, and a changelog of 500.

| Portal | Query | First time | Again | `check` |
|-|-|-:|-:|-:|
| A | Five words that are on each line of the changelog | 0.1 s | 0.06 s | 0.2 s |
| A | The five commonest words | 0.6 s | 0.06 s | 0.2 s |
| A | 4,096 bytes of the commonest | 13 s | 9 s | 9 s |
| B | The five commonest words | 0.1 s | 0.01 s | 0.1 s |
| B | 4,096 bytes of the commonest | 3.5 s | 0.9 s | 2.3 s |

A current search costs about what a search of one version does, and a new range needs no preparing. Both
slow down as fewer articles can be shown, since a block's bound covers all its pages. With nine articles in
ten removed, that batch takes about three times as long.

Going on costs about what one longer list does, since the results up to the bookmark have to be found again.
Ten more take about 0.02 ms after the 10th result, and 0.5 ms after the 1,000th.

These are searches for the top ten, from test/large_portal.py. Half have a range, and all are compared.

| Articles | Versions of each | Pages scored, on average | Median search | Median full scan |
|-:|-:|-:|-:|-:|
| 30,000 | 1 | 3.8% | 0.07 ms | 27 ms |
| 400 | 30 | 1.6% | 0.01 ms | 0.9 ms |
| 2,000 | 50 | 0.2% | 0.04 ms | 10 ms |

The times also compare compiled code with Python, so the share of pages is the fairer measure of
skipping.

Starting is quick because pages are cut into *passages*, which are pieces of text that several versions may share,
and the tuned ranker splits each passage only once. So starting takes longer, and more memory, the less text a
portal's versions share. A version number in each page's header and footer defeats the sharing. On 60,000 pages of
600 words, it took starting from 0.3 s to 4 s, and the larger process from 47 MB to 343 MB.

## What's proved
The proofs start from the parsed pages and requests, and end at the answer before it's printed. They take
Python's words and weights on trust. So it's proved that skipping changes no score, but it's only tested
that the scores are the original ranker's.

Below, a page *competes* if it's in the range and, in a current search, is current. It *matches* if it
competes and scores above 0.

### Every answer, in all three commands
- No article appears twice, and no page is outside the range.
- A current search shows no page that's superseded or removed in the range.
- A result is marked just when it isn't current. The mark is its article's last line, with the version
  spelled as it is on that line.
- A result's score is the sum of the index's weights for the query's words.
- Skipping loses nothing. The list has the best articles in order, each by its best matching page, and it's
  only short if no other article matches. A full scan of the same weights would give the same scores,
  however it broke ties.
- A tie goes to the article whose name comes first, and then to its newest version.
- With a bookmark, the list has the best of the articles that are past the bookmark. An article is *passed
  over* just when one of its matching pages is at or before the bookmark. Without one, none is.
- If you keep going on from each list's last result, the lists come to an end, having shown every matching
  article once. The pages, words, range and `current` have to stay the same, and the article's name has to
  be exact. That the name in `search`'s table is read back exactly is only tested.
- The counts of work never exceed the totals, and follow this rule. A block counts as opened unless its
  bound is 0, or a full list of results beats the best that it could hold. Its competing pages count as
  scored, unless their article has a result that beats that too, whether shown or passed over.

### The comparison, unless it's off
- The full scan is asked for the same request, and the answer has what it found.
- The verdict is `identical` just when the two lists are the same.
- It's `ties_differ` only if the scores are the same, and tied articles have changed places or another
  ties for the last place of a full list. If the full scan doesn't list a result, it has to say that this
  very page competes and has that score.
- Any other difference is a `mismatch`. Ties like those never are, unless the full scan repeats an article.

### `check`
- The original ranker is sent the pages whole and in order, with the removals, and then each request
  that the search answers. The verdict follows the rules above.
- The two lists of scores are the search's and that ranker's, and if they differ it's a mismatch.

### The index
- A page or removal is refused as a repeat just when that version of that article already has either.
- The index has just the accepted pages, each once, with its own article, version and title. It has every
  removal of an article that has a page, and no other.
- The articles that are picked out for a warning are just those with a removal and no page. Their order,
  their lines' numbers and printing the warnings are only tested.
- The passages give each page exactly the words of its own title and text, each as many times.
  Here a word is whatever lies between spaces or line feeds.
- The index keeps the weights that Python gave. A word weighs 0 on a page where Python reported no use of
  it. Elsewhere it has Python's weight for that count, that length of page and that number of pages with
  the word.
- No page scores above its block's bound.

## What's only tested
Nothing is proved about the Python, or about packing the pages, removals, passages and questions into the bytes
that it's sent. So it rests on tests, and on `check`, that the scores are the original ranker's and that no removal
changes one. On generated portals, the scripts compare each reply's results, marks, counts of work and full scan
with a slow model that gives the original ranker the whole pages.

These things are also tested, and not proved.
- Each full scan finds the right pages current and goes on from the right bookmark. It reports the right score and
  range for a page that it doesn't list, but nothing for an article that it passed over. The original ranker knows
  nothing of `current` or `after`, so src/ranker.py adds those for `check`.
- When test/planted_bugs.py puts bugs in the built program's Python, the program reports a mismatch.
- Lines are read, pages, removals, requests, versions and bookmarks are parsed, and queries are split into words
  correctly. Each line and request is passed on to the proved code, and `check` keeps the file's order.
- Answers and marks are printed correctly, `batch` and `check` reply to every line in order, the exit codes are
  right, and a run ends without a crash.
- Python's words never reach across a space or a line feed. That's tried with every Unicode character.
- A bound is as tight as it should be. A loose one would only save less work.
- Going on from `search`'s table reaches every article once. That's tried on generated names, and every Unicode
  character is read back from the table.
- `check` never passes without comparing a request on some pages.
- A file that changes while it's being read is refused. It's overwritten, and renamed over, before each file
  operation of a simulated run.
- A query is refused just when it's over the limit, and a search for one at the limit takes less time than
  starting does.
- On 100,000 pages, the median current search takes less than twice what one of a single version does, though the
  range changes with every request.
- The tuned ranker's full scan is never many times slower than the original's. That's tried on portals with long
  pages, growing pages and changelogs.

## What's checked as it runs
Every search is checked against a full scan, unless you turn the comparison off. The tuned ranker's full scan
counts and weighs the query's words for itself, and never reads the index. But both start from that ranker's one
split of the passages, so it takes `check` to notice a mistake in sending or splitting those. All that the original
ranker shares with the search is the parsing of the file and the requests. Each full scan is told of the removals,
and works out for itself which pages are current. Neither comparison looks at the marks.

The proofs also rely on Python listing each word once, with its uses in order. That's checked while the
index is built, and the run stops if it isn't so.

## Finding your way in the code
- src/main.stet is the command line, src/loading.stet reads the file, and src/batch.stet replies to requests.
- src/portal.stet answers one request, by the search in src/fast_search.stet. A query whose scores might not fit in
  16 bits goes to src/fallback_search.stet.
- src/ranker.stet and src/ranker.py call the two rankers.
- The claims start in src/portal.stet, src/library.stet, src/original.stet and src/batch.stet. Their terms are
  defined in src/requests.stet, src/ranking.stet, src/going_on.stet, src/timelines.stet, src/work.stet,
  src/comparison.stet, src/indexing.stet and src/wording.stet, and most lemmas are in src/proofs/.
- A module's tests are beside it, and those of whole commands are in src/end_to_end/. The scripts in test/ try the
  built program and the rankers, with the helpers in test/support/.

`stet prove --thorough` proves the claims, and `stet test --thorough --scripts` runs the tests and those scripts.
