# Top results without scoring everything

`top-results` searches a developer portal's pages. It gives the same ranked scores as the old Python
ranker in legacy/tuned_ranker.py, which scores every page, and it shows one version of each article.

Python still splits the text and weighs the words. The command keeps those weights in blocks of 16
pages, with an upper bound for each word, and never opens a block that can't win.

The Python has been tuned not to repeat its work. It splits a passage once however many versions share
it, works out each distinct weight once for the index, and scores a run of equal versions together. Only
ASCII queries are split without it. legacy/plain_ranker.py is the ranker as it was first written, which
`check` runs.

## Running it
Building needs Python 3.11 or later and a C compiler. Keep top-results.foreign beside the program.

    stet build -o tmp/top-results

The pages are in a file with a line of JSON for each. Pages with the same `article` are versions of
one article. A version looks like `2.10`, `v3` or `2024-06-20`.

    {"article": "guides/refunds", "version": "2.0", "title": "Refund a payment", "text": "Make a full…"}

A line may instead say that an article was withdrawn. That isn't a page, so it changes no score, and a
page with a later version brings the article back. The lines may be in any order.

    {"article": "api/charges", "version": "3.0", "removed": true}

An article that has a removal and no page may be misspelled, so every command warns of it on standard error
before any answer. The first ten are listed with their first lines' numbers, and the rest are counted. That
changes no answer or exit code.

`search` shows the results, the work saved and a comparison with the full scan. `--from` and `--to`
are both included in the range, `-n` is 10 by default, and `--no-compare` leaves out the full scan.

    $ tmp/top-results search sample/pages.jsonl webhook retry --from 2 --to 2.2 -n 2
    #  Score  Article          Version  Title
    1    439  guides/webhooks  2.2      Receive a webhook
    2    182  guides/payouts   2.2      Payouts

    Work saved: 81.2%. Scored 12 of 64 pages, and opened 2 of 4 blocks.
    Full scan: same scores, same pages. It took 0.178ms, and the search took 0.081ms.

An article's *last line* is its page or removal with the highest version in the range, and a page is
*current* if it's that line. Any other result is marked with that line's version.

    $ tmp/top-results search sample/pages.jsonl create a charge -n 2
    #  Score  Article         Version  Title
    1    557  api/charges     1.2      Charges API
    2    219  guides/refunds  1.2      Refund a payment
    #1 was removed in version 3.0.
    #2 is superseded by version 3.1.
    …

With `--current`, only current pages compete. So an article is left out if it was removed, or if its
current page has none of the words.

`--after SCORE:ARTICLE` goes on from a result. Give it the last one shown, with the same words and options.

    $ tmp/top-results search sample/pages.jsonl webhook retry --from 2 --to 2.2 -n 2 --after 182:guides/payouts
    #  Score  Article          Version  Title
    1    154  api/idempotency  2.2      Idempotent requests
    …

The list has the articles whose best page scores less than that, or scores the same and has a later name.
When none is left, it prints `No more results.` Nothing is remembered between requests, so the place needn't
be a real result. The score is from 1 to 2^63 - 1, and the article is everything after the first colon, which
can't be empty.

The table puts a name in double quotes if it begins with `"`, begins or ends with white space, or has a
control character, a direction mark or another that isn't safe to print. Those become `\u` and four hex digits,
and `"` and `\` get a backslash. `--after` reads an article that begins with `"` as a JSON string, so give it the
name just as it's shown, as in `--after '31:"guides/cards\u200e"'`.

Each run weighs and indexes the pages afresh, so a portal should keep one `batch` running. That
replies to the lines of standard input in order as they arrive, and uses every core. A request has a
`query`, and may have `from`, `to`, `top`, `current`, `after` and `compare`. An `after` is null, or looks
like `{"score":182,"article":"guides/payouts"}`. A result's mark follows its `score`,
as `"superseded_by":"3.1"` or `"removed_in":"3.0"`. The verdict is `identical`, `ties_differ` or `mismatch`.

    $ echo '{"query":"declined card","to":"2.0","top":1}' | tmp/top-results batch sample/pages.jsonl
    {"results":[{"article":"api/errors","version":"2.0","title":"Error codes","score":260}],"work":{"pages":64,"pages_scored":8,"blocks":4,"blocks_opened":1},"microseconds":86,"full_scan":{"verdict":"identical","scores":[260],"microseconds":154}}

A running `batch` never looks at the file again, so restart it for new pages. Publish those by writing a new
file and renaming it into place. If a file's size or modification time changes while it's being read, it's
refused as bad input, but not every rewrite can be noticed. One that keeps both isn't, as when the time is put
back or the disk's clock hasn't ticked, and nor is a writer that's paused for the whole read. Pipes aren't checked.

`check` compares the search with the ranker as it was first written, which is given every page whole.
Run it on a log of real searches before a release. It reads requests as `batch` does, compares each
whatever its `compare` says, and prints a line for each. `scores` are the search's. With no requests or no
pages, it prints no reply, says `nothing to check` and which was missing, and exits with 2. Removals aren't pages.

    $ echo '{"query":"declined card","top":2}' | tmp/top-results check sample/pages.jsonl
    {"verdict":"identical","scores":[260,237],"original_scores":[260,237]}

A query can have at most 4,096 bytes of UTF-8, and a longer one is refused as bad input. They're counted
once JSON's escapes are read, and before any normalizing. `search` counts its words joined by single
spaces. Pages have no such limit.

It exits with 1 if a search and its full scan disagree, 2 for bad input, 3 if output was lost, and 4
if the old ranker raised an exception. If Python can't start, it exits with 2. If Python's process is
killed, the next call of it ends the run with 101, and replies that weren't yet printed are lost.

## Speed
`bench/load.py PROGRAM FOLDER` times one `batch` of 200,000 searches on 100,000 made-up pages (116 MB),
with 100 of them compared. On four shared cores it takes 1.2 s, or up to about twice that when the
machine is busy. About 0.5 s of that is starting. It holds 100 MB, of which Python has 47 MB.

On those pages, a query of 4,096 bytes of the commonest words takes the search 0.1 s, and the full scan
up to 1 s. `check` takes 25 s to start and about 0.3 s for an ordinary request, and holds 1.6 GB.

Later replies wait for a compared search, which is slowest the first time that its words come up. These waits
are from slow/long_waits.py, on a machine that takes 2.3 s over the load above. Portal A has 60,000 articles of 20
to 2,000 words, and a changelog of 1,500 versions. Portal B has 1,000 articles of 50 to 5,000 words that grow over
20 versions, and a changelog of 500.

| Portal | Query | First time | Again | `check` |
|-|-|-:|-:|-:|
| A | Five words that are on each line of the changelog | 0.1 s | 0.06 s | 0.2 s |
| A | The five commonest words | 0.6 s | 0.06 s | 0.2 s |
| A | 4,096 bytes of the commonest | 13 s | 9 s | 9 s |
| B | The five commonest words | 0.1 s | 0.01 s | 0.1 s |
| B | 4,096 bytes of the commonest | 3.5 s | 0.9 s | 2.3 s |

A current search costs about what a search of one version does, and a new range needs no preparing. Both
slow down as fewer articles compete, since a block's bound covers all its pages. With nine articles in ten
removed, that batch takes about three times as long.

Going on costs about what one longer list does, since the results up to the place have to be found again.
Ten more take about 0.02 ms after the 10th result, and 0.5 ms after the 1,000th.

These are searches for the top ten, from test/large_portal.py. Half have a range, and all are compared.

| Articles | Versions of each | Pages scored, on average | Median search | Median full scan |
|-:|-:|-:|-:|-:|
| 30,000 | 1 | 3.8% | 0.07 ms | 27 ms |
| 400 | 30 | 1.6% | 0.01 ms | 0.9 ms |
| 2,000 | 50 | 0.2% | 0.04 ms | 10 ms |

The times also compare compiled code with Python, so the share of pages is the fairer measure of
skipping. Starting takes longer, and more memory, the less text a portal's versions share.

## What's proved
The proofs start from the parsed pages and requests, and end at the answer before it's printed. They take
Python's words and weights on trust. So it's proved that skipping changes no score, but it's only tested
that the scores are the old ranker's.

Below, a page *competes* if it's in the range and, in a current search, is current. It *matches* if it
competes and scores above 0.

**Every answer,** in all three commands:
- No article appears twice, and no page is outside the range.
- A current search shows no page that's superseded or removed in the range.
- A result is marked just when it isn't current. The mark is its article's last line, with the version
  spelled as it is on that line.
- A result's score is the sum of the index's weights for the query's words.
- Skipping loses nothing. The list has the best articles in order, each by its best matching page, and it's
  only short if no other article matches. A full scan of the same weights would give the same scores,
  however it broke ties.
- A tie goes to the article whose name comes first, and then to its newest version.
- With `after`, the list has the best of the articles that are past the place. An article is *passed over*
  just when one of its matching pages is at or before the place. Without `after`, none is.
- If you keep going on from each list's last result, the lists come to an end, having shown every matching
  article once. The pages, words, range and `current` have to stay the same, and the article's name has to
  be exact. That the name in `search`'s table is read back exactly is only tested.
- The counts of work never exceed the totals, and follow this rule. A block counts as opened unless its
  bound is 0, or a full list of results beats the best that it could hold. Its competing pages count as
  scored, unless their article has a result that beats that too, whether shown or passed over.

**The comparison,** unless it's off:
- The full scan is asked for the same request, and the answer has what it found.
- The verdict is `identical` just when the two lists are the same.
- It's `ties_differ` only if the scores are the same, and tied articles have changed places or another
  ties for the last place of a full list. If the full scan doesn't list a result, it has to say that this
  very page competes and has that score.
- Any other difference is a `mismatch`. Ties like those never are, unless the full scan repeats an article.

**`check`:**
- Its Python is sent the pages whole and in order, with the removals, and then each request that the
  search answers. The verdict follows the rules above.
- The two lists of scores are the search's and that Python's, and if they differ it's a mismatch.

**The index:**
- A page or removal is refused as a repeat just when that version of that article already has either.
- The index has just the accepted pages, each once, with its own article, version and title. It has every
  removal of an article that has a page, and no other.
- The articles that are picked out for a warning are just those with a removal and no page. Their order,
  their lines' numbers and printing the warnings are only tested.
- The passages that pages are cut into for Python give each page exactly the words of its own title and
  text, each as many times. Here a word is whatever lies between spaces or line feeds.
- The index keeps the weights that Python gave. A word weighs 0 on a page where Python reported no use of
  it. Elsewhere it has Python's weight for that count, that length of page and that number of pages with
  the word.
- No page scores above its block's bound.

The claims start in src/portal.stet, src/library.stet, src/original.stet and src/batch.stet. Their terms
are defined in src/ranking.stet, src/going_on.stet, src/timelines.stet, src/work.stet, src/comparison.stet,
src/indexing.stet and src/wording.stet, and most lemmas are in src/proofs/.

## What's only tested
- **Nothing is proved about the Python,** or about packing the pages, removals, passages and questions
  into the bytes that it's sent. So that the scores are the old ranker's, and that no removal changes
  one, still rests on tests, and on `check`. On generated portals, the scripts compare each reply's
  results, marks, counts of work and full scan with a model that gives legacy/plain_ranker.py the whole
  pages.
- That each full scan finds the right pages current, goes on from the right place, and reports the right
  score and range for a page that it doesn't list, but nothing for an article that it passed over.
  test/planted_bugs.py also edits the built program's Python, and expects to be told of a mismatch.
  The ranker as first written knows nothing of `current` or `after`, so src/ranker.py adds those for `check`.
- That on 100,000 pages, the median current search takes less than twice what one of a single version does.
- That the tuned full scan is never many times slower than the ranker as first written. That's tried on
  portals with long pages, growing pages and changelogs.
- That Python's words never reach across a space or a line feed is tried with every Unicode character.
- That a bound is as tight as it should be. A loose one would only save less work.
- Reading lines, parsing pages, removals, requests, versions and `after`, splitting queries into words, and
  passing each line and request on to the proved code. That includes keeping the file's order for `check`.
- That going on from `search`'s table reaches every article once. That's tried on generated names, and
  every Unicode character is read back from the table.
- That `check` never passes without comparing a request on some pages.
- That a file that changes while it's being read is refused. It's overwritten, and renamed over, before each
  file operation of a simulated run.
- That a query is refused just when it's over the limit, and that a search for one at the limit takes
  less time than starting does.
- Printing an answer and its marks, that `batch` and `check` reply to every line in order, the exit codes,
  and that a run ends without a crash.

## What's checked as it runs
Every search is checked against the full scan, unless you turn the comparison off. The full scan counts
and weighs the query's words for itself, works out which pages are current, and never reads the index.
Both start from Python's one split of the passages, so it takes `check` to notice a mistake in sending or
splitting those. All that `check`'s ranker shares with the search is the parsing of the file and the
requests. Neither comparison looks at the marks.

The proofs also rely on Python listing each word once, with its uses in order. That's checked while the
index is built, and the run stops if it isn't so.
