# Top results without scoring everything

`top-results` searches a developer portal's pages. It gives the same ranked scores as the old Python
ranker in legacy/old_ranker.py, which scores every page, and it shows one version of each article.

Python still splits the text and weighs the words. The command keeps those weights in blocks of 16
pages, with an upper bound for each word, and never opens a block that can't win.

## Running it
Building needs Python 3.11 or later and a C compiler. Keep top-results.foreign beside the program.

    stet build -o tmp/top-results

The pages are in a file with a line of JSON for each. Pages with the same `article` are versions of
one article. A version looks like `2.10`, `v3` or `2024-06-20`.

    {"article": "guides/refunds", "version": "2.0", "title": "Refund a payment", "text": "Make a full…"}

`search` shows the results, the work saved and a comparison with the full scan. `--from` and `--to`
are both included in the range, `-n` is 10 by default, and `--no-compare` leaves out the full scan.

    $ tmp/top-results search sample/pages.jsonl webhook retry --from 2 --to 2.2 -n 2
    #  Score  Article          Version  Title
    1    439  guides/webhooks  2.2      Receive a webhook
    2    182  guides/payouts   2.2      Payouts

    Work saved: 81.2%. Scored 12 of 64 pages, and opened 2 of 4 blocks.
    Full scan: same scores, same pages. It took 0.178ms, and the search took 0.081ms.

Each run weighs and indexes the pages afresh, so a portal should keep one `batch` running. That
replies to each line of standard input as it arrives. A request has a `query`, and may have `from`,
`to`, `top` and `compare`. The verdict is `identical`, `ties_differ` or `mismatch`.

    $ echo '{"query":"declined card","to":"2.0","top":1}' | tmp/top-results batch sample/pages.jsonl
    {"results":[{"article":"api/errors","version":"2.0","title":"Error codes","score":260}],"work":{"pages":64,"pages_scored":8,"blocks":4,"blocks_opened":1},"microseconds":86,"full_scan":{"verdict":"identical","scores":[260],"microseconds":154}}

It exits with 1 if a search and its full scan disagree, 2 for bad input, 3 if output was lost, and 4
if the old ranker failed.

## Speed
These are searches for the top ten on made-up portals, from test/large_portal.py. Half have a range.

| Articles | Versions of each | Pages scored, on average | Median search | Median full scan |
|-:|-:|-:|-:|-:|
| 30,000 | 1 | 3.8% | 0.3 ms | 51 ms |
| 400 | 30 | 1.6% | 0.2 ms | 22 ms |
| 2,000 | 50 | 0.2% | 0.4 ms | 168 ms |

The times also compare compiled code with Python, so the share of pages is the fairer measure of
skipping. Starting on 100,000 pages (116 MB) takes 24 s and 1.3 GB, mostly in Python.

## What's proved
For any pages, weights, words and range, whenever a search returns:
- No article appears twice, and no page is outside the range.
- The index keeps exactly the weights that it's given, and no page scores above its block's bound.
- Skipping loses nothing. Each result has its true score, and is the best page in the range among the
  articles that aren't above it. The list is only short if no matching article is left.
- Any two lists like that have the same scores, however they break ties.

The comparison is proved never to pass two lists whose scores differ.

## What's only tested
Nothing is proved about the Python. That its full scan returns such a list, and so has the search's
scores, is tested on generated portals, and checked on every search unless you turn the comparison off.

These are only tested too: passing the weights and words from Python to the index, reading pages,
requests and versions, preferring the newest of tied versions, the rest of the comparison, the counts
of work saved, printing, and that a search ends without a crash.
