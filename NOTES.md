# Notes

## Open questions about the spec
None.

## Rules that must always hold
1. I get exactly the scores that the old ranker gives, in the same order. Only tied articles may differ.
2. I never see an article twice, through different versions. While the pages don't change, that holds
   from one list to the next too.
3. I never see a page outside the version range that I chose.
4. Skipping never hides a page that should have won, and never leaves my list short.
5. If the search and the full scan ever disagree, I'm told so.
6. A page is shown with its own article, version and title, and is scored on its own words.
7. `check` passes only scores that the ranker as first written gives on my whole pages.
8. A page is never called a tie unless it truly ties. If the full scan's list lacks it, that full scan
   itself has to give that very page that score, and find it in the range. In a current search, it has
   to find it current too, and with `after`, find its article past the place.
9. A current search shows just the best current pages, with the old ranker's scores, and never a
   superseded or removed one.
10. A result is marked exactly when it isn't current in my range, and its mark is true.
11. Removals never change a page's score.
12. If I keep going on from each list's last result, and the pages don't change, I reach every article
    that matches my search. That holds for a name as `search`'s table shows it, too.
13. A request without `after` starts at the best result, and is no slower for `after` being there.
14. If a removal does nothing because its article has no page, I'm warned before any answer.
15. `check` never passes without comparing a request on some pages.
16. I'm never answered from a file whose size or modification time changed while it was being read.

## Other rules
- `search` and `batch` may use the tuned Python, and compare with its full scan. The ranker as first
  written stays unchanged, and in one copy.
- `check` gives that ranker every page whole, in the file's order, and nothing from the passages, the
  index or the tuned ranker. It compares every request, whatever its `compare` says.
- `check` has no requests only if its input is empty. A log of blank lines has bad requests, so it fails
  too, but with a reply to each. With no pages, it waits for its input to begin or end, to say if both are missing.
- Each full scan is told of the removals, and works out for itself which pages are current.
- With `after`, an article stands where its best competing page does. If that's at or before the place,
  the whole article is passed over, even if another of its versions scores below the place.
- Each full scan also goes by names to tell which tied articles are past the place, and then lists those in
  its own order.
- Going on does the work of one list that's long enough to hold the results that are passed over too.
- The article in `after` can be any UTF-8 but the empty text, even one that no article could be called.
  Its score is written in digits alone, so `+40` and `40.0` are refused.
- U+10FE80 to U+10FEFF aren't safe to print, and don't fit in four hex digits, so a quoted name has a
  surrogate pair for each. `--after` refuses half of a pair, and allows JSON's white space after the last quote.
- With `--after`, any empty list is `No more results.`, even if no page matches at all.
- On 100,000 pages, a current search should cost about what a search of one version does, even if the
  range changes with every request.
- A compared search for five words should take well under a second, even the first time, and even with a
  long changelog. The longest query should take about what `check` does, which can be several seconds.
- `check` says `ties_differ` or `identical` by the original's order, which gives a tie to the newer page
  and then to the first in the file. So the verdict on a tie may not be the one that `batch` gives.
- The index isn't saved. Each run builds its own, from the pages as they were when it started.
- A word is a run of letters and digits, in any case, so `payment_intent` is two words. There's no
  stemming: `refund` doesn't find `refunds`.
- Other languages are split as the old ranker splits them, since the scores have to stay its own. So
  Hindi falls into fragments, `iptal` doesn't find `İptal`, and `支付` doesn't find `支付失败`.
- A page matches if it has any of the query's words. A word that's repeated in a query counts once.
- A query that isn't UTF-8 is refused. So is one that's over README.md's limit, even if it isn't to be
  compared. `search` refuses it before reading any page.
- A weight is BM25's, in hundredths, rounded up. A word in the title counts as three in the text.
- Weights come from all the pages, so choosing a range never changes a page's score.
- A version is whole numbers between dots or dashes, and versions are compared number by number. `2` is
  `2.0`, so a range that ends at `2` leaves out `2.1`.
- A version such as `2.0-beta` is refused. So is a number that doesn't fit in 63 bits, and a version in
  JSON that isn't in quotes.
- Unless the search is a current one, an article's best-scoring version in the range is shown, even if a
  newer one exists. Of versions that tie, it's the newest.
- A mark names the article's last line in the range, and not the next one. So a page that was removed and
  then brought back is marked as superseded.
- Articles' names are compared exactly, so `Refunds` and `refunds` are two articles.
- Half of a surrogate pair in a title or a text is read as U+FFFD. An article's name can have neither.
- Tied articles are in the order of their names, by code point. The old ranker puts the one with the newer
  page first.
- One bad line stops the run. So does a second line, page or removal, for one version of an article.
  Blank lines and other fields in the pages' file are passed over.
- A removal can't have a `title` or a `text`, even an empty or a null one. Neither `removed` nor
  `current` can be null.
- A range that starts after it ends is refused. A `from` or `to` that's null leaves that end open.
- If an option such as `--to` is repeated, the last counts. A request that repeats a field is refused.
- A batch replies to a bad request, including a blank line or an unknown field, with `{"error":…}`
  and carries on. At the end it exits with 2, or with 1 if there was also a mismatch.
- Work saved is the share of all the pages that weren't scored, including those outside the range,
  since the old ranker scores those too. A block's weights are added up side by side, but only its
  pages that could still be shown count as scored. In a current search, those are all current.
- Full scans run one at a time, so in a batch the time that's reported for one includes any wait for
  its turn.
