# Notes

## Open questions about the spec
None.

## Rules that must always hold
1. I get exactly the scores that the original ranker gives, in the same order, so skipping never hides a
   page that should have won, and never leaves my list short. Only tied articles may differ.
2. I never see an article twice, through different versions. While the pages don't change, that holds
   from one list to the next too.
3. I never see a page outside the version range that I chose.
4. A page is shown with its own article, version and title, and is scored on its own words. Neither my
   range nor any removal changes its score.
5. A current search shows just the best current pages, and never a superseded or removed one.
6. A result is marked exactly when it isn't current in my range, and its mark is true.
7. If I start without a bookmark and keep going on from each list's last result, and the pages don't
   change, I reach every article that matches my search, from the best one down. That holds for a name as
   `search`'s table shows it, too.
8. If the search and a full scan ever disagree, I'm told so. A page is never called a tie unless it truly
   ties. If the full scan's list lacks it, that full scan itself has to give that very page that score, and
   find it in the range. In a current search, it has to find it current too, and with a bookmark, find its
   article past that.
9. `check` passes only if it has compared a request on some pages, and only scores that the original
   ranker gives on my whole pages.
10. If a removal does nothing because its article has no page, I'm warned before any answer.
11. I'm never answered from a file whose size or modification time changed while it was being read.

## Other rules
**Words and scores**
- A word is a run of letters and digits, in any case, so `payment_intent` is two words. There's no
  stemming: `refund` doesn't find `refunds`. Other languages are split in the same way, since the scores
  have to stay the original ranker's. So Hindi falls into fragments, `iptal` doesn't find `İptal`, and
  `支付` doesn't find `支付失败`.
- A word that's repeated in a query counts once.
- A weight is BM25's, in hundredths, rounded up, and is worked out from all the pages. A word in the title
  counts as three in the text.

**Versions**
- A version is whole numbers between dots or dashes, and versions are compared number by number. `2` is
  `2.0`, so a range that ends at `2` leaves out `2.1`.
- A version such as `2.0-beta` is refused. So is a number that doesn't fit in 63 bits, and a version in
  JSON that isn't in quotes.
- A range that starts after it ends is refused. A `from` or `to` that's null leaves that end open.
- A page that was removed and then brought back is marked as superseded, since a mark names the article's
  last line in the range, and not the next one.

**The file of pages**
- One bad line stops the run. So does a second line, page or removal, for one version of an article.
  Blank lines and other fields are passed over.
- A removal can't have a `title` or a `text`, even an empty or a null one. `removed` can't be null.
- Articles' names are compared exactly, and ordered by code point. So `Refunds` and `refunds` are two articles.
- Half of a surrogate pair in a title or a text is read as U+FFFD. An article's name can have neither.

**Requests**
- A query that isn't UTF-8 is refused. The limit on its size holds even if it isn't to be compared, and
  `search` applies it before reading any page.
- If an option such as `--to` is repeated, the last counts. A request that repeats a field is refused, and
  so is one whose `current` is null.
- `batch` and `check` reply to a bad request, including a blank line or an unknown field, with
  `{"error":…}` and carry on. At the end they exit with 2, or with 1 if there was also a mismatch.
- `check` has no requests only if its input is empty, so a log of blank lines gets a reply to each. With no
  pages, it waits for its input to begin or end, to say if both are missing.

**Going on**
- A bookmark's article can be any UTF-8 but the empty text, even one that no article could be called.
  Its score is written in digits alone, so `+40` and `40.0` are refused.
- U+10FE80 to U+10FEFF aren't safe to print, and don't fit in four hex digits, so a quoted name has a
  surrogate pair for each. `--after` refuses half of a pair, and allows JSON's white space after the last quote.
- With `--after`, any empty list is `No more results.`, even if no page matches at all.

**Comparisons and work**
- Both full scans give a tie to the newer page. After that, the tuned ranker goes by the article's name, and
  the original by the file's order. So `check`'s verdict on a tie may not be the one that `batch` gives.
- Each full scan goes by names to tell which tied articles are past a bookmark, and then lists those in
  its own order.
- Full scans run one at a time, so in a batch the time that's reported for one includes any wait for
  its turn.
- A compared search for five words should take well under a second, even the first time, and even with a
  long changelog. The longest query should take about what `check` does.
- Work saved is the share of all the pages that weren't scored, including those outside the range,
  since a full scan scores those too.
