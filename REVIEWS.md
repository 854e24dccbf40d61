# Reviews

## 2027-01-08, of c0eabfd
I found one bug. It's in going on from what `search` prints, and it takes an unusual article name.
I saw no wrong score, order, range or mark, and no wrong answer from `batch` or `check`.

### Bug: going on from the last result shown can repeat it forever, or miss articles
The pages are these two lines. The first name ends in a left-to-right mark, which is invisible and
often comes along with pasted text.

    {"article":"guides/cards\u200e","version":"1","title":"Card","text":"card"}
    {"article":"guides/payouts","version":"1","title":"Card","text":"card"}

Run `search PAGES card -n 1`, and then run it with `--after` and the score and article that it printed.

The right answer is `guides/payouts`, with 31. README.md says to give `--after` "the last one shown". The
ticket, and rules 2 and 12 in NOTES.md, say that this reaches every matching article, each once.

| The first name, in JSON | `search` shows | Going on from that gives |
|-|-|-|
| `"guides/cards\u200e"` | `31  guides/cards` | `guides/cards` again, every time, so `guides/payouts` is never reached |
| `"guides\tcards"` | `31  guides�cards` | `No more results.`, so `guides/payouts` is missed |

Each run exits with 0, and going on says `Full scan: same scores, same pages.` Hebrew names with a
right-to-left mark (U+200F) go round in circles too. A name that ends in a space repeats in the same
way, since the space can't be told from the table's padding. `batch` goes on rightly from the true names.

### For the owner to decide
I saw each of these, and don't count them as bugs.
1. **A running `batch` doesn't notice new pages.** I replaced the file with one that removes an article,
   and a current search still showed it, unmarked, with a passing verdict. README.md advises keeping one
   `batch` running, and NOTES.md says that the index "can't be stale". Neither says to restart it.
2. **A compared search can take far more than the second that NOTES.md accepts.** It happens where pages
   have many different lengths, the first time that a common word is searched for. Later replies wait
   for it. My portal had 20,500 pages (147 MB): 1,000 articles of very mixed lengths that grow over 20
   versions, and a changelog that gains 100 words in each of 500. This machine took 2.3 s for README.md's
   1.2 s load.

   | Query | Search | Full scan, first time | Second time | Ranker as first written |
   |-|-:|-:|-:|-:|
   | The five commonest words | under 1 ms | 2.8 s | 0.01 s | 0.09 s |
   | 4,096 bytes of the commonest | 0.07 s | 15 s | 2.2 s | 1.7 s |

   Every run of `search` is a first time, so there the full scan's time also flatters the search.
3. **If Python is killed, `batch` seems well until it next needs it.** An uncompared search for `card` was
   answered. One for `café` then ended the run with 101, and got no reply.
4. **Some bad values of `after` get a message that doesn't name it,** though the ticket asks for that.
   `"score":+40` and `"score":0182` get `must be JSON, but has a syntax error at byte 44`, and an article
   that isn't UTF-8 gets `must be JSON in UTF-8`. Those lines aren't JSON at all.
5. **Some languages are searched badly, as NOTES.md says.** `支付` doesn't find `支付失败`, `iptal` doesn't
   find `İptal`, and the fragment `गत` finds `भुगतान`.

### What I tried
- Going on to the end of 3,000 searches on 300 random portals, through a live `batch`, against my own
  model on legacy/plain_ranker.py's weights. They had ties, odd names, removals, ranges, current searches,
  a few scores over 65,535, requests written in two pieces, and runs on one core. A sample went through
  `check` too. I also ran test/odd_portals.py on 300 portals.
- The 100,000-page load, and going on through 2,000 results there, which equaled one long list.
- `batch` and `check` on extreme portals: 100,000 versions of one article, in order and shuffled; 100,000
  pages that all tie; 3 million distinct words; a page of 20 million words; and Chinese with no spaces.
- About 50 edge cases of `after` and the other options, and pages with repeated fields, bad UTF-8, byte
  order marks, terminal escapes, no words, and one version under two spellings.
- A file that's empty, cut short, replaced, linked or a pipe; `batch` piped into itself; closed input; a
  full disk; and stray Python files and settings. Over 90,000 requests, the command's own memory didn't grow.

## 2027-01-08, of 1d5a177
I looked where the review above didn't, and found no new bug. The code hasn't changed since, so that
review's bug is still there.

### For the owner to decide
I saw each of these, and don't count them as bugs.
1. **A removal that names no article is dropped without a word.** With these two lines, `search PAGES card
   --current` shows `api/charges` unmarked, and `check` says `identical`. A space at the name's end does the
   same. NOTES.md says that names are compared exactly, but one slip keeps a withdrawn article on show.

       {"article":"api/charges","version":"1","title":"Charges","text":"charge a card"}
       {"article":"api/Charges","version":"2","removed":true}

2. **`check` passes when it has checked nothing.** With an empty log, it prints nothing and exits with 0.
   With an empty file of pages, a request is `identical`. README.md advises running it before a release,
   so a failed export of either would pass.
3. **A slow full scan isn't always just the first one,** which adds to item 2 above. NOTES.md accepts a
   second. Portal A has 60,000 articles, and a changelog that gains a line in each of 1,500 versions (192 MB).
   Each line has the five words below. Portal B has Python's own library as its text: 1,762 files, edited
   over 20 versions (689 MB).

   | Portal | Query | Search | Full scan, first time | Second time | Ranker as first written |
   |-|-|-:|-:|-:|-:|
   | A | `fixed added removed changed deprecated` | under 1 ms | 2.7 s | 2.6 s | 0.1 s |
   | A | 4,096 bytes of the commonest words | 1.2 s | 9.5 s | 3.6 s | 4.1 s |
   | B | 4,096 bytes pasted from a page | 5 ms | 6.7 s | 0.5 s | 0.9 s |
   | B | 4,096 bytes of the commonest words | 16 ms | 35 s | 1.4 s | 1.9 s |

4. **A version number in each page's header and footer makes starting much dearer.** Portal B starts in
   23 s, and its larger process holds 340 MB. With `Docs 1.N` above each text and `Built for 1.N` below it,
   that's 68 s and 1.9 GB. README.md warns of versions that share little text, but these share nearly all.
5. **A file that's overwritten while it's being read can give a mixture of old and new pages.** I paused
   `batch` partway through reading, and wrote new pages of the same lengths over the file. Of 6,000
   articles, 938 then matched the old text and 5,063 the new, with `identical` and exit code 0. Renaming
   a new file into place was safe, but nothing says to publish that way.
6. **Some errors point to the wrong place.** `{"query":"card","id":7}` as a batch's third request gets
   `line 1: the name at column 17 isn't allowed here`. Half a surrogate pair in `query` is blamed on `"*"`.

### What I tried
- 10,000 requests on 250 random portals, through `batch` and `check`, against my own model of the results
  and marks on legacy/plain_ranker.py's weights. The text was drawn from all of Unicode, with long runs of
  accents, and edited at any character between versions. Versions had odd spellings and 63-bit numbers.
- Real text: 1,500 requests through `batch` and `check` on portal B, with and without its headers.
- Size: 100,000 pages in files of up to 4.5 GB through `batch`, and 2.3 GB through `check`. Requests nested
  a million deep, with a version of a million numbers, and with an `after` of 100 MB.
- The cost of current searches, and of going on from the very end, where pages grow, are only published
  when they change, or end as a "Moved" stub. The slowest search took 28 ms.
- `batch` as a portal would run it: over sockets, non-blocking pipes and a terminal; with a slow reader;
  idle for 11 minutes; stopped and continued; told to use 1 to 256 cores; and started through a link with
  only a PATH. Four signals each ended it and left no Python behind.
- Python short of memory, and its folder missing or deleted during a run. Standard output closed. The
  pages' file touched, appended to, renamed over, deleted and emptied while it was being read.
- About 30 odd command lines, misspelled and mistyped removals, and a file of nothing but removals.
