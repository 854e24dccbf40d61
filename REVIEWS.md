# Reviews

## 2027-01-08, of c0eabfd
I found one bug. It's in going on from what `search` prints, and it takes an unusual article name.
I saw no wrong score, order, range or mark, and no wrong answer from `batch` or `check`.

### Bug: going on from the last result shown can repeat it forever, or miss articles
The pages are these two lines. The first name ends in a left-to-right mark, which is invisible and
often comes along with pasted text.

    {"article":"guides/cards\u200e","version":"1","title":"Card","text":"card"}
    {"article":"guides/payouts","version":"1","title":"Card","text":"card"}

Run `search PAGES card -n 1`, and then run it with `--after` and the score and article that it printed.

The right answer is `guides/payouts`, with 31. README.md says to give `--after` "the last one shown". The
ticket, and rules 2 and 12 in NOTES.md, say that this reaches every matching article, each once.

| The first name, in JSON | `search` shows | Going on from that gives |
|-|-|-|
| `"guides/cards\u200e"` | `31  guides/cards` | `guides/cards` again, every time, so `guides/payouts` is never reached |
| `"guides\tcards"` | `31  guides�cards` | `No more results.`, so `guides/payouts` is missed |

Each run exits with 0, and going on says `Full scan: same scores, same pages.` Hebrew names with a
right-to-left mark (U+200F) go round in circles too. A name that ends in a space repeats in the same
way, since the space can't be told from the table's padding. `batch` goes on rightly from the true names.

### For the owner to decide
I saw each of these, and don't count them as bugs.
1. **A running `batch` doesn't notice new pages.** I replaced the file with one that removes an article,
   and a current search still showed it, unmarked, with a passing verdict. README.md advises keeping one
   `batch` running, and NOTES.md says that the index "can't be stale". Neither says to restart it.
2. **A compared search can take far more than the second that NOTES.md accepts.** It happens where pages
   have many different lengths, the first time that a common word is searched for. Later replies wait
   for it. My portal had 20,500 pages (147 MB): 1,000 articles of very mixed lengths that grow over 20
   versions, and a changelog that gains 100 words in each of 500. This machine took 2.3 s for README.md's
   1.2 s load.

   | Query | Search | Full scan, first time | Second time | Ranker as first written |
   |-|-:|-:|-:|-:|
   | The five commonest words | under 1 ms | 2.8 s | 0.01 s | 0.09 s |
   | 4,096 bytes of the commonest | 0.07 s | 15 s | 2.2 s | 1.7 s |

   Every run of `search` is a first time, so there the full scan's time also flatters the search.
3. **If Python is killed, `batch` seems well until it next needs it.** An uncompared search for `card` was
   answered. One for `café` then ended the run with 101, and got no reply.
4. **Some bad values of `after` get a message that doesn't name it,** though the ticket asks for that.
   `"score":+40` and `"score":0182` get `must be JSON, but has a syntax error at byte 44`, and an article
   that isn't UTF-8 gets `must be JSON in UTF-8`. Those lines aren't JSON at all.
5. **Some languages are searched badly, as NOTES.md says.** `支付` doesn't find `支付失败`, `iptal` doesn't
   find `İptal`, and the fragment `गत` finds `भुगतान`.

### What I tried
- Going on to the end of 3,000 searches on 300 random portals, through a live `batch`, against my own
  model on legacy/plain_ranker.py's weights. They had ties, odd names, removals, ranges, current searches,
  a few scores over 65,535, requests written in two pieces, and runs on one core. A sample went through
  `check` too. I also ran test/odd_portals.py on 300 portals.
- The 100,000-page load, and going on through 2,000 results there, which equaled one long list.
- `batch` and `check` on extreme portals: 100,000 versions of one article, in order and shuffled; 100,000
  pages that all tie; 3 million distinct words; a page of 20 million words; and Chinese with no spaces.
- About 50 edge cases of `after` and the other options, and pages with repeated fields, bad UTF-8, byte
  order marks, terminal escapes, no words, and one version under two spellings.
- A file that's empty, cut short, replaced, linked or a pipe; `batch` piped into itself; closed input; a
  full disk; and stray Python files and settings. Over 90,000 requests, the command's own memory didn't grow.
