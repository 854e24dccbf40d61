// These call the real Python.
import random
import ./bookmark { Bookmark }
import ./helpers { library_of, page_of, range_of, removal_of, version_of }
import ./library { Page, Removal }
import ./ranker { Scan }
import ./fallback_search

fn portal_with(pages: [Page]) -> Portal { Portal.of(library_of(pages)) }

fn Portal.ask(self, request: Request) -> Answer {
  var searcher = @searcher()
  @answer(request, compare: true, edit searcher)
}

fn Portal.scan(self, request: Request) -> Scan { @ranker.full_scan(request.for_full_scan([])) }

fn shown(portal: Portal, query: Str, range: Range = Range {}) -> List<Text> {
  answer = portal.ask(Request { query, range, top: 10 })
  portal.ranked(answer.hits).map(ranked => "{ranked.heading.article} {ranked.heading.version}")
}

test "of an article's versions that tie, the newest in the range is shown" {
  portal = portal_with(List.filled_by(40, i => page_of("fees", "2.{i * 7 % 40}", "card fees")))
  expect shown(portal, "FEES") == ["fees 2.39"]
  expect shown(portal, "fees", range_of(none, "2.10")) == ["fees 2.10"]
  expect shown(portal, "fees", range_of("3", none)) == []
}

test "an older version is shown if it scores higher" {
  portal = portal_with([page_of("fees", "2", "card fees"), page_of("fees", "1", "fees fees")])
  expect shown(portal, "fees") == ["fees 1"]
}

test "a search may have no pages or no words" {
  expect shown(portal_with([]), "fees") == []
  expect shown(portal_with([page_of("fees", "1", "fees")]), each("", "?!", "taxes")) == []
}

type Small = u8 where it <= 3
type SampleWord = card | fee | refund | payout
data Sample { article: Small, major: Small, words: List<SampleWord>, copies: Small }

fn text_of(words: [SampleWord]) -> Text { words.map(word => word.name).join(" ") }

// Each sample is an article, or some more versions of one.
fn portal_of(samples: [Sample], removals: [Removal] = []) -> Portal {
  var pages = List<Page>()
  for sample in samples {
    for _ in 0..=3 * sample.copies {
      pages.push(page_of("{sample.article}", "{sample.major}.{pages.size}", text_of(sample.words)))
    }
  }

  Portal.of(library_of(pages, removals))
}

test "the scores are the tuned ranker's" (
  samples: List<Sample>,
  words: List<SampleWord>,
  from: Small?,
  to: Small?,
  extra: Small,
) {
  portal = portal_of(samples)
  range = Range {
    from: from.map(major => version_of("{major}")),
    to: to.map(major => version_of("{major}.10")),
  }

  request = Request { query: text_of(words), range, top: 1 + extra }
  answer = portal.ask(request)
  expect portal.ranked(answer.hits).map(ranked => ranked.score)
    == portal.scan(request).hits.map(hit => hit.score)
  expect answer.full_scan?.verdict is some(:identical | :ties_differ)
}

test "removals change only the marks, unless the search is a current one, which has none" (
  samples: List<Sample>,
  removed: Set<(Small, Small)>,
  words: List<SampleWord>,
  to: Small?,
  extra: Small,
) {
  portal =
    portal_of(samples, removed.map(((article, major)) => removal_of("{article}", "{major}.9.1")))
  range = Range { to: to.map(major => version_of("{major}.10")) }
  request = Request { query: text_of(words), range, top: 1 + extra }
  (answer, without) = (portal.ask(request), portal_of(samples).ask(request))
  expect answer.hits == without.hits and answer.work == without.work and not answer.is_mismatch()

  current = portal.ask(Request { ..request, current: true })
  expect current.marks.all(mark => mark is none)
  expect current.full_scan?.verdict is some(:identical | :ties_differ)
}

test "going on from each list's last result reaches every article, once" (
  samples: List<Sample>,
  removed: Set<(Small, Small)>,
  words: List<SampleWord>,
  to: Small?,
  extra: Small,
  current: Bool,
) {
  portal =
    portal_of(samples, removed.map(((article, major)) => removal_of("{article}", "{major}.9.1")))
  range = Range { to: to.map(major => version_of("{major}.10")) }
  var request = Request { query: text_of(words), range, top: 1 + extra, current }
  whole = portal.ask(Request { ..request, top: 99 })

  var hits = List<Hit>(), marks = List<ArticleLine?>()
  loop {
    answer = portal.ask(request)
    hits += answer.hits
    marks += answer.marks
    expect hits.size <= whole.hits.size and not answer.is_mismatch()
    last = answer.hits.last() else break
    request.after = Bookmark { score: last.score, article: portal.catalog().article(last.page) }
  }

  expect hits == whole.hits and marks == whole.marks
}

type Number = Int where it >= 0

fn spell(numbers: [Number]) -> Text { numbers.map(number => "{number}").join(".") }

test "a range shows just the versions in it, however large their numbers" (
  versions: List<[Number; 3]>,
  from: [Number; 2],
  to: [Number; 2],
) {
  first: [Number; 3] = [from[0], from[1], 0]
  last: [Number; 3] = [to[0], to[1], 0]
  all = versions + [first, last, [to[0], to[1], 1]]
  portal = portal_with(List.filled_by(all.size, at => page_of("{at}", spell(all[at]), "fees")))
  answer =
    portal.ask(Request { query: "fees", range: range_of(spell(from), spell(to)), top: all.size })
  wanted = all.filter(numbers => first[..] <= numbers[..] and numbers[..] <= last[..])
  expect portal.ranked(answer.hits).map(ranked => ranked.heading.version.text()).sorted()
    == wanted.map(numbers => spell(numbers)).sorted()
  expect not answer.is_mismatch()
}

// Words with low numbers are on most pages, and those with high numbers on few.
fn skewed_words(edit rng: random.Rng, count: Size) -> Text {
  List.filled_by(count, _ => "w{rng.below(1 + rng.below(1 + rng.below(40)))}").join(" ")
}

test "with many common and rare words, the work is the fallback search's too" (seed: u32) {
  var rng = random.new(seed), text = ""
  portal = portal_with(List.filled_by(rng.below(70), at => {
    if rng.below(3) == 0 { text = skewed_words(edit rng, 12) }
    page_of("{at / 7}", "{at % 7}", text)
  }))

  query = skewed_words(edit rng, 1 + seed % 12)
  answer = portal.ask(Request { query, range: Range {}, top: 3 })
  fallback = fallback_search.best_pages(portal.index, Query {
    words: words_of(query),
    range: Range {},
    top: 3,
  })

  expect answer.hits == fallback.hits and not answer.is_mismatch()
  expect answer.work.pages_scored == fallback.work.pages_scored
  expect answer.work.blocks_opened == fallback.work.blocks_opened
}

test "the tuned ranker breaks ties by version, and the search by name" {
  portal = portal_with([page_of("a", "1", "fees"), page_of("b", "2", "fees")])
  answer = portal.ask(Request { query: "fees", range: Range {}, top: each(1, 2, 3) })
  expect portal.ranked(answer.hits)[0].heading.article == "a"
    and answer.full_scan?.verdict == :ties_differ
}

// Whether the tuned ranker gives this very page this score, and the page is in the range.
fn Portal.is_true_hit(self, request: Request, hit: Hit) -> Bool {
  version = @catalog().version(hit.page)
  request.range.has(version)
    and @scan(Request {
      query: request.query,
      range: Range { from: version, to: version },
      top: 1,
    }).hits == [hit]
}

// Each page has a version of its own. It takes its text and its version from pages that are so many
// places after it.
fn shifted_portal(pages: [(Small, SampleWord)], text_shift: u8, version_shift: u8) -> Portal {
  portal_with(
    List.filled_by(
      pages.size,
      at => page_of(
        "{pages[at].0}",
        "{(at + version_shift) % pages.size}",
        pages[(at + text_shift) % pages.size].1.name,
      ),
    )
  )
}

test "whatever pages the index has mixed up, just the true ties pass" (
  pages: List<(Small, SampleWord)>,
  text_shift: u8,
  version_shift: u8,
) {
  truth = shifted_portal(pages, 0, 0)
  mixed_up = Portal {
    ranker: shifted_portal(pages, 0, 0).ranker,
    index: shifted_portal(pages, text_shift, version_shift).index,
  }

  middle = "{pages.size / 2}"
  for range in [Range {}, range_of(middle, none), range_of(none, middle)] {
    for top in 1..=3 {
      request = Request { query: "card fee", range, top }
      answer = mixed_up.ask(request)
      scanned = truth.scan(request).hits
      articles = scanned.map(hit => truth.catalog().entries[hit.page].article)
      is_tie = answer.hits.map(hit => hit.score) == scanned.map(hit => hit.score)
        and answer.hits.all(hit => truth.is_true_hit(request, hit))
        and answer.hits.all(
          hit => scanned.has(hit) or not articles.has(truth.catalog().entries[hit.page].article)
        )

      expect answer.full_scan?.verdict
        == if answer.hits == scanned {
          :identical
        } else if is_tie {
          :ties_differ
        } else {
          :mismatch
        }
    }
  }
}
