// These call the real Python.
import ./catalog { Entry }
import ./helpers { library_of, page_of, range_of, ranker_of, removal_of, request_of }
import ./requests { Request }
import ./version { Range }

fn two_pages() -> TunedRanker {
  ranker_of(library_of([page_of("fees", "1", "Card fee"), page_of("taxes", "2", "Card tax")]))
}

fn TunedRanker.scan(self, request: Request, take shown: List<Size> = []) -> Scan {
  @full_scan(request.for_full_scan(shown))
}

test "Python splits queries and weighs pages" {
  expect TunedRanker.query_words("Card_fee, CARD!") == ["card", "fee"]
  expect two_pages().vocabulary() == Vocabulary {
    words: ["card", "fee", "tax"],
    uses: [1, 3, 1, 3],
    use_starts: [0, 2, 3, 4],
    length_classes: [0, 0],
    class_count: 1,
  }

  var rows = WeightRows {}
  rows.add(2, 1, [0])
  rows.add(1, 1, [0])
  expect two_pages().weigh(rows) == [19, 70]
}

test "pages with no words can be scanned" {
  ranker = ranker_of(library_of([page_of("fees", "1", "?")]))
  expect ranker.vocabulary().words == [] and ranker.scan(request_of("fee", Range {}, 1)).hits == []
}

type Few = u32 where it <= 2

test "questions get the same answers together as alone" (cases: List<(Few, Few, Few)>) {
  ranker =
    ranker_of(library_of(List.filled_by(3, at => page_of("{at}", "1", "fee ".repeat(1 + at)))))
  questions = cases.map(((found, count, class)) => Question {
    found: found + 1,
    count: count + 1,
    length_class: class,
  })

  expect ranker.answer(questions) == questions.flat_map(question => {
    var rows = WeightRows {}
    rows.add(question.found, question.count, [question.length_class])
    ranker.weigh(rows)
  })
}

test "the full scan is given the range and the number of results" {
  ranker = two_pages()
  fees = Hit { page: 0, score: 89 }
  taxes = Hit { page: 1, score: 19 }
  expect ranker.scan(request_of("card fee", Range {}, 5)).hits == [fees, taxes]
  expect ranker.scan(request_of("card fee", Range {}, 1)).hits == [fees]
  expect ranker.scan(request_of("card fee", range_of("2", none), 5)).hits == [taxes]
  expect ranker.scan(request_of("card fee", range_of(none, "1.9"), 5)).hits == [fees]
}

test "it scores the shown pages that it doesn't list, if they're in the range" {
  ranker = two_pages()
  expect ranker.scan(request_of("card fee", Range {}, 1), [0, 1]).left_out
    == [Hit { page: 1, score: 19 }]
  expect ranker.scan(request_of("fee", range_of("2", "2"), 1), [1]).left_out
    == [Hit { page: 1, score: 0 }]
  expect ranker.scan(request_of("card", range_of("2", none), 1), [0]).left_out == []
  expect ranker.scan(request_of("card", range_of(none, "1.9"), 1), [1]).left_out == []
}

test "in a current search, it lists and scores only current pages" {
  pages = [
    page_of("a", "1", "fee fee"),
    page_of("b", "5", "fee"),
    page_of("b", "2", "fee"),
    page_of("b", "1", "fee"),
  ]
  removals = ["4", "3", "0", "6"].map(version => removal_of("b", version))
  ranker = ranker_of(library_of(pages, removals + [removal_of("a", "0.5")]))
  page_of_b: List<List<Size>> = [[3], [2], [], [], [1], []]
  for at, expected in page_of_b {
    request = Request { query: "fee", range: range_of(none, "{at + 1}"), top: 5, current: true }
    expect ranker.scan(request).hits[1..].map(hit => hit.page) == expected
    expect ranker.scan(Request { ..request, top: 1 }, [1, 2, 3]).left_out.map(hit => hit.page)
      == expected
  }
}

test "after a bookmark, it lists and scores only the articles whose best pages are past it" {
  // The older version of "a" scores less, and ties with "b" and "c".
  ranker = ranker_of(library_of([
    page_of("a", "2", "fee fee"),
    page_of("a", "1", "fee tax"),
    page_of("b", "1", "fee tax"),
    page_of("c", "2", "fee tax"),
  ]))

  (b, c) = (Hit { page: 2, score: 11 }, Hit { page: 3, score: 11 })
  (article, expected) = each(
    ("a", Scan { hits: [c], left_out: [b] }),
    ("b", Scan { hits: [c] }),
    ("c", Scan { hits: [] }),
  )
  var request = request_of("fee", Range {}, 1)
  request.after = Bookmark { score: 11, article }
  expect ranker.scan(request, [0, 1, 2, 3]) == expected

  request.after = Bookmark { score: 12, article }
  expect ranker.scan(request, [0, 1, 2, 3]) == Scan { hits: [c], left_out: [b] }
}

test "Python accepts a version with thousands of leading zeros, as version.stet does" {
  range = range_of("0".repeat(5000) + "2", "100")
  expect two_pages().scan(request_of("card", range, 5)).hits == [Hit { page: 1, score: 19 }]
}

test "Python checks the order of versions for itself" {
  library = library_of([page_of("fees", "1", "fee"), page_of("fees", "2", "fee")])
  catalog = library.catalog
  oldest_first = catalog.entries.map(entry => Entry { ..entry, version: 1 - entry.version })
  backward = Catalog.new(catalog.articles, catalog.versions, catalog.titles, oldest_first, [])
  expect TunedRanker.of(backward, library.passages) fails LibraryError { .. }
}

test "an exception in Python is a failure" {
  var rows = WeightRows {}
  rows.add(1, 1, [2])
  expect two_pages().weigh(rows) fails LibraryError { .. }
}

test "each ASCII character is split as Python splits it" {
  query = "a{Char(u8(each(0..128)))}b A"
  expect words_of(query) == TunedRanker.query_words(query)
}

test "so is any query" (text: Text, copies: u8) {
  query = "{text} ".repeat(copies % 12)
  expect words_of(query) == TunedRanker.query_words(query)
}
