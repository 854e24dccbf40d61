// These call the real Python.
import ./bookmark { Bookmark }
import ./helpers { heading_of, page_of, range_of, removal_of }
import ./requests { QueryText }
import ./version { Range }

fn ranked(article: Str, version: Str, score: Int = 70) -> Ranked {
  Ranked { heading: heading_of(article, version), score }
}

// Each word weighs 70 on each page that has it.
fn best_is(
  shown: Ranked,
  query: QueryText,
  range: Range = Range {},
  current: Bool = false,
) -> Verdict {
  pages = [
    page_of("d", "2", "card"),
    page_of("c", "2", "card"),
    page_of("b", "3", "bank"),
    page_of("a", "1", "card"),
    page_of("a", "2", "bank"),
    page_of("e", "2", "bank"),
  ]

  original = Original.of(pages, [removal_of("c", "3")])
  original.check(Request { query, range, top: 1, current }, [shown]).verdict
}

test "the original gives a tie to the newer page, and then to the first in the file" {
  expect best_is(ranked("d", "2"), "card") == :identical
  expect best_is(ranked("b", "3"), "bank") == :identical
  expect best_is(ranked("a", "2"), "bank", range_of(none, "2")) == :identical
}

test "a page that truly ties passes" {
  expect best_is(ranked("c", "2"), "card") == :ties_differ
  expect best_is(ranked("a", "1"), "CARD card", range_of("1", "2")) == :ties_differ
}

test "a page that lacks the word doesn't, even if another version has it" {
  expect best_is(each(ranked("e", "2"), ranked("a", "2")), "card") == :mismatch
}

test "nor does a page that's outside the range" {
  expect best_is(ranked("a", "1"), "card", range_of("2", none)) == :mismatch
  expect best_is(ranked("b", "3"), "bank", range_of(none, "2")) == :mismatch
}

test "nor does a page that isn't in the file" {
  retitled = Ranked { heading: Heading { ..heading_of("c", "2"), title: "Other" }, score: 70 }
  expect best_is(each(ranked("z", "2"), ranked("c", "1"), retitled), "card") == :mismatch
}

test "nor, in a current search, does a page that's superseded or removed in the range" {
  outdated = each(ranked("a", "1"), ranked("c", "2"))
  expect best_is(outdated, "card", current: true) == :mismatch
  expect best_is(ranked("c", "2"), "card", range_of(none, "2.9"), current: true) == :ties_differ
  expect best_is(ranked("a", "1"), "card", range_of(none, "1.9"), current: true) == :identical
}

test "nor, after a bookmark, does any page of an article that's passed over" {
  original = Original.of([
    page_of("d", "1", "fee tax"),
    page_of("c", "1", "fee tax"),
    page_of("b", "1", "fee tax"),
    page_of("z", "2", "fee fee"),
    page_of("z", "1", "fee tax"),
  ])

  request = Request {
    query: "fee",
    range: Range {},
    top: 1,
    after: Bookmark { score: 9, article: "b" },
  }

  verdicts =
    ["d", "c", "b", "z"].map(article => original.check(request, [ranked(article, "1", 9)]).verdict)
  expect verdicts == [:identical, :ties_differ, :mismatch, :mismatch]
}

test "a mismatch has both lists of scores" {
  original = Original.of([page_of("a", "1", "card"), page_of("b", "1", "bank")])
  expect original.check(Request { query: "card", range: Range {}, top: 5 }, [ranked("a", "1", 71)])
    == Checked { verdict: :mismatch, scores: [71], original_scores: [70] }
}
