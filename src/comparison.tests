import ./helpers { heading_of }

fn ranked(article: Str, score: Int, version: Str = "1") -> Ranked {
  Ranked { heading: heading_of(article, version), score }
}

const three = [ranked("a", 9), ranked("b", 9), ranked("c", 5)]

// The full scan confirms the score of every page that it doesn't list.
fn against_three(results: [Ranked], top: Int = 3) -> Verdict {
  compare(results, three, results.filter(shown => not three.has(shown)), top)
}

test "equal lists are identical" {
  expect against_three([ranked("a", 9), ranked("b", 9), ranked("c", 5)]) == :identical
  expect compare([], [], [], 1) == :identical
}

test "tied articles may swap, and so may those that tie for last place" {
  expect against_three([ranked("b", 9), ranked("a", 9), ranked("c", 5)]) == :ties_differ
  expect against_three([ranked("a", 9), ranked("b", 9), ranked("d", 5)]) == :ties_differ
}

test "other scores are a mismatch" {
  expect against_three([ranked("a", 9), ranked("b", 9), ranked("c", 4)]) == :mismatch
  expect against_three([ranked("c", 5), ranked("a", 9), ranked("b", 9)]) == :mismatch
  expect against_three([ranked("a", 9), ranked("b", 9)]) == :mismatch
}

test "so are the same scores, on pages that no tie explains" {
  expect against_three([ranked("a", 9), ranked("a", 9), ranked("c", 5)]) == :mismatch
  expect against_three([ranked("a", 9), ranked("d", 9), ranked("c", 5)]) == :mismatch
  expect against_three([ranked("a", 9), ranked("c", 9), ranked("b", 5)]) == :mismatch
  expect against_three([ranked("a", 9), ranked("b", 9), ranked("d", 5)], top: 4) == :mismatch
  expect against_three([ranked("a", 9, "2"), ranked("b", 9), ranked("c", 5)]) == :mismatch
}

test "a page ties for last place only if the full scan gives that very page that score" {
  results = [ranked("a", 9), ranked("b", 9), ranked("d", 5)]
  other = each(ranked("d", 4), ranked("d", 6), ranked("d", 5, "2"), ranked("e", 5))
  expect compare(results, three, [], 3) == :mismatch
  expect compare(results, three, [other], 3) == :mismatch
  expect compare(results, three, [other, ranked("d", 5)], 3) == :ties_differ
}
