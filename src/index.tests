import ./helpers { Weighed, heading_of, index_with }

// Makes a page for each pair of weights, which are for "card" and "fee". A 0 leaves that word out.
fn index_of(pages: [(Weight, Weight)]) -> Index {
  index_with(pages.map(((card, fee)) => Weighed { heading: heading_of("a", "1"), card, fee }))
}

test "a bound adds up each word's highest weight in that block alone" {
  index =
    index_of([(9, 1), (2, 5)] + List<(Weight, Weight)>.filled(block_size - 2, (0, 0)) + [(3, 0)])
  expect index.bounds(["card", "fee"]) == [14, 3]
  expect index.bounds(["fee", "tax"]) == [5, 0]
  expect index.bounds([]) == [0, 0]
}

expect index_of([]).bounds(["card"]).is_empty()

test "a score is the sum of the page's weights, and is within its bound" (
  first: List<(Weight, Weight)>,
  more: [(Weight, Weight); 20],
) {
  pages = first + more
  index = index_of(pages)
  words: List<Text> = ["card", "tax", "fee"]
  bounds = index.bounds(words)
  for page, (card, fee) in pages {
    expect index.score(words, page) == Int(card) + fee
    expect index.score(words, page) <= bounds[page / block_size]
  }
}
