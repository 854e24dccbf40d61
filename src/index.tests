import ./helpers { Weighed, heading_of, index_with, scores_of }

// Makes a page for each pair of weights, which are for "card" and "fee". A 0 leaves that word out.
fn index_of(pages: [(Weight, Weight)]) -> Index {
  index_with(pages.map(((card, fee)) => Weighed { heading: heading_of("a", "1"), card, fee }))
}

test "a bound adds up each word's highest weight in that block alone" {
  index =
    index_of([(9, 1), (2, 5)] + List<(Weight, Weight)>.filled(block_size - 2, (0, 0)) + [(3, 0)])
  expect index.bounds(["card", "fee"]) == [14, 3]
  expect index.bounds(["fee", "tax"]) == [5, 0]
  expect index.bounds([]) == [0, 0]
}

test "a block is scored on just the words that it has" {
  weight = Weight(each(1, 1000))
  index = index_of(List<(Weight, Weight)>.filled(block_size, (weight, 0)) + [(0, weight)])
  expect index.words_by_block(["fee", "tax", "card"]) == [[2], [0]]
}

expect index_of([]).bounds(["card"]).is_empty()

test "a score is the sum of the page's weights, and is within its bound" (
  first: List<(Weight, Weight)>,
  more: [(Weight, Weight); 20],
) {
  pages = first + more
  index = index_of(pages)
  words: List<Text> = ["card", "tax", "fee"]
  bounds = index.bounds(words)
  scores = scores_of(index, words)
  for page, (card, fee) in pages {
    expect scores[page] == Int(card) + fee
    expect scores[page] <= bounds[page / block_size]
  }
}
