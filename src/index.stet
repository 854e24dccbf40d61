// The old ranker's weights, kept by word and then by block of pages, with an upper bound for each.
import ./catalog { Heading }
import ./ranker { Weight }

// Smaller blocks have tighter bounds, but a search has more of them to add up.
pub const block_size = 16

// One word's weight on each page of one block.
type Column { weights: [Weight; block_size] = [0; block_size], bound: Weight = 0 }
  claim every weight in @weights { weight <= @bound }

fn Column.set(edit self, slot: Size, weight: Weight) {
  @weights[slot] = weight
  @bound = max(@bound, weight)
}

// A page is known by its position in `headings`, and is in the block `page / block_size`.
pub type Index {
  pub readonly headings: List<Heading> = [],

  // For each word, a column for each block that has it.
  columns: Map<Text, Map<Size, Column>> = Map(),
}
  // The next page starts with no weights.
  claim every word: Text {
    every page: Size {
      if page >= @headings.size { weight_in(@columns, word, page) == 0 }
    }
  }

spec fn weight_in(columns: Map<Text, Map<Size, Column>>, word: Text, page: Size) -> Int {
  blocks = columns.get(word) else return 0
  column = blocks.get(page / block_size) else return 0
  column.weights[page % block_size]
}

// The weight that `add` was given for this word on this page.
pub spec fn Index.given_weight(self, word: Text, page: Size) -> Int {
  weight_in(@columns, word, page)
}

// What the old ranker calls a page's score.
pub spec fn Index.full_score(self, words: [Text], page: Size) -> Int {
  words.sum(word => @given_weight(word, page))
}

pub fn Index.new() -> Index { Index {} }

pub fn Index.block_count(self) -> Size { @headings.size.ceil_div(block_size) }

pub fn Index.add(edit self, take heading: Heading, weights: Map<Text, Weight>) {
  // The new page has exactly these weights, and the other pages keep theirs.
  claim @headings == old @headings + [old heading]
  claim every word: Text {
    @given_weight(word, old @headings.size) == (weights.get(word) else 0)
  }

  claim every word: Text {
    every page in 0..old @headings.size {
      @given_weight(word, page) == (old self).given_weight(word, page)
    }
  }

  page = @headings.size
  for word, weight in weights {
    invariant every other: Text {
      every at: Size {
        weight_in(@columns, other, at)
          == if at == page and not _rest.has(other) {
            weights.get(other) else 0
          } else {
            weight_in(old @columns, other, at)
          }
      }
    }

    edit blocks = @columns.get_or_insert(word, Map())
    blocks.get_or_insert(page / block_size, Column {}).set(page % block_size, weight)
  }

  @headings.push(heading)
}

fn Index.weight(self, word: Str, page: Size) -> Weight {
  blocks = @columns.get(word) else return 0
  column = blocks.get(page / block_size) else return 0
  column.weights[page % block_size]
}

pub fn Index.score(self, words: [Text], page: Size) -> Int {
  claim result == @full_score(words, page)

  words.sum(word => Int(@weight(word, page)))
}

fn Index.add_bounds(self, word: Text, edit bounds: [Int]) {
  proved require bounds.size == @block_count()
  claim every page in 0..@headings.size {
    (old bounds)[page / block_size] + @given_weight(word, page) <= bounds[page / block_size]
  }

  blocks = @columns.get(word) else return
  for block, column in blocks {
    invariant every other in 0..bounds.size {
      bounds[other]
        == (old bounds)[other] + if _rest.has(other) { 0 } else { blocks.get(other)?.bound else 0 }
    }

    bounds[block] += column.bound
  }
}

// Returns a number for each block, which none of its pages can score above.
pub fn Index.bounds(self, words: [Text]) -> List<Int> {
  claim result.size == @block_count()
  claim every page in 0..@headings.size { @full_score(words, page) <= result[page / block_size] }

  var bounds = List.filled(@block_count(), 0)
  for word in words { @add_bounds(word, edit bounds) }

  bounds
}
