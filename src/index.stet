// The old ranker's weights, kept by word and then by block of pages, with an upper bound for each.
import ./pages { Article }
import ./ranker { Weight }
import ./version { Version }

// Smaller blocks have tighter bounds, but a search has more of them to add up.
pub const block_size = 16

// What's kept of a page, besides its weights.
pub data Heading { article: Article, version: Version, title: Text }

// One word's weight on each page of one block.
type Column { weights: [Weight; block_size] = [0; block_size], bound: Weight = 0 }
  claim every weight in @weights { weight <= @bound }

fn Column.set(edit self, slot: Size, weight: Weight) {
  @weights[slot] = weight
  @bound = max(@bound, weight)
}

// A page is known by its position in `headings`, and is in the block `page / block_size`.
pub type Index {
  pub readonly headings: List<Heading> = [],

  // For each word, a column for each block that has it.
  columns: Map<Text, Map<Size, Column>> = Map(),
}

pub fn Index.new() -> Index { Index {} }

pub fn Index.block_count(self) -> Size { @headings.size.ceil_div(block_size) }

pub fn Index.add(edit self, take heading: Heading, weights: Map<Text, Weight>) {
  page = @headings.size
  for word, weight in weights {
    edit blocks = @columns.get_or_insert(word, Map())
    blocks.get_or_insert(page / block_size, Column {}).set(page % block_size, weight)
  }

  @headings.push(heading)
}

fn Index.weight(self, word: Str, page: Size) -> Weight {
  blocks = @columns.get(word) else return 0
  column = blocks.get(page / block_size) else return 0
  column.weights[page % block_size]
}

pub fn Index.score(self, words: [Text], page: Size) -> Int {
  words.sum(word => Int(@weight(word, page)))
}

// Returns a number for each block, which none of its pages can score above.
pub fn Index.bounds(self, words: [Text]) -> List<Int> {
  var bounds = List.filled(@block_count(), 0)
  for word in words {
    blocks = @columns.get(word) else continue
    for block, column in blocks { bounds[block] += column.bound }
  }

  bounds
}
