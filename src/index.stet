// The old ranker's weights, kept by word, with an upper bound for each block of pages.
import ./blocks { Blocks }
import ./catalog { Catalog }
import ./ranker { Weight }
import ./shard { Place, Shard, block_size }

// Where a word's weights are, and the highest of them.
pub data Term { shard: u32, place: Place, highest: Weight }

// A page is in the block `page / block_size`.
pub data Index { catalog: Catalog, blocks: Blocks, terms: Map<Text, Term>, shards: List<Shard> }

// What the old ranker calls a page's score.
pub spec fn Index.full_score(self, words: [Text], page: Size) -> Int {
  words.sum(word => @weight(word, page))
}

pub fn Index.page_count(self) -> Size { @catalog.entries.size }
pub fn Index.block_count(self) -> Size { @page_count().ceil_div(block_size) }

pub fn Index.weight(self, word: Str, page: Size) -> Weight {
  term = @terms.get(word) else return 0
  shard = @shards[term.shard]
  at = shard.find_stretch(term.place, page / block_size) else return 0
  stretch = shard.stretches[at]
  weights = shard.weights[stretch.weights_at..shard.stretches[at + 1].weights_at]

  // The stretch may have only some of the block's revisions.
  weights.get(Int(@catalog.entries[page].revision) - stretch.first_revision) else 0
}

pub fn Index.score(self, words: [Text], page: Size) -> Int {
  tested claim result == @full_score(words, page)

  words.sum(word => Int(@weight(word, page)))
}

// Returns a number for each block, which none of its pages can score above.
pub fn Index.bounds(self, words: [Text]) -> List<Int> {
  tested claim result.size == @block_count()
  tested claim every page in 0..@page_count() {
    @full_score(words, page) <= result[page / block_size]
  }

  var bounds = List.filled(@block_count(), 0)
  for word in words {
    term = @terms.get(word) else continue
    shard = @shards[term.shard]
    for stretch in term.place.first..term.place.end {
      for block in 0..shard.block_count(stretch) {
        bounds[shard.first_blocks[stretch] + block] += shard.bounds[
          shard.stretches[stretch].bounds_at + block
        ]
      }
    }
  }

  bounds
}
