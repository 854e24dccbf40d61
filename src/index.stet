// The old ranker's weights, kept by word, with an upper bound for each block of pages.
import ./blocks { Blocks }
import ./catalog { Catalog }
import ./common { Common }
import ./ranker { Weight }
import ./shard { Place, Shard, block_size }

// Where a word's weights are, unless it's common. None of them is above `ceiling`.
pub data Rare { shard: u32, place: Place, ceiling: Weight }

pub type Term = common(u32) | rare(Rare)

// A page is in the block `page / block_size`.
pub type Index {
  pub readonly catalog: Catalog,
  pub readonly blocks: Blocks,
  pub readonly terms: Map<Text, Term> = Map(),
  pub readonly commons: List<Common> = [],
  pub readonly shards: List<Shard> = [],
}

pub fn Index.new(take catalog: Catalog) -> Index { Index { blocks: Blocks.of(catalog), catalog } }

pub fn Index.add_common(edit self, word: Str, take common: Common) {
  @terms[word] = :common(u32(@commons.size))
  @commons.push(common)
}

pub fn Index.add_shard(edit self, words: [Str], places: [Place], take shard: Shard) {
  for at, place in places {
    @terms[words[at]] =
      :rare(Rare { shard: u32(@shards.size), place, ceiling: shard.ceiling(place) })
  }

  @shards.push(shard)
}

// The words of a query that some page has.
pub data Terms { commons: List<u32> = [], rares: List<Rare> = [] }

pub fn Index.look_up(self, words: [Text], edit terms: Terms) {
  terms.commons.clear()
  terms.rares.clear()
  for word in words {
    match @terms.get(word) else continue {
      :common(at) => terms.commons.push(at)
      :rare(rare) => terms.rares.push(rare)
    }
  }
}

// Returns a number that no page's score or block's bound is above.
pub fn Terms.ceiling(self) -> Int {
  @commons.size * u8.max_value() + @rares.sum(rare => Int(rare.ceiling))
}

// What the old ranker calls a page's score.
pub spec fn Index.full_score(self, words: [Text], page: Size) -> Int {
  words.sum(word => @weight(word, page))
}

pub fn Index.page_count(self) -> Size { @catalog.entries.size }
pub fn Index.block_count(self) -> Size { @catalog.block_count() }

pub fn Index.weight(self, word: Str, page: Size) -> Weight {
  revision = @catalog.entries[page].revision
  match @terms.get(word) else return 0 {
    :common(at) => @commons[at].weights[revision]
    :rare(rare) => {
      shard = @shards[rare.shard]
      stretch = shard.nearest_stretch(rare.place, revision)

      // The page may be before that stretch or after it.
      shard.weights_of(stretch).get(Int(revision) - shard.span(stretch).first) else 0
    }
  }
}

pub fn Index.score(self, words: [Text], page: Size) -> Int {
  claim result == @full_score(words, page)

  words.sum(word => Int(@weight(word, page)))
}

// Returns a number for each block, which none of its pages can score above.
pub fn Index.bounds(self, words: [Text]) -> List<Int> {
  claim result.size == @block_count()

  var bounds = List.filled(@block_count(), 0)
  for word in words {
    match @terms.get(word) else continue {
      :common(at) => for block, edit sum in bounds { sum += @commons[at].bounds[block] }
      :rare(rare) =>
        @shards[rare.shard].each_bound(rare.place, (block, bound) => { bounds[block] += bound })
    }
  }

  bounds
}

pub spec fn Index.has_true_bounds(self, words: [Text]) -> Bool {
  bounds = @bounds(words)
  every page in 0..@page_count() { @full_score(words, page) <= bounds[page / block_size] }
}
