// The tuned ranker's weights, kept by word, with an upper bound for each block of pages.
import ./blocks { Blocks }
import ./catalog { Catalog }
import ./common_word { CommonWord }
import ./ranker { Weight }
import ./shard { Extent, Shard, block_size }
import ./timelines { Timelines }

// Where a word's weights are, unless it's common. None of them is above `ceiling`.
pub data Rare { shard: u32, extent: Extent, ceiling: Weight }

pub type Term = common(u32) | rare(Rare)

// A page is in the block `page / block_size`.
pub type Index {
  pub readonly catalog: Catalog,
  pub readonly blocks: Blocks,
  pub readonly timelines: Timelines,
  pub readonly terms: Map<Text, Term> = Map(),
  pub readonly commons: List<CommonWord> = [],
  pub readonly shards: List<Shard> = [],
}
  claim @blocks.are_of(@catalog) and @timelines.are_of(@catalog)
  claim every _, term in @terms { is_sound(term, @commons, @shards, @catalog) }

// The term's weights are there, and none is above its block's bound or the term's ceiling.
spec fn is_sound(term: Term, commons: [CommonWord], shards: [Shard], catalog: Catalog) -> Bool {
  match term {
    :common(at) => commons.get(at) is some(common) and common.is_sound(catalog)
    :rare(rare) => shards.get(rare.shard) is some(shard)
      and shard.is_sound(rare.extent, catalog)
      and every block: Size { shard.bound(rare.extent, block) <= rare.ceiling }
  }
}

pub fn Index.new(take catalog: Catalog) -> Index {
  Index { blocks: Blocks.of(catalog), timelines: Timelines.of(catalog), catalog }
}

// Each word that was there still is, with the weights that it had.
pub spec fn Index.keeps_words_of(self, before: Index) -> Bool {
  every word, _ in before.terms {
    @terms.has(word) and every page in 0..@page_count() {
      @word_weight(word, page) == before.word_weight(word, page)
    }
  }
}

fn add_term(edit terms: Map<Text, Term>, word: Str, term: Term) {
  if terms.put(word, term) is not none { panic("the ranker lists each word once") }
}

pub fn Index.add_common(edit self, word: Str, take common: CommonWord) {
  proved require common.is_sound(@catalog)
  claim @keeps_words_of(old self)
  claim every other: Text {
    @terms.has(other) == ((old @terms).has(other) or other == word)
  }

  claim every page, entry in @catalog.entries {
    @word_weight(word, page) == common.weight(entry.revision)
  }

  add_term(edit @terms, word, :common(u32(@commons.size)))
  @commons.push(common)
}

pub fn Index.add_shard(edit self, words: [Str], extents: [Extent], take shard: Shard) {
  require words.size == extents.size
  proved require every extent in extents { shard.is_sound(extent, @catalog) }
  claim @keeps_words_of(old self)
  claim every other: Text {
    @terms.has(other) == ((old @terms).has(other) or words.has(other))
  }

  claim every at, word in words {
    every page, entry in @catalog.entries {
      @word_weight(word, page) == shard.weight(extents[at], entry.revision)
    }
  }

  number = u32(@shards.size)
  @shards.push(shard)
  for at, extent in extents {
    invariant every i in 0..at {
      @terms.get(words[i]) is some(:rare(rare))
        and rare.shard == number
        and rare.extent == extents[i]
    }

    ceiling = @shards[number].ceiling(extent, proof_only(@catalog))
    add_term(edit @terms, words[at], :rare(Rare { shard: number, extent, ceiling }))
  }
}

// The words of a query that some page has.
pub data Terms { commons: List<u32> = [], rares: List<Rare> = [] }

pub spec fn Index.has_term(self, term: Term) -> Bool { is_sound(term, @commons, @shards, @catalog) }

pub spec fn Index.has_terms(self, terms: Terms) -> Bool {
  (every at in terms.commons { @has_term(:common(at)) })
    and every rare in terms.rares { @has_term(:rare(rare)) }
}

pub spec fn Index.score_of(self, commons: [u32], rares: [Rare], revision: Int) -> Int {
  commons.sum(at => @term_weight(:common(at), revision))
    + rares.sum(rare => @term_weight(:rare(rare), revision))
}

pub spec fn Index.bound_of(self, commons: [u32], rares: [Rare], block: Int) -> Int {
  commons.sum(at => @term_bound(:common(at), block))
    + rares.sum(rare => @term_bound(:rare(rare), block))
}

// The terms give the same scores and bounds as the words.
pub spec fn Terms.are_of(self, index: Index, words: [Text]) -> Bool {
  index.has_terms(self)
    and (every page: Size {
      index.full_score(words, page)
        == index.score_of(@commons, @rares, index.catalog.revision(page))
    })
    and every block: Size {
      index.full_bound(words, block) == index.bound_of(@commons, @rares, block)
    }
}

pub fn Index.look_up(self, words: [Text], edit terms: Terms) {
  claim terms.are_of(self, words)

  terms.commons.clear()
  terms.rares.clear()
  for done, word in words {
    invariant terms.are_of(self, words[..done])

    match @terms.get(word) else continue {
      :common(at) => terms.commons.push(at)
      :rare(rare) => terms.rares.push(rare)
    }
  }
}

pub spec fn ceiling_of(commons: [u32], rares: [Rare]) -> Int {
  commons.size * u8.max_value() + rares.sum(rare => Int(rare.ceiling))
}

// Returns a number that no page's score or block's bound is above.
pub fn Terms.ceiling(self) -> Int {
  claim result == ceiling_of(@commons, @rares)

  @commons.size * u8.max_value() + @rares.sum(rare => Int(rare.ceiling))
}

pub spec fn Index.term_weight(self, term: Term, revision: Int) -> Weight {
  match term {
    :common(at) => @commons.get(at)?.weight(revision) else 0
    :rare(rare) => @shards.get(rare.shard)?.weight(rare.extent, revision) else 0
  }
}

pub spec fn Index.term_bound(self, term: Term, block: Int) -> Int {
  match term {
    :common(at) => @commons.get(at)?.bound(block) else 0
    :rare(rare) => @shards.get(rare.shard)?.bound(rare.extent, block) else 0
  }
}

// The weight that's kept for a word on a page.
pub spec fn Index.word_weight(self, word: Text, page: Int) -> Weight {
  term = @terms.get(word) else return 0
  @term_weight(term, @catalog.revision(page))
}

spec fn Index.word_bound(self, word: Text, block: Int) -> Int {
  term = @terms.get(word) else return 0
  @term_bound(term, block)
}

// What the tuned ranker calls a page's score.
pub spec fn Index.full_score(self, words: [Text], page: Int) -> Int {
  opaque

  words.sum(word => @word_weight(word, page))
}

pub spec fn Index.full_bound(self, words: [Text], block: Int) -> Int {
  opaque

  claim result >= 0 and if @block_count() <= block <= u32.max_value() { result == 0 }

  words.sum(word => @word_bound(word, block))
}

pub spec fn Index.has_true_bounds(self, words: [Text]) -> Bool {
  every page in 0..@page_count() {
    @full_score(words, page) <= @full_bound(words, page / block_size)
  }
}

// No page scores above its block's bound, in any index and for any words.
pub proof fn bounds_are_true(index: Index, words: [Text]) {
  claim index.has_true_bounds(words)

  prove every page in 0..index.page_count() {
    index.full_score(words, page) <= index.full_bound(words, page / block_size)
  } by {
    // It holds for each word alone, by the claim on Index.
    sum_le(
      words,
      word => index.word_weight(word, page),
      word => index.word_bound(word, page / block_size),
    )
  }
}

pub fn Index.page_count(self) -> Size { @catalog.entries.size }
pub fn Index.block_count(self) -> Size { @catalog.block_count() }

// Returns the blocks that have a word.
fn Index.blocks_with(self, word: Text) -> List<Size> {
  claim every page in 0..@page_count() {
    @word_weight(word, page) == 0 or result.has(page / block_size)
  }

  match @terms.get(word) else return [] {
    :common(at) => {
      var blocks = List<Size>()
      for block, bound in @commons[at].bounds {
        invariant every earlier in 0..block {
          @commons[at].bound(earlier) == 0 or blocks.has(earlier)
        }

        if bound > 0 { blocks.push(block) }
      }

      blocks
    }
    :rare(rare) => @shards[rare.shard].blocks_with(rare.extent)
  }
}

// A page's score for just the words at these positions.
spec fn Index.part_score(self, words: [Text], positions: [u32], page: Int) -> Int {
  positions.sum(at => if words.get(at) is some(word) { @word_weight(word, page) } else { 0 })
}

// Each block's own words give its pages their full scores for the first `count` words.
pub spec fn Index.are_words_by_block(
  self,
  words: [Text],
  count: Int,
  by_block: [List<u32>],
) -> Bool {
  0 <= count <= words.size and by_block.size == @block_count() and every page in 0..@page_count() {
    @part_score(words, by_block[page / block_size], page) == @full_score(words[..count], page)
  }
}

// A block that's named twice still gets the position once.
fn add_to_each(edit by_block: [List<u32>], blocks: [Size], position: u32) {
  proved require every own in by_block { own.last() != position }
  claim every block, own in by_block {
    own
      == if blocks.has(block) { (old by_block)[block] + [position] } else { (old by_block)[block] }
  }

  for next in blocks {
    if by_block[next].last() != position { by_block[next].push(position) }
  }
}

// Returns the positions of the words that each block has. That's only a few of a long query's.
pub fn Index.words_by_block(self, words: [Text]) -> List<List<u32>> {
  claim @are_words_by_block(words, words.size, result)

  var by_block = List.filled(@block_count(), List<u32>())
  for at, word in words {
    invariant @are_words_by_block(words, at, by_block)
    invariant every own in by_block { own.last() is not some(last) or last < at }

    add_to_each(edit by_block, @blocks_with(word), u32(at))
  }

  by_block
}

// Returns a word's weight on each of a block's revisions.
fn Index.weights(self, word: Text, number: Size) -> [Weight; block_size] {
  claim every lane in 0..@catalog.pages_of(number).size {
    result[@blocks.items[number].revisions[lane]] == @word_weight(word, number * block_size + lane)
  }

  block = @blocks.items[number]
  var row = [Weight(0); block_size]
  match @terms.get(word) else return row {
    :common(at) => for k in 0..block_size {
      row[k] = @commons[at].weights[Int(block.first_revision) + k]
    }
    :rare(rare) => {
      shard = @shards[rare.shard]
      row = shard.weights_in(
        shard.window_on(rare.extent, block.first_revision, block.last_revision())
      )
    }
  }

  row
}

pub spec fn Index.are_scores_of(
  self,
  words: [Text],
  block: Int,
  scores: [Int; block_size],
) -> Bool {
  every lane in 0..@catalog.pages_of(block).size {
    scores[lane] == @full_score(words, block * block_size + lane)
  }
}

// Returns the score of each of a block's pages.
pub fn Index.scores(self, words: [Text], by_block: [List<u32>], number: Size) -> [Int; block_size] {
  proved require @are_words_by_block(words, words.size, by_block)
  claim @are_scores_of(words, number, result)

  var scores = [0; block_size]
  for done, at in by_block[number] {
    invariant every lane in 0..@catalog.pages_of(number).size {
      scores[lane] == @part_score(words, by_block[number][..done], number * block_size + lane)
    }

    weights = @weights(words[at], number)
    for lane, edit score in scores { score += weights[@blocks.items[number].revisions[lane]] }
  }

  scores
}

// Returns a number for each block, which none of its pages can score above.
pub fn Index.bounds(self, words: [Text]) -> List<Int> {
  claim result.size == @block_count()
    and every block, bound in result { bound == @full_bound(words, block) }

  var bounds = List.filled(@block_count(), 0)
  for done, word in words {
    invariant bounds.size == @block_count()
      and every block, bound in bounds { bound == @full_bound(words[..done], block) }

    match @terms.get(word) else continue {
      :common(at) => for block, edit sum in bounds { sum += @commons[at].bounds[block] }
      :rare(rare) => @shards[rare.shard].add_bounds(rare.extent, edit bounds)
    }
  }

  bounds
}
