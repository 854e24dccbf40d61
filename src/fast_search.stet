// search.stet's search, for queries whose scores fit in 16 bits. It opens the same blocks in the
// same order, scores a block's pages side by side, and reuses its lists from one query to the next.
import arrays
import masks
import ./bounds { Bounds, largest_round }
import ./index { Index, Term }
import ./ranker { Hit }
import ./ranking { Query }
import ./search { Found, Work }
import ./shard { block_size, highest }

// Each round reads all the bounds, so after this many, the next takes every block that's left.
const small_rounds = 6

pub type Searcher {
  bounds: Bounds,
  terms: List<Term> = [],
  scored: Heap<Rank> = Heap(),
  are_shown: List<Bool>,  // By article. They're all false between searches.
}

pub fn Searcher.new(index: Index) -> Searcher {
  Searcher {
    bounds: Bounds.new(index.block_count()),
    are_shown: List.filled(index.catalog.articles.size, false),
  }
}

// A score and a page in one number, which is higher for a higher score or else an earlier page.
type Rank = Int

fn rank_of(score: u16, page: u32) -> Rank { Int(score) << 32 | Int(~page) }
fn hit_of(rank: Rank) -> Hit { Hit { page: ~u32(rank & 0xffff_ffff), score: rank >> 32 } }
fn is_higher(a: Rank, b: Rank) -> Bool { a > b }

// Queues each article's best page in the block, since its others can't be shown. Returns how many
// pages were scored. `versions` are the positions in the catalog where the range starts and ends.
inline fn Searcher.open_block(edit self, index: Index, number: u32, versions: (u32, u32)) -> Int {
  block = index.blocks.items[number]
  runs = index.blocks.runs[block.first_run..block.end_run]
  var wanted: u16 = 0
  for run in runs {
    wanted |= if @are_shown[run.article] { 0 } else { run.pages }
  }

  wanted &= masks.bitmask_x16(
    k => (versions.0 <= block.versions[k]) & (block.versions[k] < versions.1)
  )
  if wanted == 0 { return 0 }

  var by_revision = [u16(0); block_size], by_page = [u16(0); block_size]
  for term in @terms {
    shard = index.shards[term.shard]
    stretch = shard.find_stretch(term.place, number) else continue
    weights = shard.weights_from(stretch, block.first_revision)
    for k in 0..block_size { by_revision[k] += weights[k] }
  }

  for k in 0..block_size { by_page[k] = by_revision[block.revisions[k]] }
  for run in runs {
    pages = run.pages & wanted
    var own = [u16(0); block_size]
    for k in 0..block_size {
      own[k] = if pages & page_bits[k] != 0 { by_page[k] } else { 0 }
    }

    score = highest(own)
    if score > 0 {
      lane = masks.first_set_bit(masks.bitmask_x16(k => own[k] == score))
      @scored.push(rank_of(score, number * block_size + u32(lane)), is_higher)
    }
  }

  wanted.count_ones()
}

const page_bits: [u16; block_size] = arrays.filled_by(lane => u16(1) << lane)

// Takes the queued pages that beat `rival`, which is the best that any unopened block could hold.
inline fn Searcher.take_winners(
  edit self,
  index: Index,
  rival: Rank,
  top: Int,
  edit hits: List<Hit>,
) {
  while hits.size < top and @scored.peek() is some(best) and best > rival {
    hit = hit_of(best)
    @scored.pop(is_higher)
    if not replace(edit @are_shown[index.catalog.entries[hit.page].article], true) {
      hits.push(hit)
    }
  }
}

simd fn Searcher.search(edit self, index: Index, versions: (u32, u32), top: Int) -> Found {
  var hits = List<Hit>(), work = Work {}, rounds = 0

  // A result takes a few blocks, and more if some of the best turn out to be outside the range.
  blocks_each = if versions.1 - versions.0 == index.catalog.versions.size { 3 } else { 5 }
  round_size = min(min(top, largest_round) * blocks_each + 2, largest_round)
  hits.reserve(min(top, largest_round))

  @bounds.start(index, @terms)
  loop {
    @bounds.next_round(if rounds < small_rounds { round_size } else { largest_round + 1 })
    rounds += 1
    if @bounds.round.is_empty() { break }

    for at in 0..@bounds.round.size {
      waiting = @bounds.round[at]
      @take_winners(index, rank_of(waiting.bound, waiting.block * block_size), top, edit hits)
      if hits.size == top { return Found { hits, work } }
      work.blocks_opened += 1
      work.pages_scored += @open_block(index, waiting.block, versions)
    }
  }

  @take_winners(index, 0, top, edit hits)
  Found { hits, work }
}

// `index` has to be the one that this was made for.
pub fn Searcher.best_pages(edit self, index: Index, query: Query) -> Found {
  @terms.clear()
  for word in query.words { @terms.push(index.terms.get(word) else continue) }
  if u16.of(@terms.sum(term => Int(term.highest))) is none {
    return search.best_pages(index, query)
  }

  found = @search(index, index.catalog.versions_in(query.range), query.top)
  @scored.clear()
  for hit in found.hits { @are_shown[index.catalog.entries[hit.page].article] = false }
  found
}
