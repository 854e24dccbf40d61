// search.stet's search, for queries whose scores fit in 16 bits. It opens the same blocks in the
// same order, scores a block's pages side by side, and reuses its lists from one query to the next.
import masks
import ./blocks { Run }
import ./bounds { Bounds, Waiting, largest_round }
import ./index { Index, Terms }
import ./ranker { Hit }
import ./ranking { Query }
import ./search
import ./shard { Window, block_size, highest }
import ./work { Found, Work }

// Each round reads all the bounds, so after this many, the next takes every block that's left.
const small_rounds = 6

// Most of a search's time would go in waiting for memory. So it finds where the weights are for
// this many blocks at once, and has them fetched while it opens the first.
const group_size = 48

// A score and a page in one number, which is higher for a higher score or else an earlier page.
type Rank = Int

fn rank_of(score: u16, page: u32) -> Rank { Int(score) << 32 | Int(~page) }
fn hit_of(rank: Rank) -> Hit { Hit { page: ~u32(rank & 0xffff_ffff), score: rank >> 32 } }

data Scored { rank: Rank, article: u32 }

fn is_higher(a: Scored, b: Scored) -> Bool { a.rank > b.rank }

// Opens blocks, and queues their pages.
type Opener {
  in_range: [u16; group_size] = [0; group_size],  // The pages of each of the group's blocks.
  windows: List<[Window; group_size]> = [],       // For each rare word.
  queue: Heap<Scored> = Heap(),
  are_shown: List<Bool>,  // By article. They're all false between searches.
}

// `versions` are the positions in the catalog where the range starts and ends.
simd fn Opener.prepare(
  edit self,
  index: Index,
  terms: Terms,
  group: [Waiting],
  versions: (u32, u32),
) {
  require group.size <= group_size

  var useful = [u8(0); group_size], count: Size = 0
  for at, waiting in group {
    block = index.blocks.items[waiting.block]
    index.blocks.runs.prefetch(block.first_run)
    row = index.blocks.version_rows[block.versions]
    @in_range[at] = masks.bitmask_x16(k => (versions.0 <= row[k]) & (row[k] < versions.1))
    useful[count] = u8(at)
    count += Int(@in_range[at] != 0)
  }

  for common in terms.commons {
    weights = index.commons[common].weights
    for at in useful[..count] {
      first = Int(index.blocks.items[group[at].block].first_revision)
      weights.prefetch(first)
      weights.prefetch(first + block_size - 1)
    }
  }

  for number, term in terms.rares {
    shard = index.shards[term.shard]
    edit windows = @windows[number]
    for at in useful[..count] {
      block = index.blocks.items[group[at].block]
      window = shard.window_on(term.place, block.first_revision, block.last_revision())
      shard.weights.prefetch(window.start)
      shard.weights.prefetch(Int(window.start) + block_size - 1)
      windows[at] = window
    }
  }
}

inline fn Opener.unshown(self, run: Run) -> u16 { run.pages * u16(not @are_shown[run.article]) }

// Opens the group's block at `at`, and returns how many pages were scored. It only queues each
// article's best page, since the others can't be shown.
inline fn Opener.open(edit self, index: Index, terms: Terms, at: Size, number: u32) -> Int {
  block = index.blocks.items[number]
  runs = index.blocks.runs[block.first_run..block.end_run]

  // Most blocks have one run or two, and this takes the same branches for both.
  var wanted = @unshown(runs[0]) | @unshown(runs[runs.size - 1])
  for middle in 1..runs.size - 1 { wanted |= @unshown(runs[middle]) }
  wanted &= @in_range[at]
  if wanted == 0 { return 0 }

  var by_revision = [u16(0); block_size], by_page = [u16(0); block_size]
  for common in terms.commons {
    weights = index.commons[common].weights[block.first_revision..][..block_size]
    for k in 0..block_size { by_revision[k] += weights[k] }
  }

  for position, term in terms.rares {
    weights = index.shards[term.shard].weights_in(@windows[position][at])
    for k in 0..block_size { by_revision[k] += weights[k] }
  }

  for k in 0..block_size { by_page[k] = by_revision[block.revisions[k]] }
  for run in runs {
    pages = run.pages & wanted
    var own = [u16(0); block_size]
    for k in 0..block_size {
      own[k] = if pages & (u16(1) << k) != 0 { by_page[k] } else { 0 }
    }

    score = highest(own)
    if score > 0 {
      page = number * block_size + u32(masks.first_set_bit(masks.bitmask_x16(k => own[k] == score)))
      index.catalog.entries.prefetch(page)
      @queue.push(Scored { rank: rank_of(score, page), article: run.article }, is_higher)
    }
  }

  wanted.count_ones()
}

// Takes the queued pages that beat `rival`, which is the best that any unopened block could hold.
inline fn Opener.take_winners(edit self, rival: Rank, top: Int, edit hits: List<Hit>) {
  while @queue.peek() is some(best) and best.rank > rival and hits.size < top {
    if not replace(edit @are_shown[best.article], true) { hits.push(hit_of(best.rank)) }
    @queue.pop(is_higher)
  }
}

// Opens the group's blocks in turn, until there are `top` hits.
simd fn Opener.open_group(
  edit self,
  index: Index,
  terms: Terms,
  group: [Waiting],
  top: Int,
  edit found: Found,
) {
  for at, waiting in group {
    @take_winners(rank_of(waiting.bound, waiting.block * block_size), top, edit found.hits)
    if found.hits.size == top { return }
    found.work.blocks_opened += 1
    found.work.pages_scored += @open(index, terms, at, waiting.block)
  }
}

pub type Searcher { terms: Terms = Terms {}, bounds: Bounds, opener: Opener }

pub spec fn Searcher.is_for(self, index: Index) -> Bool { @bounds.is_for(index.block_count()) }

pub fn Searcher.new(index: Index) -> Searcher {
  claim result.is_for(index)

  Searcher {
    bounds: Bounds.new(index.block_count()),
    opener: Opener { are_shown: List.filled(index.catalog.articles.size, false) },
  }
}

// This isn't a `simd fn`, so those that it calls stay out of line, where they have more registers.
fn Searcher.search(edit self, index: Index, versions: (u32, u32), top: Int) -> Found {
  proved require @is_for(index), index.has_terms(@terms)
  claim @is_for(index)

  var found = Found { hits: [], work: Work {} }, rounds = 0

  // A result takes a few blocks, and more if some of the best turn out to be outside the range.
  blocks_each = if versions.1 - versions.0 == index.catalog.versions.size { 3 } else { 5 }
  round_size = min(min(top, largest_round) * blocks_each + 2, largest_round)
  found.hits.reserve(min(top, largest_round))

  @bounds.start(index, @terms)
  loop {
    invariant @is_for(index)

    @bounds.next_round(if rounds < small_rounds { round_size } else { largest_round + 1 })
    rounds += 1
    if @bounds.round.is_empty() { break }

    for group in @bounds.round.chunks(group_size) {
      for waiting in group { index.blocks.items.prefetch(waiting.block) }
      @opener.prepare(index, @terms, group, versions)
      @opener.open_group(index, @terms, group, top, edit found)
      if found.hits.size == top { return found }
    }
  }

  @opener.take_winners(0, top, edit found.hits)
  found
}

pub fn Searcher.best_pages(edit self, index: Index, query: Query) -> Found {
  proved require @is_for(index)
  claim @is_for(index)

  index.look_up(query.words, edit @terms)
  if @terms.ceiling() > u16.max_value() { return search.best_pages(index, query) }

  @opener.windows.grow_to(@terms.rares.size, [Window {}; group_size])
  found = @search(index, index.catalog.versions_in(query.range), query.top)
  @opener.queue.clear()
  for hit in found.hits {
    @opener.are_shown[index.catalog.entries[hit.page].article] = false
  }

  found
}
