// Finds the best pages without scoring them all. It opens blocks from the highest bound down,
// scores a block's pages side by side, and stops once no block that's left could change the list.
// It reuses its lists from one query to the next.
//
// Its scores are 16 bits wide, so it hands a query that might score more to fallback_search.stet.
// The two open the same blocks in the same order.
import masks
import ./blocks { Block, Run, are_runs_of }
import ./bounds { Bounds, Waiting, largest_round }
import ./index { Index, Rare, Terms, bounds_are_true }
import ./ranker { Hit }
import ./ranking { Query, competes, is_match }
import ./fallback_search
import ./shard { Window, block_size, highest }
import ./timelines { current_pages_last }
import ./work {
  Found, Work, block_rank, has_added, is_left, is_next, is_progress, is_wanted, page_rank, rank,
  tops_the_rest, wanted_in,
}

part proofs/opening, proofs/fast_search

// Each round reads all the bounds, so after this many, the next takes every block that's left.
const small_rounds = 6

// Most of a search's time would go in waiting for memory. So it finds where the weights are for
// this many blocks at once, and has them fetched while it opens the first.
const group_size = 48

// A score and a page in one number, which is higher for a higher score or else an earlier page.
type Rank = Int

fn rank_of(score: u16, page: u32) -> Rank {
  claim result == rank(score, page)

  Int(score) << 32 | Int(~page)
}

fn hit_of(own: Rank) -> Hit {
  claim result.page <= u32.max_value() and rank(result.score, result.page) == own

  Hit { page: ~u32(own & 0xffff_ffff), score: own >> 32 }
}

data Scored { rank: Rank, article: u32 }

fn is_higher(a: Scored, b: Scored) -> Bool { a.rank > b.rank }

// Opens blocks, and queues their pages.
type Opener {
  competing: [u16; group_size] = [0; group_size],  // The pages of each of the group's blocks.
  windows: List<[Window; group_size]> = [],        // For each rare word.
  queue: Heap<Scored> = Heap(),
  are_shown: List<Bool>,                      // By article. They're all false between searches.
  frontier: ProofOnly<Rank> = proof_only(0),  // The rank of the last block that was opened.
}

// `versions` are the positions in the catalog where the range starts and ends.
data Filter { versions: (u32, u32), current: Bool }

inline fn competing_pages(index: Index, number: u32, filter: Filter) -> u16 {
  claim is_mask(index, number, filter, result)

  block = index.blocks.items[number]
  index.blocks.runs.prefetch(block.first_run)
  row = index.blocks.version_rows[block.versions]
  (first, end) = filter.versions
  in_range = masks.bitmask_x16(k => (first <= row[k]) & (row[k] < end))
  if not filter.current { return in_range }

  lasting = index.timelines.lasting(number, end)
  in_range & lasting
}

// Finds a rare word's window on each of the group's blocks that's `useful`.
inline fn find_windows(
  index: Index,
  term: Rare,
  group: [Waiting],
  useful: [u8],
  edit windows: [Window; group_size],
) {
  proved require index.has_term(:rare(term))
  claim every at in useful { has_window(index, term, group, windows, at) }

  shard = index.shards[term.shard]
  for done, at in useful {
    invariant every earlier in useful[..done] { has_window(index, term, group, windows, earlier) }

    block = index.blocks.items[group[at].block]
    window = shard.window_on(term.extent, block.first_revision, block.last_revision())
    prove is_window(index, term, group[at].block, window)
    shard.weights.prefetch(window.start)
    shard.weights.prefetch(Int(window.start) + block_size - 1)
    windows[at] = window
  }
}

simd fn Opener.prepare(edit self, index: Index, terms: Terms, group: [Waiting], filter: Filter) {
  require group.size <= group_size
  proved require index.has_terms(terms)
  claim is_prepared(@competing, @windows, index, terms, group, filter)

  var useful = [u8(0); group_size], count: Size = 0
  for at, waiting in group {
    invariant count <= at and every i in 0..at {
      is_mask(index, group[i].block, filter, @competing[i])
        and (@competing[i] == 0 or any k in 0..count { useful[k] == i })
    }

    @competing[at] = competing_pages(index, waiting.block, filter)
    useful[count] = u8(at)
    count += Int(@competing[at] != 0)
  }

  for common in terms.commons {
    weights = index.commons[common].weights
    for at in useful[..count] {
      first = Int(index.blocks.items[group[at].block].first_revision)
      weights.prefetch(first)
      weights.prefetch(first + block_size - 1)
    }
  }

  for number, term in terms.rares {
    invariant number <= @windows.size and every earlier in 0..number {
      every at in 0..group.size {
        @competing[at] == 0 or has_window(index, terms.rares[earlier], group, @windows[earlier], at)
      }
    }

    find_windows(index, term, group, useful[..count], edit @windows[number])
  }
}

inline fn unshown_in(run: Run, are_shown: [Bool], others: u16) -> u16 {
  claim every k in 0..16 {
    has_bit(result, k) == (has_bit(others, k) or is_unshown(run, are_shown, k))
  }

  others | (run.pages * u16(not are_shown[run.article]))
}

// Returns the pages whose articles haven't been shown.
inline fn unshown(runs: [Run], are_shown: [Bool]) -> u16 {
  claim every k in 0..block_size {
    has_bit(result, k) == any run in runs { is_unshown(run, are_shown, k) }
  }

  // Most blocks have one run or two, and this takes the same branches for both.
  var pages = unshown_in(runs[runs.size - 1], are_shown, unshown_in(runs[0], are_shown, 0))
  for middle in 1..runs.size - 1 {
    invariant every k in 0..block_size {
      has_bit(pages, k)
        == (is_unshown(runs[runs.size - 1], are_shown, k)
          or any at in 0..middle { is_unshown(runs[at], are_shown, k) })
    }

    pages = unshown_in(runs[middle], are_shown, pages)
  }

  pages
}

inline fn add_bytes(edit sums: [u16; block_size], weights: [u8]) {
  require weights.size == block_size
  claim every k in 0..block_size { sums[k] == (old sums)[k] + weights[k] }

  for k in 0..block_size { sums[k] += weights[k] }
}

inline fn add_weights(edit sums: [u16; block_size], weights: [u16; block_size]) {
  claim every k in 0..block_size { sums[k] == (old sums)[k] + weights[k] }

  for k in 0..block_size { sums[k] += weights[k] }
}

// Returns the score of each of a block's revisions. `at` is its place in the group.
inline fn score_revisions(
  index: Index,
  terms: Terms,
  windows: [[Window; group_size]],
  at: Size,
  number: u32,
) -> [u16; block_size] {
  proved require at < group_size, terms.rares.size <= windows.size
  proved require every position, term in terms.rares {
    is_window(index, term, number, windows[position][at])
  }

  claim are_scores(index, terms.commons, terms.rares, number, result)

  first = index.blocks.items[number].first_revision
  var scores = [u16(0); block_size]
  for position, common in terms.commons {
    invariant are_scores(index, terms.commons[..position], [], number, scores)

    add_bytes(edit scores, index.commons[common].weights[first..][..block_size])
  }

  for position, term in terms.rares {
    invariant are_scores(index, terms.commons, terms.rares[..position], number, scores)

    add_weights(edit scores, index.shards[term.shard].weights_in(windows[position][at]))
  }

  scores
}

inline fn by_page(block: Block, by_revision: [u16; block_size]) -> [u16; block_size] {
  claim every k in 0..block_size { result[k] == by_revision[block.revisions[k]] }

  var scores = [u16(0); block_size]
  for k in 0..block_size { scores[k] = by_revision[block.revisions[k]] }
  scores
}

inline fn only(pages: u16, scores: [u16; block_size]) -> [u16; block_size] {
  claim every k in 0..block_size {
    result[k] == if has_bit(pages, k) { scores[k] } else { 0 }
  }

  var own = [u16(0); block_size]
  for k in 0..block_size {
    own[k] = if pages & (u16(1) << k) != 0 { scores[k] } else { 0 }
  }

  own
}

inline fn first_with(score: u16, scores: [u16; block_size]) -> u32 {
  proved require any k in 0..block_size { scores[k] == score }
  claim result < block_size
    and scores[result] == score
    and every k in 0..result { scores[k] != score }

  u32(masks.first_set_bit(masks.bitmask_x16(k => scores[k] == score)))
}

// Queues the best of a run's wanted pages, since the others can't be shown.
inline fn queue_best(
  index: Index,
  query: ProofOnly<Query>,
  number: u32,
  run: Run,
  scores: [u16; block_size],
  edit queue: Heap<Scored>,
) {
  proved require is_heap(queue.items(), is_higher), are_page_scores(index, query, number, scores)
  proved require every k in 0..block_size {
    page = number * block_size + k
    if has_bit(run.pages, k) {
      competes(index, query, page) and article_at(index, page) == run.article
    }
  }

  claim has_grown(index, query, (old queue).items(), queue.items(), number)
  claim every k in 0..block_size {
    if has_bit(run.pages, k) {
      is_covered(index, query, queue.items(), number * block_size + k)
    }
  }

  own = only(run.pages, scores)
  score = highest(own)
  if score > 0 {
    page = number * block_size + first_with(score, own)
    index.catalog.entries.prefetch(page)
    best = Scored { rank: rank_of(score, page), article: run.article }
    queue.push(best, is_higher)
  }
}

// Opens the group's block at `at`, and returns how many pages were scored.
inline fn Opener.open(
  edit self,
  index: Index,
  terms: Terms,
  at: Size,
  number: u32,
  query: ProofOnly<Query>,
  hits: ProofOnly<List<Hit>>,
) -> Int {
  spec first = number * block_size
  proved require terms.are_of(index, query.words),
    shows(@are_shown, index, hits),
    is_heap(@queue.items(), is_higher)
  proved require is_ready(@competing, @windows, index, terms, query, at, number)
  claim result == wanted_in(index, query, hits, number, block_size)
  claim has_grown(index, query, (old @queue).items(), @queue.items(), number)
  claim every k in 0..block_size {
    if is_wanted(index, query, hits, first + k) {
      is_covered(index, query, @queue.items(), first + k)
    }
  }

  block = index.blocks.items[number]
  runs = index.blocks.runs[block.first_run..block.end_run]
  others = unshown(runs, @are_shown)
  wanted = others & @competing[at]
  proof both_bits(others, @competing[at])
  prove are_runs_of(runs, index.catalog.pages_of(number))
  prove every k in 0..block_size {
    has_bit(wanted, k) == is_wanted(index, query, hits, first + k)
  }

  proof counting_bits(index, query, hits, number, wanted)
  if wanted == 0 { return 0 }

  scores = by_page(block, score_revisions(index, terms, @windows, at, number))
  prove are_page_scores(index, query, number, scores)
  for done, run in runs {
    invariant has_grown(index, query, (old @queue).items(), @queue.items(), number)
    invariant every earlier in runs[..done] {
      every k in 0..block_size {
        if has_bit(earlier.pages, k) and has_bit(wanted, k) {
          is_covered(index, query, @queue.items(), first + k)
        }
      }
    }

    proof both_bits(run.pages, wanted)
    queue_best(index, query, number, Run { ..run, pages: run.pages & wanted }, scores, edit @queue)
  }

  wanted.count_ones()
}

// Takes the queued pages that beat `rival`, which is the best that any unopened block could hold.
inline fn Opener.take_winners(
  edit self,
  index: Index,
  query: Query,
  rival: Rank,
  edit found: Found,
) {
  proved require @is_under_way(index, query, found), tops_the_rest(index, query, @frontier, rival)
  claim @is_under_way(index, query, found)
  claim found.hits.size == query.top or every scored in @queue.items() { scored.rank <= rival }

  while @queue.peek() is some(best) and best.rank > rival and found.hits.size < query.top {
    invariant @is_under_way(index, query, found)

    spec (before, queue) = (found, @queue.items())
    if not replace(edit @are_shown[best.article], true) {
      hit = hit_of(best.rank)
      found.add(index, query, hit)
      proof front_is_next(index, query, before, found, queue, @frontier, hit)
    }

    @queue.pop(is_higher)
    proof dropping_a_shown_page(
      index,
      query,
      before.ranked(),
      found.ranked(),
      queue,
      @queue.items(),
      @frontier,
    )
  }
}

// Opens the group's blocks in turn, until there are enough hits.
simd fn Opener.open_group(
  edit self,
  index: Index,
  terms: Terms,
  group: [Waiting],
  query: Query,
  edit found: Found,
) {
  proved require terms.are_of(index, query.words), @is_under_way(index, query, found)
  proved require are_next(index, query, @frontier, group)
  proved require every at, waiting in group {
    is_ready(@competing, @windows, index, terms, query, at, waiting.block)
  }

  claim @is_under_way(index, query, found)
  claim found.hits.size == query.top
    or @frontier == frontier_after(old @frontier, group, group.size)

  for at, waiting in group {
    invariant @is_under_way(index, query, found)
      and @frontier == frontier_after(old @frontier, group, at)

    rival = rank_of(waiting.bound, waiting.block * block_size)
    @take_winners(index, query, rival, edit found)
    if found.hits.size == query.top { return }

    spec (before, queue) = (found, @queue.items())
    found.work.blocks_opened += 1
    found.work.pages_scored += @open(
      index,
      terms,
      at,
      waiting.block,
      proof_only(query),
      proof_only(before.ranked()),
    )
    proof work.opening(index, query, before, found, @frontier, waiting.block)
    proof queueing_a_block(
      index,
      query,
      found.ranked(),
      queue,
      @queue.items(),
      @frontier,
      waiting.block,
    )
    @frontier = proof_only(rival)
  }
}

// This isn't a `simd fn`, so those that it calls stay out of line, where they have more registers.
fn Opener.open_round(
  edit self,
  index: Index,
  terms: Terms,
  round: [Waiting],
  query: Query,
  filter: Filter,
  edit found: Found,
) {
  proved require terms.are_of(index, query.words), filter.is_of(index, query)
  proved require @is_under_way(index, query, found), are_next(index, query, @frontier, round)
  claim @is_under_way(index, query, found)
  claim found.hits.size == query.top
    or @frontier == frontier_after(old @frontier, round, round.size)

  proof current_pages_last(index.timelines, index.catalog, query.range, filter.versions)
  var done: Size = 0
  while done < round.size and found.hits.size != query.top {
    invariant found.hits.size == query.top
      or @frontier == frontier_after(old @frontier, round, done)

    group = round[done..min(done + group_size, round.size)]
    for waiting in group { index.blocks.items.prefetch(waiting.block) }
    @prepare(index, terms, group, filter)
    @open_group(index, terms, group, query, edit found)
    done += group.size
  }
}

inline fn unmark(edit are_shown: [Bool], index: Index, hits: [Hit]) {
  claim every article, is_shown in are_shown {
    not is_shown
      or ((old are_shown)[article] and every hit in hits { article_at(index, hit.page) != article })
  }

  for hit in hits { are_shown[index.catalog.entries[hit.page].article] = false }
}

fn Opener.reset(edit self, index: Index, found: Found) {
  proved require shows(@are_shown, index, found.ranked())
  claim @is_idle(index)

  @queue.clear()
  unmark(edit @are_shown, index, found.passed_over)
  unmark(edit @are_shown, index, found.hits)
}

pub type Searcher { terms: Terms = Terms {}, bounds: Bounds, opener: Opener }

// It has room for this index, and nothing is left of any earlier search.
pub spec fn Searcher.is_for(self, index: Index) -> Bool {
  @bounds.is_for(index.block_count()) and @opener.is_idle(index)
}

pub fn Searcher.new(index: Index) -> Searcher {
  claim result.is_for(index)

  Searcher {
    bounds: Bounds.new(index.block_count()),
    opener: Opener { are_shown: List.filled(index.catalog.articles.size, false) },
  }
}

fn Searcher.search(edit self, index: Index, query: Query) -> Found {
  proved require @is_for(index), @terms.are_of(index, query.words)
  claim @is_for(index) and result.is_right(index, query)

  var found = Found { hits: [], work: Work {} }, rounds = 0
  versions = index.catalog.versions_in(query.range)
  filter = Filter { versions, current: query.current }

  // A result takes a few blocks, and more if some of the best turn out not to compete.
  all_compete = not query.current and versions.1 - versions.0 == index.catalog.versions.size
  blocks_each = if all_compete { 3 } else { 5 }

  // There's no telling how many results come before a bookmark.
  needed = if query.after is none { min(query.top, largest_round) } else { largest_round }
  round_size = min(needed * blocks_each + 2, largest_round)
  found.hits.reserve(min(query.top, largest_round))

  @bounds.start(index, @terms)
  @opener.frontier = proof_only(Int.max_value())
  prove has_what_is_left(@bounds, index, query, @opener.frontier)
  proof work.starting(index, query, found, @opener.frontier)
  proof bounds_are_true(index, query.words)
  while found.hits.size != query.top {
    invariant @bounds.is_for(index.block_count()) and @opener.is_under_way(index, query, found)
    invariant found.hits.size == query.top
      or has_what_is_left(@bounds, index, query, @opener.frontier)

    spec before = @bounds
    @bounds.next_round(if rounds < small_rounds { round_size } else { largest_round + 1 })
    proof round_is_next(index, query, before, @bounds, @opener.frontier)
    rounds += 1
    if @bounds.round.is_empty() {
      @opener.take_winners(index, query, 0, edit found)
      break
    }

    @opener.open_round(index, @terms, @bounds.round, query, filter, edit found)
  }

  proof work.ending(index, query, found, @opener.frontier)
  @opener.reset(index, found)
  found
}

pub fn Searcher.best_pages(edit self, index: Index, query: Query) -> Found {
  proved require @is_for(index)
  claim @is_for(index)
  claim result.is_right(index, query)

  index.look_up(query.words, edit @terms)
  if @terms.ceiling() > u16.max_value() { return fallback_search.best_pages(index, query) }

  @opener.windows.grow_to(@terms.rares.size, [Window {}; group_size])
  @search(index, query)
}
