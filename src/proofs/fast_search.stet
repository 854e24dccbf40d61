// Why the fast search's queue and rounds keep to the argument in progress.stet.
part of fast_search

spec fn Opener.is_idle(self, index: Index) -> Bool {
  @queue.items().is_empty() and shows(@are_shown, index, [])
}

// The queue has only pages of opened blocks, and stands for each of those that could still be
// shown.
spec fn is_queue_for(
  index: Index,
  query: Query,
  hits: [Hit],
  queue: [Scored],
  frontier: Int,
) -> Bool {
  is_heap(queue, is_higher)
    and (every scored in queue { scored.is_true(index, query) and scored.rank <= frontier })
    and every page in 0..index.page_count() {
      not is_wanted(index, query, hits, page)
        or is_left(index, query, frontier, page / block_size)
        or is_covered(index, query, queue, page)
    }
}

spec fn Opener.is_under_way(self, index: Index, query: Query, found: Found) -> Bool {
  is_progress(index, query, found, @frontier)
    and shows(@are_shown, index, found.ranked())
    and is_queue_for(index, query, found.ranked(), @queue.items(), @frontier)
}

proof fn front_is_next(
  index: Index,
  query: Query,
  found: Found,
  more: Found,
  queue: [Scored],
  frontier: Int,
  hit: Hit,
) {
  require is_progress(index, query, found, frontier), found.hits.size < query.top
  require has_added(index, query, found, more, hit)
  require is_queue_for(index, query, found.ranked(), queue, frontier), queue.size > 0
  require hit.page <= u32.max_value(), rank(hit.score, hit.page) == queue[0].rank
  require tops_the_rest(index, query, frontier, queue[0].rank - 1)
  require every shown in found.ranked() { article_at(index, shown.page) != queue[0].article }
  claim is_progress(index, query, more, frontier)
  claim article_at(index, hit.page) == queue[0].article

  bounds_are_true(index, query.words)
  work.taking(index, query, found, more, frontier, hit)
}

proof fn dropping_a_shown_page(
  index: Index,
  query: Query,
  hits: [Hit],
  more: [Hit],
  queue: [Scored],
  rest: [Scored],
  frontier: Int,
) {
  require is_queue_for(index, query, hits, queue, frontier), hits.is_prefix_of(more), queue.size > 0
  require is_heap(rest, is_higher), is_permutation(rest + [queue[0]], queue)
  require any hit in more { article_at(index, hit.page) == queue[0].article }
  claim is_queue_for(index, query, more, rest, frontier)
}

proof fn queueing_a_block(
  index: Index,
  query: Query,
  hits: [Hit],
  before: [Scored],
  after: [Scored],
  frontier: Int,
  block: Int,
) {
  require is_queue_for(index, query, hits, before, frontier), is_next(index, query, frontier, block)
  require every scored in before { scored.rank <= block_rank(index, query, block) }
  require has_grown(index, query, before, after, block)
  require every k in 0..block_size {
    page = block * block_size + k
    if is_wanted(index, query, hits, page) { is_covered(index, query, after, page) }
  }

  claim is_queue_for(index, query, hits, after, block_rank(index, query, block))

  bounds_are_true(index, query.words)
}

// Where the frontier is once the first `count` of these blocks have been opened.
spec fn frontier_after(start: Int, blocks: [Waiting], count: Int) -> Int {
  last = blocks.get(count - 1) else return start
  rank(last.bound, last.block * block_size)
}

spec fn are_next(index: Index, query: Query, frontier: Int, blocks: [Waiting]) -> Bool {
  every at, waiting in blocks {
    waiting.bound == index.full_bound(query.words, waiting.block)
      and is_next(index, query, frontier_after(frontier, blocks, at), waiting.block)
  }
}

spec fn has_what_is_left(bounds: Bounds, index: Index, query: Query, frontier: Int) -> Bool {
  every block in 0..bounds.size() {
    bounds.left(block)
      == if is_left(index, query, frontier, block) {
        index.full_bound(query.words, block)
      } else {
        0
      }
  }
}

proof fn round_is_next(index: Index, query: Query, before: Bounds, after: Bounds, frontier: Int) {
  require has_what_is_left(before, index, query, frontier)
  require after.is_round_after(before), after.is_for(index.block_count())
  claim are_next(index, query, frontier, after.round)
  claim has_what_is_left(
    after,
    index,
    query,
    frontier_after(frontier, after.round, after.round.size),
  )
  claim if after.round.is_empty() { tops_the_rest(index, query, frontier, 0) }
}
