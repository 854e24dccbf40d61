// The argument that both searches share. Each opens the blocks from the best down, and takes a page
// once no block that's left could beat it. The *frontier* is the rank of the last block opened.
part of work

pub spec fn page_rank(index: Index, query: Query, page: Int) -> Int {
  rank(index.full_score(query.words, page), page)
}

pub spec fn is_left(index: Index, query: Query, frontier: Int, block: Int) -> Bool {
  index.full_bound(query.words, block) > 0 and block_rank(index, query, block) < frontier
}

spec fn is_done(index: Index, query: Query, frontier: Int, block: Int) -> Bool {
  index.full_bound(query.words, block) > 0 and block_rank(index, query, block) >= frontier
}

// No block that's left has a rank above `limit`.
pub spec fn tops_the_rest(index: Index, query: Query, frontier: Int, limit: Int) -> Bool {
  every block in 0..index.block_count() {
    if is_left(index, query, frontier, block) { block_rank(index, query, block) <= limit }
  }
}

pub spec fn is_next(index: Index, query: Query, frontier: Int, block: Int) -> Bool {
  0 <= block < index.block_count()
    and is_left(index, query, frontier, block)
    and tops_the_rest(index, query, frontier, block_rank(index, query, block))
}

pub spec fn is_wanted(index: Index, query: Query, hits: [Hit], page: Int) -> Bool {
  competes(index, query, page) and not has_article(index, hits, page)
}

pub spec fn wanted_in(index: Index, query: Query, hits: [Hit], block: Int, lanes: Int) -> Int {
  range_list(0, lanes).count(lane => is_wanted(index, query, hits, block * block_size + lane))
}

spec fn blocks_done(index: Index, query: Query, frontier: Int) -> Int {
  range_list(0, index.block_count()).count(block => is_done(index, query, frontier, block))
}

spec fn scored_if_done(index: Index, query: Query, hits: [Hit], frontier: Int, block: Int) -> Int {
  if is_done(index, query, frontier, block) { scored_in(index, query, hits, block) } else { 0 }
}

spec fn pages_done(index: Index, query: Query, hits: [Hit], frontier: Int) -> Int {
  range_list(0, index.block_count())
    .sum(block => scored_if_done(index, query, hits, frontier, block))
}

// The hits so far are right and beat every block that's left, and the work so far has been counted.
pub spec fn is_progress(index: Index, query: Query, found: Found, frontier: Int) -> Bool {
  opaque

  claim if result {
    found.hits.size <= query.top and every hit in found.ranked() { hit.page < index.page_count() }
  }

  (hits, work) = (found.ranked(), found.work)
  found.hits.size <= query.top
    and is_cut_at_bookmark(index, query, found.passed_over, found.hits)
    and is_in_rank_order(index, query, hits)
    and breaks_ties_by_page(index, query, hits)
    and (every hit in hits {
      tops_the_rest(index, query, frontier, rank(hit.score, hit.page) - 1)
    })
    and (found.hits.size < query.top or any hit in hits { rank(hit.score, hit.page) <= frontier })
    and work.blocks_opened == blocks_done(index, query, frontier)
    and work.pages_scored == pages_done(index, query, hits, frontier)
}

// The hit has been shown or passed over, whichever was right.
pub spec fn has_added(index: Index, query: Query, before: Found, after: Found, hit: Hit) -> Bool {
  after.ranked() == before.ranked() + [hit]
    and after.hits.size <= before.hits.size + 1
    and after.work == before.work
    and if is_cut_at_bookmark(index, query, before.passed_over, before.hits) {
      is_cut_at_bookmark(index, query, after.passed_over, after.hits)
    }
}

pub proof fn starting(index: Index, query: Query, found: Found, frontier: Int) {
  require found == Found { hits: [], work: Work {} }
  require every block in 0..index.block_count() { block_rank(index, query, block) < frontier }
  claim is_progress(index, query, found, frontier) and found.ranked() == []
}

pub proof fn opening(
  index: Index,
  query: Query,
  before: Found,
  after: Found,
  frontier: Int,
  next: Int,
) {
  spec hits = before.ranked()

  require is_progress(index, query, before, frontier), before.hits.size < query.top
  require after.passed_over == before.passed_over, after.hits == before.hits
  require is_next(index, query, frontier, next)
  require after.work.blocks_opened == before.work.blocks_opened + 1
  require after.work.pages_scored
    == before.work.pages_scored + wanted_in(index, query, hits, next, block_size)

  spec lower = block_rank(index, query, next)
  claim is_progress(index, query, after, lower) and after.ranked() == hits

  blocks = range_list(0, index.block_count())
  prove scored_in(index, query, hits, next) == wanted_in(index, query, hits, next, block_size) by {
    count_same(
      range_list(0, block_size),
      lane => is_scored(index, query, hits, next * block_size + lane),
      lane => is_wanted(index, query, hits, next * block_size + lane),
    )
  }

  count_differs_at(
    blocks,
    next,
    block => is_done(index, query, lower, block),
    block => is_done(index, query, frontier, block),
  )
  sum_differs_at(
    blocks,
    next,
    block => scored_if_done(index, query, hits, lower, block),
    block => scored_if_done(index, query, hits, frontier, block),
  )
}

pub proof fn taking(
  index: Index,
  query: Query,
  before: Found,
  after: Found,
  frontier: Int,
  next: Hit,
) {
  spec hits = before.ranked()
  spec own = rank(next.score, next.page)

  require is_progress(index, query, before, frontier), before.hits.size < query.top
  require has_added(index, query, before, after, next)
  require is_match(index, query, next.page), next.score == index.full_score(query.words, next.page)
  require not has_article(index, hits, next.page)
  require own <= frontier, tops_the_rest(index, query, frontier, own - 1)
  require every page in 0..index.page_count() {
    if is_match(index, query, page) and not has_article(index, hits, page) {
      page_rank(index, query, page) <= own
    }
  }

  claim is_progress(index, query, after, frontier)

  unfold is_progress(index, query, before, frontier)
  more = hits + [next]
  prove breaks_ties_by_page(index, query, more)
  prove every block in 0..index.block_count() {
    if is_done(index, query, frontier, block) {
      scored_in(index, query, more, block) == scored_in(index, query, hits, block)
    }
  }

  prove pages_done(index, query, more, frontier) == pages_done(index, query, hits, frontier)
}

pub proof fn ending(index: Index, query: Query, found: Found, frontier: Int) {
  require is_progress(index, query, found, frontier)
  require found.hits.size == query.top
    or (tops_the_rest(index, query, frontier, 0) and every page in 0..index.page_count() {
      if is_match(index, query, page) { has_article(index, found.ranked(), page) }
    })

  claim found.is_right(index, query)

  prove every block in 0..index.block_count() {
    is_opened(index, query, found, block) == is_done(index, query, frontier, block)
  }

  prove is_work_for(index, query, found)
}

pub proof fn work_is_within_the_index(index: Index, query: Query, found: Found) {
  require is_work_for(index, query, found)
  claim 0 <= found.work.blocks_opened <= index.block_count()
  claim 0 <= found.work.pages_scored <= index.page_count()

  scored_before(index, query, found, index.block_count())
}

proof fn scored_before(index: Index, query: Query, found: Found, end: Int) {
  require 0 <= end <= index.block_count()

  spec scored = range_list(0, end).sum(block => if is_opened(index, query, found, block) {
    scored_in(index, query, found.ranked(), block)
  } else {
    0
  })

  claim 0 <= scored <= min(end * block_size, index.page_count())

  if end > 0 {
    scored_before(index, query, found, end - 1)
    scored_in_lanes(index, query, found.ranked(), end - 1, block_size)
  }
}

proof fn scored_in_lanes(index: Index, query: Query, hits: [Hit], block: Int, end: Int) {
  require 0 <= block < index.block_count(), 0 <= end

  spec scored =
    range_list(0, end).count(lane => is_scored(index, query, hits, block * block_size + lane))
  claim scored <= min(end, index.page_count() - block * block_size)

  if end > 0 { scored_in_lanes(index, query, hits, block, end - 1) }
}
