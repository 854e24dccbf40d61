// What the masks, windows and vectors for one block stand for.
part of fast_search

spec fn article_at(index: Index, page: Int) -> Int {
  if index.catalog.entries.get(page) is some(entry) { entry.article } else { -1 }
}

spec fn Filter.is_of(self, index: Index, query: Query) -> Bool {
  index.catalog.are_ends_of(query.range, @versions) and @current == query.current
}

spec fn is_mask(index: Index, block: Int, filter: Filter, mask: u16) -> Bool {
  block < index.block_count() and every k in 0..block_size {
    if index.catalog.entries.get(block * block_size + k) is some(entry) {
      has_bit(mask, k)
        == (filter.versions.0 <= entry.version < filter.versions.1
          and (not filter.current
            or index.timelines.lasts_until(block * block_size + k, filter.versions.1)))
    }
  }
}

spec fn is_window(index: Index, term: Rare, block: Int, window: Window) -> Bool {
  opaque

  first = index.catalog.revision(block * block_size)
  index.shards.get(term.shard) is some(shard) and every k in 0..block_size {
    first + k > index.catalog.last_revision(block)
      or shard.weight_in(window, k) == shard.weight(term.extent, first + k)
  }
}

spec fn has_window(
  index: Index,
  term: Rare,
  group: [Waiting],
  windows: [Window; group_size],
  at: Int,
) -> Bool {
  0 <= at < min(group.size, group_size) and is_window(index, term, group[at].block, windows[at])
}

spec fn is_prepared(
  competing: [u16; group_size],
  windows: [[Window; group_size]],
  index: Index,
  terms: Terms,
  group: [Waiting],
  filter: Filter,
) -> Bool {
  group.size <= group_size and terms.rares.size <= windows.size and every at, waiting in group {
    is_mask(index, waiting.block, filter, competing[at])
      and (competing[at] == 0 or every position, term in terms.rares {
        is_window(index, term, waiting.block, windows[position][at])
      })
  }
}

// What's been prepared at `at` is this block's.
spec fn is_ready(
  competing: [u16; group_size],
  windows: [[Window; group_size]],
  index: Index,
  terms: Terms,
  query: Query,
  at: Int,
  block: Int,
) -> Bool {
  0 <= at < group_size
    and terms.rares.size <= windows.size
    and (every k in 0..block_size {
      page = block * block_size + k
      page >= index.page_count() or has_bit(competing[at], k) == competes(index, query, page)
    })
    and (competing[at] == 0 or every position, term in terms.rares {
      is_window(index, term, block, windows[position][at])
    })
}

spec fn is_unshown(run: Run, are_shown: [Bool], lane: Int) -> Bool {
  has_bit(run.pages, lane) and are_shown.get(run.article) == false
}

// Just the hits' articles are marked.
spec fn shows(are_shown: [Bool], index: Index, hits: [Hit]) -> Bool {
  are_shown.size == index.catalog.articles.size and every article, is_shown in are_shown {
    is_shown == any hit in hits { article_at(index, hit.page) == article }
  }
}

spec fn are_scores(
  index: Index,
  commons: [u32],
  rares: [Rare],
  block: Int,
  scores: [u16; block_size],
) -> Bool {
  first = index.catalog.revision(block * block_size)
  every k in 0..block_size {
    first + k > index.catalog.last_revision(block)
      or scores[k] == index.score_of(commons, rares, first + k)
  }
}

spec fn are_page_scores(index: Index, query: Query, block: Int, scores: [u16; block_size]) -> Bool {
  every k in 0..block_size {
    page = block * block_size + k
    page >= index.page_count() or scores[k] == index.full_score(query.words, page)
  }
}

spec fn Scored.page(self) -> Int { 0xffff_ffff - @rank % 0x1_0000_0000 }

// It's a match, with its own score and article.
spec fn Scored.is_true(self, index: Index, query: Query) -> Bool {
  is_match(index, query, @page())
    and @rank == page_rank(index, query, @page())
    and @article == article_at(index, @page())
}

// The page doesn't match, or the queue has it or a better page of its article.
spec fn is_covered(index: Index, query: Query, queue: [Scored], page: Int) -> Bool {
  index.full_score(query.words, page) <= 0 or any scored in queue {
    scored.article == article_at(index, page) and scored.rank >= page_rank(index, query, page)
  }
}

// The queue has lost nothing, and has only gained pages of this block.
spec fn has_grown(
  index: Index,
  query: Query,
  before: [Scored],
  after: [Scored],
  block: Int,
) -> Bool {
  is_heap(after, is_higher)
    and (every scored in before { after.has(scored) })
    and every scored in after {
      before.has(scored) or (scored.is_true(index, query) and scored.page() / block_size == block)
    }
}

proof fn both_bits(a: u16, b: u16) {
  claim every k in 0..16 { has_bit(a & b, k) == (has_bit(a, k) and has_bit(b, k)) }
}

spec fn bits_below(mask: u16, end: Int) -> Int {
  if end <= 0 { 0 } else { bits_below(mask, end - 1) + Int(has_bit(mask, end - 1)) }
}

proof fn all_bits(mask: u16) { claim mask.count_ones() == bits_below(mask, 16) }

proof fn counting_lanes(index: Index, query: Query, hits: [Hit], block: Int, mask: u16, end: Int) {
  require 0 <= end,
    every k in 0..end {
      has_bit(mask, k) == is_wanted(index, query, hits, block * block_size + k)
    }

  claim bits_below(mask, end) == wanted_in(index, query, hits, block, end)

  if end > 0 { counting_lanes(index, query, hits, block, mask, end - 1) }
}

proof fn counting_bits(index: Index, query: Query, hits: [Hit], block: Int, mask: u16) {
  require every k in 0..block_size {
    has_bit(mask, k) == is_wanted(index, query, hits, block * block_size + k)
  }

  claim mask.count_ones() == wanted_in(index, query, hits, block, block_size)

  all_bits(mask)
  counting_lanes(index, query, hits, block, mask, block_size)
}
