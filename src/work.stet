// The work that a search reports, and what it has to be.
import ./index { Index }
import ./ranker { Hit }
import ./ranking {
  Query, breaks_ties_by_page, competes, has_article, is_cut_at_bookmark, is_in_rank_order, is_match,
  is_ranking, is_same_article,
}
import ./shard { block_size }

part proofs/progress

pub data Work { blocks_opened: Int = 0, pages_scored: Int = 0 }

// A search that goes on from a bookmark still has to find the results up to it, so that it shows
// none of their articles by a version that scores less. Those results are `passed_over`.
pub data Found { passed_over: List<Hit> = [], hits: List<Hit>, work: Work }

pub spec fn Found.ranked(self) -> [Hit] {
  opaque

  @passed_over + @hits
}

// Adds the next result in rank order.
pub inline fn Found.add(edit self, index: Index, query: Query, hit: Hit) {
  proved require hit.score == index.full_score(query.words, hit.page)
  claim has_added(index, query, old self, self, hit)

  if query.after is some(after)
      and @hits.is_empty()
      and not after.is_before(hit.score, index.catalog.article(hit.page)) {
    @passed_over.push(hit)
  } else {
    @hits.push(hit)
  }
}

// This is higher for a higher score, or else for an earlier page.
pub spec fn rank(score: Int, page: Int) -> Int { score * 0x1_0000_0000 + 0xffff_ffff - page }

// The best that a block could hold is its bound, on its first page.
pub spec fn block_rank(index: Index, query: Query, block: Int) -> Int {
  rank(index.full_bound(query.words, block), block * block_size)
}

// A block is opened unless its bound is 0, or a full list of results all beat it.
spec fn is_opened(index: Index, query: Query, found: Found, block: Int) -> Bool {
  index.full_bound(query.words, block) > 0
    and (found.hits.size < query.top
      or any hit in found.ranked() { rank(hit.score, hit.page) <= block_rank(index, query, block) })
}

// An opened block's page is scored if it competes, unless its article's result beats the block.
spec fn is_scored(index: Index, query: Query, hits: [Hit], page: Int) -> Bool {
  competes(index, query, page) and not any hit in hits {
    is_same_article(index, hit.page, page)
      and rank(hit.score, hit.page) > block_rank(index, query, page / block_size)
  }
}

spec fn scored_in(index: Index, query: Query, hits: [Hit], block: Int) -> Int {
  opaque

  range_list(0, block_size).count(lane => is_scored(index, query, hits, block * block_size + lane))
}

pub spec fn is_work_for(index: Index, query: Query, found: Found) -> Bool {
  opaque

  blocks = range_list(0, index.block_count())
  found.work.blocks_opened == blocks.count(block => is_opened(index, query, found, block))
    and found.work.pages_scored == blocks.sum(block => if is_opened(index, query, found, block) {
      scored_in(index, query, found.ranked(), block)
    } else {
      0
    })
}

// All that either search promises.
pub spec fn Found.is_right(self, index: Index, query: Query) -> Bool {
  is_ranking(index, query, @passed_over, @hits)
    and is_cut_at_bookmark(index, query, @passed_over, @hits)
    and breaks_ties_by_page(index, query, @passed_over + @hits)
    and is_work_for(index, query, self)
}
