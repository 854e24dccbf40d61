// The search for a query whose scores might not fit in 16 bits. Every other query is answered by
// fast_search.stet. This one is simpler, so the tests also use it as a model of that one.
//
// One queue holds blocks, by their bounds, and pages, by their scores. A block that reaches the
// front is opened, which scores its pages and queues them. A page that reaches the front beats all
// that's left, so it's the next result. The blocks that are still waiting at the end were skipped.
import ./index { Index, bounds_are_true }
import ./ranker { Hit }
import ./ranking { Query, article_of, has_article, is_match }
import ./shard { block_size }
import ./work { Found, Work, block_rank, is_left, is_progress, rank, wanted_in }

// For a block, `best` is the best that it could hold: its bound, on its first page.
data Candidate { best: Hit, is_block: Bool }

// A tie goes to the earlier page. So a block whose bound only equals the last result's score can
// be skipped too, unless it comes before that page.
fn beats(a: Hit, b: Hit) -> Bool {
  a.score > b.score or (a.score == b.score and a.page < b.page)
}

fn goes_first(a: Candidate, b: Candidate) -> Bool { beats(a.best, b.best) }

// Whether the queue holds this page or its block, with a score that's at least the page's.
spec fn is_waiting(index: Index, query: Query, queue: [Candidate], page: Size) -> Bool {
  any candidate in queue { stands_for(index, query, candidate, page) }
}

spec fn stands_for(index: Index, query: Query, candidate: Candidate, page: Size) -> Bool {
  width = if candidate.is_block { block_size } else { 1 }
  candidate.best.page <= page < candidate.best.page + width
    and index.full_score(query.words, page) <= candidate.best.score
}

spec fn is_shown(index: Index, shown: Set<Text>, page: Size) -> Bool {
  article_of(index, page) is some(article) and shown.has(article)
}

// The queue is in order, and each page in it is a match with its true score.
spec fn is_sound(index: Index, query: Query, queue: [Candidate]) -> Bool {
  is_heap(queue, goes_first) and every candidate in queue {
    candidate.is_block
      or (is_match(index, query, candidate.best.page)
        and candidate.best.score == index.full_score(query.words, candidate.best.page))
  }
}

spec fn stands_for_block(index: Index, query: Query, candidate: Candidate, block: Int) -> Bool {
  candidate.is_block
    and candidate.best.page == block * block_size
    and candidate.best.score == index.full_bound(query.words, block)
}

// The queue has each block that's left, once, and nothing that's above the frontier.
spec fn has_blocks(index: Index, query: Query, queue: [Candidate], frontier: Int) -> Bool {
  (every candidate in queue { is_due(index, query, candidate, frontier) })
    and every block in 0..index.block_count() {
      copies(queue, block) == Int(is_left(index, query, frontier, block))
    }
}

spec fn is_due(index: Index, query: Query, candidate: Candidate, frontier: Int) -> Bool {
  block = candidate.best.page / block_size
  rank(candidate.best.score, candidate.best.page) <= frontier
    and candidate.best.page < index.page_count()
    and if candidate.is_block {
      stands_for_block(index, query, candidate, block)
    } else {
      not is_left(index, query, frontier, block)
    }
}

spec fn copies(queue: [Candidate], block: Int) -> Int {
  queue.count(candidate => candidate.is_block and candidate.best.page == block * block_size)
}

spec fn above_every_rank() -> Int { rank(Int.max_value() + 1, 0) }

fn queue_blocks(index: Index, query: Query) -> Heap<Candidate> {
  claim is_sound(index, query, result.items())
  claim has_blocks(index, query, result.items(), above_every_rank())
  claim every block in 0..index.block_count() {
    block_rank(index, query, block) < above_every_rank()
  }

  claim every page in 0..index.page_count() {
    if is_match(index, query, page) { is_waiting(index, query, result.items(), page) }
  }

  proof bounds_are_true(index, query.words)
  var blocks = List<Candidate>()
  bounds = index.bounds(query.words)

  for block, bound in bounds {
    invariant every candidate in blocks {
      candidate.is_block and is_due(index, query, candidate, above_every_rank())
    }

    invariant every other in 0..index.block_count() {
      copies(blocks, other) == Int(other < block and bounds[other] > 0)
    }

    invariant every page in 0..index.page_count() {
      if page / block_size < block and is_match(index, query, page) {
        is_waiting(index, query, blocks, page)
      }
    }

    if bound > 0 {
      blocks.push(Candidate {
        best: Hit { page: block * block_size, score: bound },
        is_block: true,
      })
    }
  }

  Heap.of(blocks, goes_first)
}

// Queues the pages of a block that could still be shown, and returns how many were scored.
fn open_block(
  index: Index,
  query: Query,
  words_by_block: [List<u32>],
  shown: Set<Text>,
  first_page: Size,
  edit queue: Heap<Candidate>,
  hits: ProofOnly<List<Hit>>,
) -> Int {
  spec block = first_page / block_size
  proved require index.are_words_by_block(query.words, query.words.size, words_by_block)
  proved require first_page % block_size == 0, first_page < index.page_count()
  proved require every page in 0..index.page_count() {
    is_shown(index, shown, page) == has_article(index, hits, page)
  }

  proved require has_blocks(index, query, queue.items(), block_rank(index, query, block))
  proved require is_sound(index, query, queue.items())
  claim is_sound(index, query, queue.items())
  claim has_blocks(index, query, queue.items(), block_rank(index, query, block))
  claim result == wanted_in(index, query, hits, block, block_size)
  claim every page in 0..index.page_count() {
    if is_waiting(index, query, (old queue).items(), page)
        or (first_page <= page < first_page + block_size
          and is_match(index, query, page)
          and not is_shown(index, shown, page)) {
      is_waiting(index, query, queue.items(), page)
    }
  }

  proof bounds_are_true(index, query.words)
  var scores = [0; block_size], scored = 0
  for page in first_page..min(first_page + block_size, index.page_count()) {
    invariant has_blocks(index, query, queue.items(), block_rank(index, query, block))
    invariant scored == wanted_in(index, query, hits, block, page - first_page)
    invariant scored == 0 or index.are_scores_of(query.words, block, scores)
    invariant every other in 0..index.page_count() {
      if is_waiting(index, query, (old queue).items(), other)
          or (first_page <= other < page
            and is_match(index, query, other)
            and not is_shown(index, shown, other)) {
        is_waiting(index, query, queue.items(), other)
      }
    }

    if not query.range.has(index.catalog.version(page)) { continue }
    if query.current and not index.timelines.is_current(index.catalog, query.range, page) {
      continue
    }

    if shown.has(index.catalog.article(page)) { continue }

    // The block's weights are read together, but only once one of its pages is wanted.
    if scored == 0 {
      scores = index.scores(query.words, words_by_block, first_page / block_size)
    }

    score = scores[page - first_page]
    scored += 1
    if score > 0 {
      queue.push(Candidate { best: Hit { page, score }, is_block: false }, goes_first)
    }
  }

  scored
}

pub fn best_pages(index: Index, query: Query) -> Found {
  claim result.is_right(index, query)

  words_by_block = index.words_by_block(query.words)
  var queue = queue_blocks(index, query)
  var found = Found { hits: [], work: Work {} }, shown = Set<Text>()
  spec var frontier = above_every_rank()
  proof work.starting(index, query, found, frontier)
  while found.hits.size < query.top {
    invariant is_progress(index, query, found, frontier)
    invariant has_blocks(index, query, queue.items(), frontier)
    invariant every hit in found.ranked() { article_of(index, hit.page) is not none }
    invariant is_sound(index, query, queue.items())
    invariant every page in 0..index.page_count() {
      is_shown(index, shown, page) == has_article(index, found.ranked(), page)
    }

    invariant every page in 0..index.page_count() {
      if is_match(index, query, page) {
        has_article(index, found.ranked(), page) or is_waiting(index, query, queue.items(), page)
      }
    }

    spec waiting = queue.items()
    next = queue.pop(goes_first) else break
    spec own = rank(next.best.score, next.best.page)
    prove every candidate in waiting { rank(candidate.best.score, candidate.best.page) <= own }
    prove work.tops_the_rest(index, query, frontier, own)
    spec before = found
    if next.is_block {
      spec block = next.best.page / block_size
      prove work.is_next(index, query, frontier, block)
      found.work.blocks_opened += 1
      found.work.pages_scored += open_block(
        index,
        query,
        words_by_block,
        shown,
        next.best.page,
        edit queue,
        proof_only(before.ranked()),
      )
      proof work.opening(index, query, before, found, frontier, block)
      spec frontier = own
    } else if shown.add(index.catalog.article(next.best.page)) {
      found.add(index, query, next.best)
      proof work.taking(index, query, before, found, frontier, next.best)
    }
  }

  proof work.ending(index, query, found, frontier)
  found
}
