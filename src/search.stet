// Finds the best pages without scoring them all.
//
// One queue holds blocks, by their bounds, and pages, by their scores. A block that reaches the
// front is opened, which scores its pages and queues them. A page that reaches the front beats all
// that's left, so it's the next result. The blocks that are still waiting at the end were skipped.
import ./index { Index, block_size }
import ./ranker { Hit }
import ./version { Range }

pub data Query { words: List<Text>, range: Range, top: Int }
pub data Work { blocks_opened: Int = 0, pages_scored: Int = 0 }
pub data Found { hits: List<Hit>, work: Work }

// For a block, `best` is the best that it could hold: its bound, on its first page.
data Candidate { best: Hit, is_block: Bool }

// A tie goes to the earlier page. So a block whose bound only equals the last result's score can
// be skipped too, unless it comes before that page.
fn beats(a: Hit, b: Hit) -> Bool {
  a.score > b.score or (a.score == b.score and a.page < b.page)
}

fn goes_first(a: Candidate, b: Candidate) -> Bool { beats(a.best, b.best) }

fn queue_blocks(index: Index, query: Query) -> Heap<Candidate> {
  var blocks = List<Candidate>()
  for block, bound in index.bounds(query.words) {
    if bound > 0 {
      blocks.push(Candidate {
        best: Hit { page: block * block_size, score: bound },
        is_block: true,
      })
    }
  }

  Heap.of(blocks, goes_first)
}

// Queues the pages of a block that could still be shown, and returns how many were scored.
fn open_block(
  index: Index,
  query: Query,
  shown: Set<Text>,
  first_page: Size,
  edit queue: Heap<Candidate>,
) -> Int {
  var scored = 0
  for page in first_page..min(first_page + block_size, index.headings.size) {
    heading = index.headings[page]
    if not query.range.has(heading.version) or shown.has(heading.article) { continue }

    score = index.score(query.words, page)
    scored += 1
    if score > 0 {
      queue.push(Candidate { best: Hit { page, score }, is_block: false }, goes_first)
    }
  }

  scored
}

pub fn best_pages(index: Index, query: Query) -> Found {
  var queue = queue_blocks(index, query)
  var hits = List<Hit>(), shown = Set<Text>(), work = Work {}
  while hits.size < query.top {
    next = queue.pop(goes_first) else break
    if next.is_block {
      work.blocks_opened += 1
      work.pages_scored += open_block(index, query, shown, next.best.page, edit queue)
    } else if shown.add(index.headings[next.best.page].article) {
      hits.push(next.best)
    }
  }

  Found { hits, work }
}
