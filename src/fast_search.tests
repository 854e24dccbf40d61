import random
import ./bookmark { Bookmark }
import ./helpers { Weighed, heading_of, index_with, range_of, removal_of }
import ./version { Range }

// Low limits on the weights make many ties, and the highest make scores that don't fit in 16 bits.
fn any_index(edit rng: random.Rng, run_count: Size) -> Index {
  limit = [2, 5, 1000, 32_768, 65_536][rng.below(5)]
  rarity = 1 + rng.below(8)
  var pages = List<Weighed>(), article = 0
  for _ in 0..run_count {
    if rng.below(3) == 0 { article = rng.below(50) }
    pages.grow_by(1 + rng.below(9), Weighed {
      heading: heading_of("{article}", "{rng.below(4)}"),
      card: u16(rng.below(limit)),
      fee: if rng.below(rarity) == 0 { u16(rng.below(limit)) } else { 0 },
    })
  }

  removals = List.filled_by(rng.below(30), _ => removal_of("{rng.below(50)}", "{rng.below(4)}.5"))
  index_with(pages, removals)
}

fn check_two_lists(edit searcher: Searcher, index: Index, query: Query) {
  found = searcher.best_pages(index, query)
  expect found == fallback_search.best_pages(index, query)

  last = found.hits.last() else return
  after = Bookmark { score: last.score, article: index.catalog.article(last.page) }
  next = Query { ..query, after }
  expect searcher.best_pages(index, next) == fallback_search.best_pages(index, next)
}

fn check_searches(seed: Int, run_count: Size) {
  var rng = random.new(seed)
  index = any_index(edit rng, run_count)
  var searcher = Searcher.new(index)
  for _ in 0..8 {
    all_words: List<Text> = ["card", "tax", "fee"]
    query = Query {
      words: all_words.filter(_ => rng.below(3) > 0),
      range: if rng.below(3) == 0 {
        Range {}
      } else {
        range_of("{rng.below(3)}", "{rng.below(5)}")
      },
      top: [1, 2, 10, Int.max_value()][rng.below(4)],
    }

    check_two_lists(edit searcher, index, query)
    check_two_lists(edit searcher, index, Query { ..query, current: true })
  }
}

test "the results and the work are the fallback search's, query after query" (seed: u32, size: u8) {
  check_searches(seed, size % 64)
}

test "that holds too with more blocks than a round has" {
  set_time_limit(120s)
  check_searches(each(0..8), 700)
}
