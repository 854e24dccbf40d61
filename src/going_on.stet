// What a reader gets by going on from each list's last result, while the pages don't change.
import ./index { Index }
import ./ranker { Hit }
import ./ranking {
  Query, are_passed_over, article_of, breaks_ties_by_name, has_article, is_match, is_past,
  is_ranking,
}

pub spec data Listing { query: Query, passed_over: List<Hit>, hits: List<Hit> }

// `Portal.answer` claims this of every answer.
pub spec fn Listing.is_right(self, index: Index) -> Bool {
  are_passed_over(index, @query, @passed_over)
    and is_ranking(index, @query, @passed_over, @hits)
    and breaks_ties_by_name(index, @query, @passed_over + @hits)
}

// They may ask for different numbers of results.
spec fn is_same_search(a: Query, b: Query) -> Bool {
  a.words == b.words and a.range == b.range and a.current == b.current
}

spec fn Listing.follows(self, index: Index, earlier: Listing) -> Bool {
  (some(after), some(last)) = (@query.after, earlier.hits.last()) else return false
  after.score == last.score and article_of(index, last.page) == after.article
}

spec fn are_in_turn(index: Index, query: Query, lists: [Listing]) -> Bool {
  lists.size > 0 and every at, list in lists {
    is_same_search(list.query, query)
      and list.is_right(index)
      and if at == 0 { list.query.after is none } else { list.follows(index, lists[at - 1]) }
  }
}

pub proof fn every_article_is_reached(index: Index, query: Query, lists: [Listing]) {
  require are_in_turn(index, query, lists)

  // Once a list is short, every article that matches has been shown.
  claim if lists.last() is some(last) and last.hits.size < last.query.top {
    every page in 0..index.page_count() {
      if is_match(index, query, page) { is_shown(index, lists, lists.size, page) }
    }
  }

  // No list has any version of an article that an earlier one showed.
  claim every at, list in lists {
    every hit in list.hits { not is_shown(index, lists, at, hit.page) }
  }

  // The lists can't go on forever.
  claim lists.size <= index.page_count() + 1

  prove every at, list in lists {
    every hit in list.hits { not is_shown(index, lists, at, hit.page) }
  } by {
    passes_over_what_was_shown(index, query, lists, at)
    hits_are_new(index, list)
  }

  passes_over_what_was_shown(index, query, lists, lists.size - 1)
  hits_are_new(index, lists[lists.size - 1])
}

// Whether one of the first `count` lists has the page's article.
spec fn is_shown(index: Index, lists: [Listing], count: Int, page: Int) -> Bool {
  any at, list in lists { at < count and has_article(index, list.hits, page) }
}

proof fn hits_are_new(index: Index, list: Listing) {
  require list.is_right(index)
  claim every hit in list.hits {
    0 <= hit.page < index.page_count() and not has_article(index, list.passed_over, hit.page)
  }

  claim list.passed_over.size <= index.page_count()

  pigeonhole_in_range(list.passed_over, hit => hit.page, 0, index.page_count())
}

proof fn passes_over_what_was_shown(index: Index, query: Query, lists: [Listing], at: Int) {
  require are_in_turn(index, query, lists), 0 <= at < lists.size
  claim lists[at].passed_over.size >= at
  claim every page in 0..index.page_count() {
    has_article(index, lists[at].passed_over, page) == is_shown(index, lists, at, page)
  }

  if at > 0 {
    passes_over_what_was_shown(index, query, lists, at - 1)
    going_on_once(index, lists[at - 1], lists[at])
  }
}

proof fn going_on_once(index: Index, earlier: Listing, next: Listing) {
  spec so_far = earlier.passed_over + earlier.hits

  require earlier.is_right(index), next.is_right(index)
  require is_same_search(earlier.query, next.query), next.follows(index, earlier)

  claim next.passed_over.size > earlier.passed_over.size
  claim every page in 0..index.page_count() {
    has_article(index, next.passed_over, page) == has_article(index, so_far, page)
  }

  prove earlier.hits.last() == so_far[so_far.size - 1]
  prove every hit in so_far { not is_past(index, next.query, hit.page) }
  prove every hit in so_far { has_article(index, next.passed_over, hit.page) }
  prove every hit in next.passed_over { has_article(index, so_far, hit.page) }
  if so_far.size > next.passed_over.size { ranking.one_is_left(index, so_far, next.passed_over) }
}
