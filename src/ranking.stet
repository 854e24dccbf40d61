// What a search asks for, and what makes its answer right. Nothing here knows about blocks.
import ./bookmark { Bookmark }
import ./index { Index }
import ./ranker { Hit }
import ./timelines { is_current }
import ./version { Range, Version }

// How many articles to show.
pub type Top = Int where it >= 1

pub data Query {
  words: List<Text>,
  range: Range,
  top: Top,
  current: Bool = false,
  after: Bookmark? = none,
}

pub spec fn version_at(index: Index, page: Int) -> Version? {
  index.catalog.versions.get((try index.catalog.entries.get(page)).version)
}

pub spec fn is_in_range(index: Index, range: Range, page: Int) -> Bool {
  version_at(index, page) is some(version) and range.includes(version)
}

pub spec fn competes(index: Index, query: Query, page: Int) -> Bool {
  is_in_range(index, query.range, page)
    and (not query.current or is_current(index.catalog, query.range, page))
}

// A page that may be shown: it competes, and has some of the words.
pub spec fn is_match(index: Index, query: Query, page: Int) -> Bool {
  competes(index, query, page) and index.full_score(query.words, page) > 0
}

// Whether one of the hits is a version of this page's article.
pub spec fn has_article(index: Index, hits: [Hit], page: Int) -> Bool {
  any hit in hits { is_same_article(index, hit.page, page) }
}

pub spec fn article_of(index: Index, page: Int) -> Text? {
  index.catalog.articles.get((try index.catalog.entries.get(page)).article)
}

pub spec fn is_same_article(index: Index, a: Int, b: Int) -> Bool {
  // No two articles have one name, so comparing their numbers is enough.
  claim if index.catalog.entries.get(a) is some(one)
      and index.catalog.entries.get(b) is some(other) {
    result == (one.article == other.article)
  }

  article_of(index, a) == article_of(index, b)
}

// Each hit is a match with its true score, and is the best of all that the hits above it leave.
pub spec fn is_in_rank_order(index: Index, query: Query, hits: [Hit]) -> Bool {
  every rank, hit in hits {
    is_match(index, query, hit.page)
      and hit.score == index.full_score(query.words, hit.page)
      and not has_article(index, hits[..rank], hit.page)
      and every page in 0..index.page_count() {
        if is_match(index, query, page) and not has_article(index, hits[..rank], page) {
          index.full_score(query.words, page) <= hit.score
        }
      }
  }
}

// Without a bookmark, every page is past it.
pub spec fn is_past(index: Index, query: Query, page: Int) -> Bool {
  after = query.after else return true
  score = index.full_score(query.words, page)
  score < after.score
    or (score == after.score and article_of(index, page) is some(name) and after.article < name)
}

// An article is passed over just when some matching version of it isn't past the bookmark.
pub spec fn are_passed_over(index: Index, query: Query, hits: [Hit]) -> Bool {
  (every hit in hits {
    is_match(index, query, hit.page) and not is_past(index, query, hit.page)
  })
    and every page in 0..index.page_count() {
      if is_match(index, query, page) {
        is_past(index, query, page) or has_article(index, hits, page)
      }
    }
}

// The hits start at the first result that's past the bookmark.
pub spec fn is_cut_at_bookmark(
  index: Index,
  query: Query,
  passed_over: [Hit],
  hits: [Hit],
) -> Bool {
  opaque

  (every hit in passed_over { not is_past(index, query, hit.page) })
    and (hits.size == 0 or is_past(index, query, hits[0].page))
}

// What a full scan returns after these others, however it breaks ties. It's only short if no
// article is left.
pub spec fn is_ranking(index: Index, query: Query, passed_over: [Hit], hits: [Hit]) -> Bool {
  is_in_rank_order(index, query, passed_over + hits)
    and hits.size <= query.top
    and (hits.size == query.top or every page in 0..index.page_count() {
      if is_match(index, query, page) { has_article(index, passed_over + hits, page) }
    })
}

// Of the pages that could take a place with the same score, the earliest does.
pub spec fn breaks_ties_by_page(index: Index, query: Query, hits: [Hit]) -> Bool {
  every rank, hit in hits {
    every page in 0..index.page_count() {
      if could_replace(index, query, hits[..rank], hit, page) { hit.page <= page }
    }
  }
}

// The same in a reader's terms: a tie goes to the first name, and then to the newest version.
pub spec fn breaks_ties_by_name(index: Index, query: Query, hits: [Hit]) -> Bool {
  every rank, hit in hits {
    every page in 0..index.page_count() {
      if could_replace(index, query, hits[..rank], hit, page) {
        is_preferred(index, hit.page, page)
      }
    }
  }
}

spec fn is_preferred(index: Index, page: Int, other: Int) -> Bool {
  (some(name), some(other_name)) =
    (article_of(index, page), article_of(index, other)) else return false
  (some(version), some(other_version)) =
    (version_at(index, page), version_at(index, other)) else return false
  name < other_name or (name == other_name and version.numbers >= other_version.numbers)
}

spec fn could_replace(index: Index, query: Query, above: [Hit], hit: Hit, page: Int) -> Bool {
  is_match(index, query, page)
    and not has_article(index, above, page)
    and index.full_score(query.words, page) == hit.score
}

// Ties can't change the scores, so the search's are those of any full scan.
pub proof fn rankings_have_the_same_scores(
  index: Index,
  query: Query,
  before_a: [Hit],
  a: [Hit],
  before_b: [Hit],
  b: [Hit],
) {
  require are_passed_over(index, query, before_a), is_ranking(index, query, before_a, a)
  require are_passed_over(index, query, before_b), is_ranking(index, query, before_b, b)
  claim a.size == b.size
  claim every rank in 0..a.size { a[rank].score == b[rank].score }

  passes_over_as_many(index, query, before_a, a, before_b)
  passes_over_as_many(index, query, before_b, b, before_a)
  prove every rank in 0..a.size { rank < b.size and a[rank].score <= b[rank].score } by {
    keeps_up(index, query, before_a, a, before_b, b, rank)
  }

  // The same holds the other way round, so the two are equal.
  prove every rank in 0..b.size { rank < a.size and b[rank].score <= a[rank].score } by {
    keeps_up(index, query, before_b, b, before_a, a, rank)
  }
}

proof fn passes_over_as_many(
  index: Index,
  query: Query,
  before_a: [Hit],
  a: [Hit],
  before_b: [Hit],
) {
  require are_passed_over(index, query, before_a), is_ranking(index, query, before_a, a)
  require are_passed_over(index, query, before_b)
  claim before_a.size <= before_b.size

  if before_a.size > before_b.size { one_is_left(index, before_a, before_b) }
}

// Down to this rank, `a` has more articles than `b` has above it. So one of them was left for `b`.
proof fn keeps_up(
  index: Index,
  query: Query,
  before_a: [Hit],
  a: [Hit],
  before_b: [Hit],
  b: [Hit],
  rank: Int,
) {
  require is_ranking(index, query, before_a, a), is_ranking(index, query, before_b, b)
  require before_a.size == before_b.size, 0 <= rank < a.size
  claim rank < b.size and a[rank].score <= b[rank].score

  start = before_a.size
  one_is_left(
    index,
    (before_a + a)[..start + rank + 1],
    (before_b + b)[..start + min(rank, b.size)],
  )
}

pub proof fn one_is_left(index: Index, more: [Hit], fewer: [Hit]) {
  require more.size > fewer.size, more.all_distinct(hit => article_of(index, hit.page))
  claim any hit in more { not has_article(index, fewer, hit.page) }

  if every hit in more { has_article(index, fewer, hit.page) } {
    articles = fewer.map(hit => article_of(index, hit.page))
    pigeonhole(more, hit => article_of(index, hit.page), articles)
  }
}

// If ties go by name, nothing needs passing over once one result is past the bookmark.
pub proof fn the_rest_are_past(index: Index, query: Query, passed_over: [Hit], hits: [Hit]) {
  require is_ranking(index, query, passed_over, hits),
    breaks_ties_by_name(index, query, passed_over + hits)
  require is_cut_at_bookmark(index, query, passed_over, hits)
  claim are_passed_over(index, query, passed_over)
}
