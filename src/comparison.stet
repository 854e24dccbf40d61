// Compares the search's results with the full scan's.
import ./catalog { Heading }

pub data Ranked { heading: Heading, score: Int }

pub type Verdict =
  | identical
  | ties_differ  // The scores are the same, but tied articles are in another order or were cut off.
  | mismatch

// Whether each of the results is in the full scan's list too, or ties for its last place.
fn are_accounted_for(results: [Ranked], full_scan: [Ranked], left_out: [Ranked], top: Int) -> Bool {
  by_article = Map.of(full_scan, ranked => (ranked.heading.article, ranked))
  confirmed = Set.of(left_out)
  results.all(ranked => match by_article.get(ranked.heading.article) {
    some(other) => other == ranked
    none =>
      full_scan.size == top and full_scan.last()?.score == ranked.score and confirmed.has(ranked)
  })
}

// All that the spec allows: the scores are the same, and a page that the full scan doesn't list is
// from another article, which the full scan itself finds to tie for the last place of a full list.
spec fn differ_only_in_ties(
  results: [Ranked],
  full_scan: [Ranked],
  left_out: [Ranked],
  top: Int,
) -> Bool {
  results.size == full_scan.size
    and (every rank, ranked in results { ranked.score == full_scan[rank].score })
    and results.all_distinct(ranked => ranked.heading.article)
    and every ranked in results {
      full_scan.has(ranked) or (left_out.has(ranked) and was_cut_off(ranked, full_scan, top))
    }
}

spec fn was_cut_off(ranked: Ranked, full_scan: [Ranked], top: Int) -> Bool {
  full_scan.size == top
    and full_scan.last()?.score == ranked.score
    and every other in full_scan { other.heading.article != ranked.heading.article }
}

// Nothing else is passed off as a tie, and there's no false alarm.
pub spec fn Verdict.is_right(
  self,
  results: [Ranked],
  full_scan: [Ranked],
  left_out: [Ranked],
  top: Int,
) -> Bool {
  if results == full_scan { return self is :identical }
  match self {
    :identical => false
    :ties_differ => differ_only_in_ties(results, full_scan, left_out, top)
    :mismatch => not differ_only_in_ties(results, full_scan, left_out, top)
      or not full_scan.all_distinct(ranked => ranked.heading.article)
  }
}

// `left_out` has pages that the full scan lets compete but doesn't list, with its own scores.
pub fn compare(results: [Ranked], full_scan: [Ranked], left_out: [Ranked], top: Int) -> Verdict {
  claim result.is_right(results, full_scan, left_out, top)

  // No page passes on the search's word alone.
  claim result is :mismatch
    or every ranked in results { full_scan.has(ranked) or left_out.has(ranked) }

  if results == full_scan { return :identical }

  has_same_scores = results.map(ranked => ranked.score) == full_scan.map(ranked => ranked.score)
  has_no_repeats = Set.of(results.map(ranked => ranked.heading.article)).size == results.size
  is_tie =
    has_same_scores and has_no_repeats and are_accounted_for(results, full_scan, left_out, top)
  if is_tie { :ties_differ } else { :mismatch }
}
