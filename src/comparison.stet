// Compares the search's results with the full scan's.
import ./catalog { Heading }

pub data Ranked { heading: Heading, score: Int }

pub type Verdict =
  | identical
  | ties_differ  // The scores are the same, but tied articles are in another order or were cut off.
  | mismatch

// Whether each of the results is in the full scan's list too, or ties for its last place.
fn are_accounted_for(results: [Ranked], full_scan: [Ranked], top: Int) -> Bool {
  by_article = Map.of(full_scan, ranked => (ranked.heading.article, ranked))
  results.all(ranked => match by_article.get(ranked.heading.article) {
    some(other) => other == ranked
    none => full_scan.size == top and full_scan.last()?.score == ranked.score
  })
}

pub fn compare(results: [Ranked], full_scan: [Ranked], top: Int) -> Verdict {
  // A difference in the scores is never passed off as a tie.
  claim if result is not :mismatch {
    results.size == full_scan.size
      and every rank, ranked in results { ranked.score == full_scan[rank].score }
  }

  // Nor is there a false alarm when the lists are the same.
  claim (result is :identical) == (results == full_scan)

  if results == full_scan { return :identical }

  has_same_scores = results.map(ranked => ranked.score) == full_scan.map(ranked => ranked.score)
  has_no_repeats = Set.of(results.map(ranked => ranked.heading.article)).size == results.size
  is_tie = has_same_scores and has_no_repeats and are_accounted_for(results, full_scan, top)
  if is_tie { :ties_differ } else { :mismatch }
}
