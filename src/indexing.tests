// These call the real Python.
import ./helpers { library_of, page_of, range_of, ranker_of, request_of, scores_of }

type Small = u8 where it <= 3
type Name = card | fee | refund | payout | tax
data Sample { article: Small, words: List<Name>, copies: Small }

test "the index has each weight that the full scan uses, and each block's highest as its bound" (
  samples: List<Sample>,
  shard_size: u8,
) {
  copies = samples.flat_map(sample => List.filled(1 + 3 * Int(sample.copies), sample))
  library = library_of(List.filled_by(copies.size, at => {
    page_of(
      "{copies[at].article}",
      "{at}",
      copies[at].words.first_items(4).map(word => word.name).join(" "),
    )
  }))

  ranker = ranker_of(library)
  index = build(library.catalog, library.passages.spans, ranker, shard_size)
  for word in Name.all {
    weights = List.filled_by(copies.size, page => {
      version = index.catalog.version(page).text()
      request = request_of(word.name, range_of(version, version), 1)
      ranker.full_scan(request.for_full_scan([])).hits.sum(hit => hit.score)
    })

    expect scores_of(index, [word.name]) == weights
    expect index.bounds([word.name])
      == weights.chunks(shard.block_size).map(block => block.max() else 0)
  }
}
