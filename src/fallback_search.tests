import ./bookmark { Bookmark }
import ./helpers { Weighed, heading_of, index_with, range_of, removal_of }
import ./library { Removal }
import ./ranker { Weight }
import ./version { Range }

// These are small, so that ties and repeated articles are common.
type Small = u8 where it <= 4
data Sample { article: Small, version: Small, card: Weight = 0, fee: Small = 0 }

fn index_of(samples: [Sample], removals: [Removal] = []) -> Index {
  pages = samples.map(sample => Weighed {
    heading: heading_of("{sample.article}", "{sample.version}"),
    card: sample.card,
    fee: sample.fee,
  })

  index_with(pages, removals)
}

fn find(samples: [Sample], top: Size, range: Range = Range {}, after: Bookmark? = none) -> Found {
  best_pages(index_of(samples), Query { words: ["card", "fee"], range, top, after })
}

fn block_of(sample: Sample) -> List<Sample> { List.filled(block_size, sample) }

// Scores every page, sorts them, and keeps the first of each article.
fn model(samples: [Sample], top: Size, from: Small, to: Small) -> List<Hit> {
  var all = List<Hit>(), best = List<Hit>()
  for page, sample in samples {
    score = Int(sample.card) + sample.fee
    if score > 0 and from <= sample.version <= to { all.push(Hit { page, score }) }
  }

  for hit in all.sorted_by(hit => -hit.score) {
    if best.all(other => samples[other.page].article != samples[hit.page].article) {
      best.push(hit)
    }
  }

  best.first_items(top)
}

test "the results are those of scoring every page" (
  runs: List<(Sample, Small)>,
  extra: Small,
  from: Small,
  to: Small,
) {
  top = 1 + extra

  // Runs of equal pages make several blocks, with different bounds, out of a short list.
  samples = runs.flat_map(((sample, length)) => List.filled(1 + 5 * Int(length), sample))
  expect find(samples, top, range_of("{from}", "{to}")).hits == model(samples, top, from, to)
  expect find(samples, 99).hits == model(samples, 99, 0, 4)
}

test "a current search's are those of scoring every current page" (
  drawn: [(Sample, Bool); 40],
  extra: Small,
  from: Small,
  to: Small,
) {
  // Only two articles have removals, so that the pages often need a second block.
  lines = Map
    .of(
      drawn,
      ((line, is_removal)) => (
        (line.article, line.version),
        (line, is_removal and line.article < 2),
      ),
    )
    .values()
  pages = lines.filter(line => not line.1).map(line => line.0)
  removals =
    lines.filter(line => line.1).map(line => removal_of("{line.0.article}", "{line.0.version}"))
  current_only = pages.map(page => {
    is_outdated =
      lines.any(((line, _)) => line.article == page.article and page.version < line.version <= to)
    if is_outdated { Sample { ..page, card: 0, fee: 0 } } else { page }
  })

  query = Query {
    words: ["card", "fee"],
    range: range_of("{from}", "{to}"),
    top: 1 + extra,
    current: true,
  }

  expect best_pages(index_of(pages, removals), query).hits
    == model(current_only, 1 + extra, from, to)
}

test "a block that can't win isn't opened" {
  weak = block_of(Sample { article: 0, version: 1, card: 1 })
  strong = block_of(Sample { article: 1, version: 1, card: 2 })
  expect find(weak + strong + weak, 1) == Found {
    hits: [Hit { page: block_size, score: 2 }],
    work: Work { blocks_opened: 1, pages_scored: block_size },
  }
}

test "nor is one that can only tie, or one without the words" {
  same = block_of(Sample { article: 0, version: 1, card: 2 })
  expect find(same + same + same, 1).work.blocks_opened == 1
  expect find(block_of(Sample { article: 0, version: 1 }), 1) == Found { hits: [], work: Work {} }
}

test "the other versions of an article that's been shown aren't scored, and don't crowd others out" {
  strong = block_of(Sample { article: 0, version: 1, card: 9 })
  found = find(strong + strong + [Sample { article: 1, version: 1, card: 1 }], 2)
  expect found.hits == [Hit { page: 0, score: 9 }, Hit { page: 2 * block_size, score: 1 }]
  expect found.work.pages_scored == block_size + 1
}

test "a bound that no page reaches doesn't hide a better page in another block" {
  loose = [Sample { article: 0, version: 1, card: 4 }]
    + List.filled(block_size - 1, Sample { article: 1, version: 1, fee: 4 })
  expect find(loose + [Sample { article: 2, version: 1, card: 5 }], 1).hits
    == [Hit { page: block_size, score: 5 }]
}

test "an article whose best version is out of range is shown by another" {
  samples = [Sample { article: 0, version: 1, card: 9 }, Sample { article: 0, version: 2, card: 1 }]
  found = find(samples, 5, range_of("2", none))
  expect found.hits == [Hit { page: 1, score: 1 }] and found.work.pages_scored == 1
}

test "going on gives the rest of a longer list, for that list's work" (
  runs: List<(Sample, Small)>,
  extra: Small,
  score: Small,
  article: Small,
  to: Small,
) {
  samples = runs
    .flat_map(((sample, length)) => List.filled(1 + 5 * Int(length), Sample {
      ..sample,
      card: sample.card % 2,
    }))
    .sorted_by(sample => sample.article)
  range = range_of(none, "{to}")
  after = Bookmark { score: 1 + score, article: "{article}{each("", " and a half")}" }
  all = model(samples, 99, 0, to)
  rest = all.filter(hit => (-hit.score, samples[hit.page].article) > (-after.score, article))

  found = find(samples, 1 + extra, range, after)
  expect found.hits == rest.first_items(1 + extra)
  expect found.work == find(samples, all.size - rest.size + 1 + extra, range).work
}

test "an article that's passed over doesn't come back by a version that scores less" {
  strong = block_of(Sample { article: 0, version: 2, card: 9 })
  weak = [Sample { article: 0, version: 1, card: 5 }, Sample { article: 1, version: 1, card: 1 }]
  after = Bookmark { score: each(9, 7, 5), article: "0" }
  expect find(strong + weak, 5, after: after).hits == [Hit { page: block_size + 1, score: 1 }]
}
