// Builds the index from the old ranker's words and weights.
//
// A weight depends only on how many pages have the word, its count on the page, and the page's
// length. So the ranker is asked once for each such combination, and not for each word of each
// page.
import cores
import parallel
import ./catalog { Catalog, Span }
import ./common { Common }
import ./index { Index }
import ./layout { Layout }
import ./ranker { Ranker, Weight, WeightRows, Words }
import ./shard { Draft, Place, Shard }

// A shard is one job for a core, and one call of Python. It has about this many words of pages.
const usual_shard_size = 1 << 17

// `number` is the word's position in the ranker's list, and `found` is how many pages have it.
data Word { number: u32, found: u32 }

type Source { words: Words, passages: List<Span>, layout: Layout }

fn Source.uses(self, number: Size) -> List<Span> {
  @words.uses[@words.use_starts[number]..@words.use_starts[number + 1]].map(at => @passages[at])
}

// A weight for each count and length class, with room only for the counts that have come up.
type Table {
  class_count: Size,
  row_starts: List<Size> = [0],  // By count. A count that has no row shares the one for 0.
  weights: List<Weight>,
}

fn Table.add_row(edit self, count: u32) {
  @row_starts.grow_to(Int(count) + 1, 0)
  @row_starts[count] = @weights.size
  @weights.grow_by(@class_count, 0)
}

inline fn Table.weight(self, count: u32, class: u32) -> edit Weight {
  @weights[@row_starts[count] + class]
}

// Returns each count that's above 0 with its length class, once for each pair and in order of
// count.
fn Table.distinct_pairs(edit self, counts: [u32], classes: [u32]) -> List<(u32, u32)> {
  require counts.size == classes.size

  // The weights serve as marks here, and are left at 0.
  var pairs = List<(u32, u32)>()
  for at, count in counts {
    if count == 0 { continue }
    if count >= @row_starts.size or @row_starts[count] == 0 { @add_row(count) }
    if replace(edit @weight(count, classes[at]), 1) == 0 { pairs.push((count, classes[at])) }
  }

  for (count, class) in pairs { @weight(count, class) = 0 }
  pairs.sort_by_int(pair => pair.0)
  pairs
}

// Words that are on equally many pages. They have the draft's counts `start..end`.
data Group { start: Size, end: Size, pairs: List<(u32, u32)> }

fn make_shard(ranker: Ranker, source: Source, words: [Word]) -> (Shard, List<Place>) {
  claim if succeeds {
    every place in result.1 { result.0.is_sound(place, source.layout.catalog) }
  }

  class_count = source.words.class_count
  var table = Table { class_count, weights: List.filled(class_count, 0) }
  var draft = Draft.new(source.layout), groups = List<Group>(), rows = WeightRows {}
  var classes = List<u32>.filled(draft.counts.size, 0)
  for alike in words.chunks_by(word => word.found) {
    start = draft.counts.size
    for word in alike {
      draft.add_word(source.layout, source.uses(word.number))
      draft.spread(draft.word_count() - 1, source.words.length_classes, edit classes)
    }

    pairs = table.distinct_pairs(draft.counts[start..], classes[start..])
    for row in pairs.chunks_by(pair => pair.0) {
      rows.add(alike[0].found, row[0].0, row.map(pair => pair.1))
    }

    groups.push(Group { start, end: draft.counts.size, pairs })
  }

  answers = ranker.weigh(rows)
  var weights = draft.blank_weights(), next: Size = 0
  for group in groups {
    for (count, class) in group.pairs {
      table.weight(count, class) = answers[next]
      next += 1
    }

    for at in group.start..group.end { weights[at] = table.weight(draft.counts[at], classes[at]) }
  }

  draft.finish(source.layout, weights)
}

type Part = common(Common) | shard(Shard, List<Place>)

spec fn Part.is_sound(self, catalog: Catalog) -> Bool {
  match self {
    :common(common) => common.is_sound(catalog)
    :shard(shard, places) => every place in places { shard.is_sound(place, catalog) }
  }
}

fn make_part(ranker: Ranker, source: Source, words: [Word]) -> Part {
  claim if succeeds { result.is_sound(source.layout.catalog) }

  (shard, places) = make_shard(ranker, source, words)
  if places is [place] and Common.of(shard, place, source.layout) is some(common) {
    return :common(common)
  }

  :shard(shard, places)
}

// `words` go from the rarest to the commonest. Each that may be common gets a part to itself.
fn divide(words: [Word], layout: Layout, shard_size: Size) -> List<[Word]> {
  var parts = List<[Word]>(), start: Size = 0, size = 0
  for at, word in words {
    size += word.found
    if size >= shard_size or at + 1 == words.size or layout.is_dense(words[at + 1].found) {
      parts.push(words[start..at + 1])
      (start, size) = (at + 1, 0)
    }
  }

  parts
}

pub fn build(
  take catalog: Catalog,
  take passages: List<Span>,
  ranker: Ranker,
  shard_size: Size = usual_shard_size,
) -> Index {
  source = Source { words: ranker.words(), passages, layout: Layout.of(catalog) }
  var words = parallel.filled_by(source.words.words.size, number => Word {
    number: u32(number),
    found: source.layout.count_pages(source.uses(number)),
  })

  words.sort_by_int(word => word.found)
  parts = divide(words, source.layout, shard_size)

  made = cores.map(parts, part => make_part(ranker, source, part))
  prove every part in made { part.is_sound(source.layout.catalog) }

  var index = Index.new(catalog)
  for at, part in take made {
    invariant identical(index.catalog, source.layout.catalog)

    texts = parts[at].map(word => source.words.words[word.number][..])
    match take part {
      :common(common) => index.add_common(texts[0], common)
      :shard(shard, places) => index.add_shard(texts, places, shard)
    }
  }

  index
}
