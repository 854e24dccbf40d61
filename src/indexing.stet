// Builds the index from the tuned ranker's words and weights.
import cores
import parallel
import ./catalog { Catalog, Span }
import ./common_word { CommonWord }
import ./index { Index }
import ./layout { Layout, pages_in }
import ./ranker { TunedRanker, Vocabulary }
import ./shard { ShardDraft, Extent, Shard, times_used }
import ./weighing { Group, are_in_order, is_rankers_weight }

// A shard is one job for a core, and one call of Python. It has about this many words of pages.
const usual_shard_size = 1 << 17

// `number` is the word's position in the ranker's list, and `found` is how many pages have it.
data CountedWord { number: u32, found: u32 }

type Source { vocabulary: Vocabulary, passages: List<Span>, layout: Layout }

// The revisions of the passage of each use of a word.
spec fn uses_of(vocabulary: Vocabulary, passages: [Span], number: Int) -> [Span] {
  opaque

  (first, end) =
    (vocabulary.use_starts.get(number) else 0, vocabulary.use_starts.get(number + 1) else 0)
  if not first <= end <= vocabulary.uses.size { return [] }
  vocabulary.uses[first..end].map(at => passages.get(at) else Span { first: 0, end: 0 })
}

// Whether this is the ranker's weight for one of its words on a revision.
spec fn is_weight(
  vocabulary: Vocabulary,
  passages: [Span],
  catalog: Catalog,
  number: Int,
  revision: Int,
  weight: Int,
) -> Bool {
  uses = uses_of(vocabulary, passages, number)
  class = vocabulary.length_classes.get(revision) else 0
  is_rankers_weight(pages_in(catalog, uses), times_used(uses, revision), class, weight)
}

// The index has just the words that the ranker found, each with the ranker's weight on every page.
pub spec fn has_rankers_weights(index: Index, passages: [Span]) -> Bool {
  any TunedRanker.vocabulary(_) returned vocabulary {
    (every word, _ in index.terms { vocabulary.words.has(word) })
      and every number, word in vocabulary.words {
        every page, entry in index.catalog.entries {
          is_weight(
            vocabulary,
            passages,
            index.catalog,
            number,
            entry.revision,
            index.word_weight(word, page),
          )
        }
      }
  }
}

spec fn Source.is_weight(self, word: CountedWord, revision: Int, weight: Int) -> Bool {
  is_weight(@vocabulary, @passages, @layout.catalog, word.number, revision, weight)
}

spec fn Source.has(self, word: CountedWord) -> Bool {
  word.number < @vocabulary.words.size
    and word.found == pages_in(@layout.catalog, uses_of(@vocabulary, @passages, word.number))
}

fn Source.uses(self, number: Size) -> List<Span> {
  claim result == uses_of(@vocabulary, @passages, number)

  @vocabulary.uses[@vocabulary.use_starts[number]..@vocabulary.use_starts[number + 1]].map(
    at => @passages[at]
  )
}

// The draft's word at `at` has this word's counts, with the length class of each.
spec fn Source.is_drafted(
  self,
  word: CountedWord,
  draft: ShardDraft,
  at: Int,
  classes: [u32],
) -> Bool {
  every revision: u32 {
    slot = draft.slot(at, revision)
    slot < draft.counts.size
      and (draft.counts.get(slot) else 0)
        == times_used(uses_of(@vocabulary, @passages, word.number), revision)
      and (slot == -1
        or (classes.get(slot) is some(class) and @vocabulary.length_classes.get(revision) == class))
  }
}

spec fn is_in_group(word: CountedWord, draft: ShardDraft, at: Int, group: Group) -> Bool {
  group.found == word.found and every revision: u32 {
    slot = draft.slot(at, revision)
    slot == -1 or group.start <= slot < group.end
  }
}

// Returns the words' counts, the length class of each, and their groups.
fn make_draft(source: Source, words: [CountedWord]) -> (ShardDraft, List<u32>, List<Group>) {
  claim result.0.word_count() == words.size and identical(result.0.catalog, source.layout.catalog)
  claim every at, word in words { source.is_drafted(word, result.0, at, result.1) }
  claim are_in_order(result.2) and every at, word in words {
    any group in result.2 { is_in_group(word, result.0, at, group) }
  }

  var draft = ShardDraft.new(source.layout), groups = List<Group>()
  var classes = List<u32>.filled(draft.counts.size, 0)
  spec var positions = List<Int>()
  for at, word in words {
    invariant draft.word_count() == at and identical(draft.catalog, source.layout.catalog)
    invariant are_in_order(groups)
      and every group in groups { group.start <= group.end <= draft.counts.size }
    invariant positions.size == at and every i, position in positions {
      0 <= position < groups.size and is_in_group(words[i], draft, i, groups[position])
    }

    start = draft.counts.size
    draft.add_word(source.layout, source.uses(word.number))
    draft.spread(at, source.vocabulary.length_classes, edit classes)
    if groups.last()?.found != word.found {
      groups.push(Group { found: word.found, start, end: start })
    }

    groups[groups.size - 1].end = draft.counts.size
    spec positions.push(groups.size - 1)
  }

  (draft, classes, groups)
}

type Part = common(CommonWord) | shard(Shard, List<Extent>)

spec fn Part.is_sound(self, catalog: Catalog, word_count: Int) -> Bool {
  match self {
    :common(common) => word_count == 1 and common.is_sound(catalog)
    :shard(shard, extents) => extents.size == word_count
      and every extent in extents { shard.is_sound(extent, catalog) }
  }
}

// The weight of the part's word at `at`.
spec fn Part.weight(self, at: Int, revision: Int) -> Int {
  match self {
    :common(common) => common.weight(revision)
    :shard(shard, extents) => if extents.get(at) is some(extent) {
      shard.weight(extent, revision)
    } else {
      0
    }
  }
}

spec fn Part.has_weights(self, source: Source, words: [CountedWord]) -> Bool {
  every at, word in words {
    every revision: u32 { source.is_weight(word, revision, @weight(at, revision)) }
  }
}

fn make_part(ranker: TunedRanker, source: Source, words: [CountedWord]) -> Part {
  proved require every word in words { source.has(word) }
  claim if succeeds { result.is_sound(source.layout.catalog, words.size) }
  claim if succeeds { result.has_weights(source, words) }

  (draft, classes, groups) = make_draft(source, words)
  var weights = draft.blank_weights()
  weighing.weigh(ranker, groups, draft.counts, classes, source.vocabulary.class_count, edit weights)

  (shard, extents) = draft.finish(source.layout, weights)
  if extents is [extent] and CommonWord.of(shard, extent, source.layout) is some(common) {
    return :common(common)
  }

  :shard(shard, extents)
}

// `words` go from the rarest to the commonest. Each that may be common gets a part to itself.
fn divide(words: [CountedWord], layout: Layout, shard_size: Size) -> List<[CountedWord]> {
  claim are_parts_of(result, words)

  var parts = List<[CountedWord]>(), start: Size = 0, size = 0
  for at, word in words {
    invariant start <= at
      and (at < words.size or start == at)
      and are_parts_of(parts, words[..start])

    size += word.found
    if size >= shard_size or at + 1 == words.size or layout.is_dense(words[at + 1].found) {
      parts.push(words[start..at + 1])
      (start, size) = (at + 1, 0)
    }
  }

  parts
}

spec fn are_parts_of(parts: [[CountedWord]], words: [CountedWord]) -> Bool {
  (every word in words {
    any part in parts { part.has(word) }
  })
    and every part in parts {
      every word in part { words.has(word) }
    }
}

// Returns all the words, from the rarest to the commonest.
fn Source.rarest_first(self) -> List<CountedWord> {
  claim every word in result { @has(word) }
  claim every number in 0..@vocabulary.words.size {
    any word in result { word.number == number }
  }

  var words = parallel.filled_by(@vocabulary.words.size, number => CountedWord {
    number: u32(number),
    found: @layout.count_pages(@uses(number)),
  })

  words.sort_by_int(word => word.found)
  words
}

spec fn has_part(index: Index, texts: [Text], words: [CountedWord], part: Part) -> Bool {
  every at, word in words {
    texts.get(word.number) is some(text)
      and index.terms.has(text)
      and every page, entry in index.catalog.entries {
        index.word_weight(text, page) == part.weight(at, entry.revision)
      }
  }
}

fn put_together(
  take catalog: Catalog,
  texts: [Text],
  words: [[CountedWord]],
  take parts: List<Part>,
) -> Index {
  proved require words.size == parts.size,
    every at, part in parts { part.is_sound(catalog, words[at].size) }
  claim identical(result.catalog, catalog) and every text, _ in result.terms { texts.has(text) }
  claim every at, part in parts { has_part(result, texts, words[at], part) }

  var index = Index.new(catalog)
  for at, part in take parts {
    own = words[at].map(word => texts[word.number][..])
    match take part {
      :common(common) => index.add_common(own[0], common)
      :shard(shard, extents) => index.add_shard(own, extents, shard)
    }
  }

  index
}

pub fn build(
  take catalog: Catalog,
  take passages: List<Span>,
  ranker: TunedRanker,
  shard_size: Size = usual_shard_size,
) -> Index {
  claim if succeeds { identical(result.catalog, catalog) }
  claim if succeeds { has_rankers_weights(result, passages) }

  source = Source { vocabulary: ranker.vocabulary(), passages, layout: Layout.of(catalog) }
  words = source.rarest_first()
  shares = divide(words, source.layout, shard_size)
  parts = cores.map(shares, share => make_part(ranker, source, share))
  prove every at, part in parts { part.has_weights(source, shares[at]) }
  index = put_together(catalog, source.vocabulary.words, shares, parts)

  // Each word is in some share, whose part gave the index its weights.
  prove every word in words {
    every page, entry in index.catalog.entries {
      source.is_weight(
        word,
        entry.revision,
        index.word_weight(source.vocabulary.words[word.number], page),
      )
    }
  }

  index
}
