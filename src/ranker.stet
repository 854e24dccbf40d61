// The portal's Python ranker, in its two forms. The tuned ranker, legacy/tuned_ranker.py, weighs
// the words for the index and runs the usual full scan. The original ranker,
// legacy/plain_ranker.py, is that code as it was first written, and only `check` runs it.
//
// ranker.py answers these ports by calling them. A second module would start a second Python in
// every run.
import glue { LibraryError }
import ./bookmark { Bookmark }
import ./catalog { Catalog }
import ./passages { Passages }

// How much a word adds to a page's score. The rankers' formula keeps it under 10,000.
pub type Weight = u16

// `page` is a position in the list of pages that the ranker was given.
pub data Hit { page: Size, score: Int }

// What either full scan is asked for. Versions go to Python as they were written, so a full scan
// shares none of version.stet's logic.
pub data ScanRequest {
  query: Text,
  top: Int,
  oldest: Text?,
  newest: Text?,
  current: Bool,
  after: Bookmark?,
  shown: List<Size>,  // The pages that the search has shown.
}

// A full scan's results. `left_out` has the shown pages that it finds in the range but doesn't
// list, with the scores that it gives them. In a current search, it has to find them current too,
// and after a bookmark, find their articles past it.
pub data Scan { hits: List<Hit>, left_out: List<Hit> = [] }

// A list of u32s, as its bytes. Python reads those in place, without making an object for each.
pub type Packed = List<u8>

// These are tuned_ranker.py's Pages, Removals and Passages.
pub data PackedPages {
  articles: List<Text>,
  versions: List<Text>,
  page_versions: Packed,
  page_revisions: Packed,
  article_starts: Packed,
  revision_starts: Packed,
}

pub data PackedRemovals { articles: Packed, versions: Packed }

pub data PackedPassages {
  lines: List<u8>,
  are_titles: List<u8>,
  first_revisions: Packed,
  end_revisions: Packed,
}

// What the ranker found when it split the passages.
pub data Vocabulary {
  words: List<Text>,
  uses: List<u32>,            // The passage of each use of each word.
  use_starts: List<u32>,      // Where each word's uses start, and then where the last end.
  length_classes: List<u32>,  // For each revision. Those of one class are equally long.
  class_count: Size,
}

// Some weights to ask for. A row is for a word that's on `found` pages, and is used `count` times
// on a page of each of `size` length classes.
pub data WeightRows {
  headers: Packed = [],  // Each row's found, count and size.
  length_classes: Packed = [],
}

fn WeightRows.add(edit self, found: u32, count: u32, length_classes: [u32]) {
  @headers.put_le32s([found, count, u32(length_classes.size)], number => number)
  @length_classes.put_le32s(length_classes, class => class)
}

pub foreign type TunedRanker

pub port TunedPython {
  // Splits every page.
  TunedRanker.load(
    pages: PackedPages,
    removals: PackedRemovals,
    passages: PackedPassages,
  ) -> TunedRanker fails LibraryError

  TunedRanker.vocabulary(self) readonly -> Vocabulary fails LibraryError

  TunedRanker.weigh(self, rows: WeightRows) readonly -> List<Weight> fails LibraryError

  TunedRanker.query_words(query: Str) readonly -> List<Text> fails LibraryError

  TunedRanker.full_scan(self, request: ScanRequest) readonly -> Scan fails LibraryError
}

pub data WholePage { article: Text, version: Text, title: Text, text: Text }
pub data WholeRemoval { article: Text, version: Text }

pub foreign type OriginalRanker

pub port OriginalPython {
  OriginalRanker.load(pages: [WholePage], removals: [WholeRemoval]) -> OriginalRanker
    fails LibraryError

  OriginalRanker.full_scan(self, request: ScanRequest) readonly -> Scan fails LibraryError
}

fn pack(numbers: [u32]) -> Packed {
  var packed = List<u8>()
  packed.put_le32s(numbers, number => number)
  packed
}

pub fn TunedRanker.of(catalog: Catalog, take passages: Passages) -> TunedRanker {
  pages = PackedPages {
    articles: catalog.articles,
    versions: catalog.versions.map(version => version.text()),
    page_versions: pack(catalog.entries.map(entry => entry.version)),
    page_revisions: pack(catalog.entries.map(entry => entry.revision)),
    article_starts: pack(catalog.run_starts(entry => entry.article)),
    revision_starts: pack(catalog.run_starts(entry => entry.revision)),
  }

  removals = PackedRemovals {
    articles: pack(catalog.removals.map(removal => removal.article)),
    versions: pack(catalog.removals.map(removal => removal.version)),
  }

  TunedRanker.load(pages, removals, PackedPassages {
    lines: take passages.lines,
    are_titles: passages.are_titles.map(is_title => u8(is_title)),
    first_revisions: pack(passages.spans.map(span => span.first)),
    end_revisions: pack(passages.spans.map(span => span.end)),
  })
}

// A word that's on `found` pages, and is used `count` times on a page of this length class.
pub data Question { found: u32, count: u32, length_class: u32 }

// Returns the weight for each question.
pub fn TunedRanker.answer(self, questions: [Question]) -> List<Weight> {
  claim if succeeds {
    any TunedRanker.weigh(_, _) returned weights { weights == result }
  }

  var rows = WeightRows {}
  for row in questions.chunks_by(question => (question.found, question.count)) {
    rows.add(row[0].found, row[0].count, row.map(question => question.length_class))
  }

  @weigh(rows)
}

const word_bytes = ascii_set_where(byte => byte is 'a'..='z' | 'A'..='Z' | '0'..='9')

// Python's words for a query. An ASCII query's are known without asking, which would take longer
// than the search does, and would have to wait for any full scan that's under way.
pub fn words_of(query: Str) -> List<Text> {
  if not query.is_ascii() { return TunedRanker.query_words(query) }

  var words = List<Text>(), start: Size = 0
  while start < query.size {
    end = query.skip(start, word_bytes)
    if end > start { words.push(query[start..end].lower_ascii()) }
    start = end + 1
  }

  // A Set is only worth making if a word is repeated, or there are too many to compare in pairs.
  if words.size <= 8 and words.all(word => words.count(other => other == word) == 1) {
    return words
  }

  Set.of(words).into_list()
}
