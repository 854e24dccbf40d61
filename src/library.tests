import ./catalog { Heading }
import ./helpers { library_of, page_of, removal_of }

test "pages go by name and then newest first, and equal neighbors share a revision" {
  catalog = library_of([
    page_of("b", "2.9", "old"),
    page_of("a", "1", "new"),
    page_of("b", "3", "new"),
    page_of("b", "v2.10", "new"),
  ]).catalog

  headings = List.filled_by(4, page => catalog.heading(page))
  expect headings.map(heading => "{heading.article} {heading.version}")
    == ["a 1", "b 3", "b v2.10", "b 2.9"]
  expect catalog.run_starts(entry => entry.revision) == [0, 1, 3, 4]
}

test "removals are kept as they're spelled, and add no article, page or passage" {
  pages = [page_of("d", "2", "card"), page_of("b", "1", "fee"), page_of("b", "3", "fee")]
  lines = [("d", "9"), ("a", "1"), ("b", "v2"), ("c", "1"), ("e", "1"), ("d", "0.5")]
  library = library_of(pages, lines.map(((article, version)) => removal_of(article, version)))
  catalog = library.catalog
  expect catalog.removals.map(
    entry => "{catalog.articles[entry.article]} {catalog.versions[entry.version]}"
  ) == ["d 9", "b v2", "d 0.5"]
  expect catalog.articles == ["b", "d"] and catalog.entries.size == 3
  expect library.passages == library_of(pages).passages
}

type Small = u8 where it <= 2
type Name = card | fee | refund
data Sample { article: Small, version: u8, title: Name, words: List<Name> }

fn words_of(library: Library, page: Size, is_title: Bool) -> List<Str> {
  passages = library.passages
  revision = library.catalog.entries[page].revision
  var words = List<Str>()
  for at, line in (passages.lines.utf8() else panic("not text")).lines() {
    if passages.are_titles[at] == is_title
        and passages.spans[at].first <= revision < passages.spans[at].end {
      words.append(line.words().list())
    }
  }

  words.sorted()
}

test "every page keeps its heading and its words, in whatever order they come" (
  samples: List<Sample>,
) {
  pages = List.filled_by(samples.size, at => {
    sample = samples[at]
    text = sample.words.map(word => word.name).join("\n ")
    Page { ..page_of("{sample.article}", "{sample.version}.{at}", text), title: sample.title.name }
  })

  library = library_of(pages)
  expect library.catalog.entries.size == pages.size
    and library.passages.spans.is_sorted_by(span => span.first)

  newest_first = pages.sorted_by(page => page.version.numbers[..]).reversed()
  for at, page in newest_first.sorted_by(page => page.article[..]) {
    expect library.catalog.heading(at)
      == Heading { article: page.article, version: page.version, title: page.title }
    expect words_of(library, at, true).join(" ") == page.title
    expect words_of(library, at, false) == page.text.words().list().sorted()
  }
}
