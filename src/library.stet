// Gathers pages in any order, and lays them out for the ranker and the index.
import ./catalog { Article, Catalog, Entry, Span, are_numbered, are_oldest_first }
import ./history { History, uses_in }
import ./passages { Excerpt, Passages, Word, revisions_of, uses_on }
import ./version { Version }
import ./wording { uses }

// An article's versions are much alike, so keeping them together makes the blocks' bounds tight.
// Articles are in the order of their names. The newest version goes first, because the search gives
// a tie to the earlier page.
pub data Library { catalog: Catalog, passages: Passages }

// One article's pages, in the order that they came.
data Shelf { entries: List<Entry> = [], texts: History = History.new() }

// Returns an excerpt for each run of pages that have one title.
fn title_excerpts(entries: [Entry], titles: [Text]) -> List<Excerpt> {
  proved require every entry in entries { entry.title < titles.size }
  claim every excerpt in result { excerpt.first < excerpt.end <= entries.size }
  claim every page, entry in entries {
    every word: Word {
      uses_on(result, page, word)
        == if word.is_in_title { uses(titles[entry.title], word.text) } else { 0 }
    }
  }

  var excerpts = List<Excerpt>(), first: Size = 0
  for at, entry in entries {
    invariant first <= at and (at < entries.size or first == at)
    invariant every page in first..min(at + 1, entries.size) {
      entries[page].title == entries[first].title
    }

    invariant every excerpt in excerpts { excerpt.first < excerpt.end <= entries.size }
    invariant every page, other in entries {
      every word: Word {
        uses_on(excerpts, page, word)
          == if page < first and word.is_in_title {
            uses(titles[other.title], word.text)
          } else {
            0
          }
      }
    }

    if entries.get(at + 1)?.title == entry.title { continue }
    excerpts.push(Excerpt { text: titles[entry.title], first, end: at + 1, is_title: true })
    first = at + 1
  }

  excerpts
}

// The pages are numbered from the newest.
fn text_excerpts(oldest_first: History) -> List<Excerpt> {
  spec size = oldest_first.text_count
  claim every excerpt in result { excerpt.first < excerpt.end <= size }
  claim every page in 0..size {
    every word: Word {
      uses_on(result, page, word)
        == if word.is_in_title { 0 } else { uses(oldest_first.text(size - 1 - page), word.text) }
    }
  }

  count = oldest_first.text_count
  pieces = oldest_first.pieces()
  excerpts = pieces.map(piece => Excerpt {
    text: piece.text,
    first: count - piece.end,
    end: count - piece.first,
    is_title: false,
  })

  prove every page in 0..size {
    every word: Word {
      uses_on(excerpts, page, word)
        == if word.is_in_title { 0 } else { uses_in(pieces, size - 1 - page, word.text) }
    }
  }

  excerpts
}

// Whether each entry's version and title are within their lists.
spec fn are_within(entries: [Entry], versions: Int, titles: Int) -> Bool {
  every entry in entries { entry.version < versions and entry.title < titles }
}

// Gives the pages their versions' new positions, and puts the oldest first.
fn Shelf.sorted(take self, positions: [u32]) -> Shelf {
  claim every entry in result.entries {
    positions.has(entry.version) and any other in @entries { other.title == entry.title }
  }

  entries = @entries.map(entry => Entry { ..entry, version: positions[entry.version] })
  if entries.is_sorted_by(entry => entry.version) { return Shelf { entries, texts: take @texts } }

  order = entries.sorted_indexes((a, b) => a.version < b.version)
  Shelf { entries: order.map(at => entries[at]), texts: (take @texts).reordered(order) }
}

// A library that has some of its articles.
data Draft {
  versions: List<Version>,
  titles: List<Text>,
  articles: List<Article> = [],
  entries: List<Entry> = [],
  passages: Passages = Passages {},
}

spec fn Draft.is_numbered(self) -> Bool {
  are_numbered(@entries, @articles.size, @versions.size, @titles.size)
}

fn Draft.add_article(edit self, take name: Article, oldest_first: Shelf) {
  require oldest_first.texts.text_count == oldest_first.entries.size
  proved require @is_numbered(), are_within(oldest_first.entries, @versions.size, @titles.size)
  proved require @passages.has_a_line_each()
  claim @is_numbered() and @passages.has_a_line_each() and @articles == old @articles + [name]

  entries = oldest_first.entries.reversed()
  var excerpts = title_excerpts(entries, @titles) + text_excerpts(oldest_first.texts)
  excerpts.sort_by(excerpt => excerpt.first)
  revisions =
    revisions_of(excerpts, entries.size, @entries.last().map(entry => entry.revision + 1) else 0)
  @passages.add_article(excerpts, revisions)

  article = u32(@articles.size)
  @entries.append(List.filled_by(entries.size, page => Entry {
    ..entries[page],
    article,
    revision: revisions[page],
  }))

  @articles.push(name)
}

pub type Builder {
  shelves: Map<Text, Shelf> = Map(),
  titles: List<Text> = [],
  versions: List<Version> = [],  // In the order that they came.
  version_positions: Map<Text, u32> = Map(),
}
  claim every _, position in @version_positions { position < @versions.size }
  claim every _, shelf in @shelves { are_within(shelf.entries, @versions.size, @titles.size) }

pub fn Builder.new() -> Builder { Builder {} }

pub fn Builder.add(edit self, article: Article, version: Version, title: Str, text: Str) {
  position = @version_positions.get_or_insert(version.text(), u32(@versions.size))
  if position == @versions.size { @versions.push(version) }

  edit shelf = @shelves.get_or_insert_by(article, () => Shelf {})
  title_position = if shelf.entries.last() is some(last) and @titles[last.title] == title {
    last.title
  } else {
    @titles.push(title)
    u32(@titles.size - 1)
  }

  shelf.entries.push(Entry { article: 0, version: position, title: title_position })
  shelf.texts.add(text)
}

// Returns the versions in order, and where each has gone.
fn sort_versions(versions: [Version]) -> (List<Version>, List<u32>) {
  claim are_oldest_first(result.0) and result.1.size == versions.size
  claim every at, position in result.1 { result.0.get(position) == versions[at] }

  order = versions.sorted_indexes((a, b) => a.numbers < b.numbers)
  var positions = List<u32>.filled(order.size, 0)
  for position, at in order {
    invariant positions.size == order.size
      and every earlier in 0..position { positions[order[earlier]] == earlier }

    positions[at] = u32(position)
  }

  (order.map(at => versions[at]), positions)
}

pub fn Builder.finish(take self) -> Library {
  (versions, positions) = sort_versions(@versions)
  Builder { shelves, titles, .. } = take self
  by_name = shelves.into_list().sorted_by(named => named.0[..])
  spec all = by_name

  var draft = Draft { versions, titles }
  for at, (name, shelf) in take by_name {
    invariant draft.is_numbered() and draft.passages.has_a_line_each() and draft.articles.size == at
    invariant every i in 0..at { draft.articles[i] == all[i].0 }

    draft.add_article(name, shelf.sorted(positions))
  }

  Library {
    catalog: Catalog.new(
      take draft.articles,
      take draft.versions,
      take draft.titles,
      take draft.entries,
    ),
    passages: take draft.passages,
  }
}
