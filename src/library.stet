// Gathers pages in any order, and lays them out for the ranker and the index.
import ./catalog { Article, Catalog, Entry, Span, are_numbered, are_oldest_first }
import ./history { History }
import ./version { Version }

// A passage is some text that's in each of a span of revisions. They're in the order of their
// spans' starts, and each has a line in `lines` and an item in the other lists.
pub data Passages { lines: List<u8> = [], are_titles: List<Bool> = [], spans: List<Span> = [] }

// An article's versions are much alike, so keeping them together makes the blocks' bounds tight.
// Articles are in the order of their names. The newest version goes first, because the search gives
// a tie to the earlier page.
pub data Library { catalog: Catalog, passages: Passages }

// One article's pages, in the order that they came.
data Shelf { entries: List<Entry> = [], texts: History = History.new() }

// Some bytes of a buffer, which are in the article's pages `first..end`.
data Piece { at: Size, size: Size, first: Size, end: Size, is_title: Bool }

// Returns an article's titles and texts, for its pages as they are in `entries`.
fn cut_up(
  entries: [Entry],
  titles: [Text],
  oldest_first: History,
  edit buffer: List<u8>,
) -> List<Piece> {
  var pieces = List<Piece>(), page: Size = 0
  for run in entries.chunks_by(entry => entry.title) {
    title = titles[run[0].title]
    pieces.push(Piece {
      at: buffer.size,
      size: title.size,
      first: page,
      end: page + run.size,
      is_title: true,
    })

    buffer.extend(title)
    page += run.size
  }

  for piece in oldest_first.pieces() {
    (first, end) = (entries.size - piece.end, entries.size - piece.first)
    pieces.push(Piece { at: buffer.size, size: piece.text.size, first, end, is_title: false })
    buffer.extend(piece.text)
  }

  // A passage has to fit on a line, and a space parts words just as a line break does.
  for edit byte in buffer {
    byte = if byte == '\n' { ' ' } else { byte }
  }

  pieces.sorted_by(piece => piece.first)
}

// Whether each entry's version and title are within their lists.
spec fn are_within(entries: [Entry], versions: Int, titles: Int) -> Bool {
  every entry in entries { entry.version < versions and entry.title < titles }
}

// Gives the pages their versions' new positions, and puts the oldest first.
fn Shelf.sorted(take self, positions: [u32]) -> Shelf {
  claim every entry in result.entries {
    positions.has(entry.version) and any other in @entries { other.title == entry.title }
  }

  entries = @entries.map(entry => Entry { ..entry, version: positions[entry.version] })
  if entries.is_sorted_by(entry => entry.version) { return Shelf { entries, texts: take @texts } }

  order = entries.sorted_indexes((a, b) => a.version < b.version)
  Shelf { entries: order.map(at => entries[at]), texts: (take @texts).reordered(order) }
}

// Returns each page's revision. A new one begins wherever a piece starts or ends.
fn revisions_of(pieces: [Piece], page_count: Size, first_revision: u32) -> List<u32> {
  claim result.size == page_count
  claim every page, revision in result {
    0 <= revision - first_revision <= page
      and every earlier in 0..page { 0 <= revision - result[earlier] <= page - earlier }
  }

  var is_edge = List.filled(page_count + 1, false)
  for piece in pieces {
    is_edge[piece.first] = true
    is_edge[piece.end] = true
  }

  var revisions = List<u32>()
  for next in 0..page_count {
    invariant revisions.size == next
    invariant every page, revision in revisions {
      0 <= revision - first_revision <= page
        and every earlier in 0..page { 0 <= revision - revisions[earlier] <= page - earlier }
    }

    revisions.push(
      if next == 0 { first_revision } else { revisions[next - 1] + u32(is_edge[next]) }
    )
  }

  revisions
}

fn Passages.add(edit self, pieces: [Piece], buffer: [u8], revisions: [u32]) {
  for alike in pieces.chunks_by(piece => (piece.first, piece.end, piece.is_title)) {
    for piece in alike {
      @lines.extend(buffer[piece.at..piece.at + piece.size])
      @lines.push(' ')
    }

    @lines.push('\n')
    @are_titles.push(alike[0].is_title)
    @spans.push(Span { first: revisions[alike[0].first], end: revisions[alike[0].end - 1] + 1 })
  }
}

// A library that has some of its articles.
data Draft {
  versions: List<Version>,
  titles: List<Text>,
  articles: List<Article> = [],
  entries: List<Entry> = [],
  passages: Passages = Passages {},
}

spec fn Draft.is_numbered(self) -> Bool {
  are_numbered(@entries, @articles.size, @versions.size, @titles.size)
}

fn Draft.add_article(edit self, take name: Article, oldest_first: Shelf) {
  proved require @is_numbered(), are_within(oldest_first.entries, @versions.size, @titles.size)
  claim @is_numbered() and @articles == old @articles + [name]

  var buffer = List<u8>()
  entries = oldest_first.entries.reversed()
  pieces = cut_up(entries, @titles, oldest_first.texts, edit buffer)
  revisions =
    revisions_of(pieces, entries.size, @entries.last().map(entry => entry.revision + 1) else 0)
  @passages.add(pieces, buffer, revisions)

  article = u32(@articles.size)
  @entries.append(List.filled_by(entries.size, page => Entry {
    ..entries[page],
    article,
    revision: revisions[page],
  }))

  @articles.push(name)
}

pub type Builder {
  shelves: Map<Text, Shelf> = Map(),
  titles: List<Text> = [],
  versions: List<Version> = [],  // In the order that they came.
  version_positions: Map<Text, u32> = Map(),
}
  claim every _, position in @version_positions { position < @versions.size }
  claim every _, shelf in @shelves { are_within(shelf.entries, @versions.size, @titles.size) }

pub fn Builder.new() -> Builder { Builder {} }

pub fn Builder.add(edit self, article: Article, version: Version, title: Str, text: Str) {
  position = @version_positions.get_or_insert(version.text(), u32(@versions.size))
  if position == @versions.size { @versions.push(version) }

  edit shelf = @shelves.get_or_insert_by(article, () => Shelf {})
  title_position = if shelf.entries.last() is some(last) and @titles[last.title] == title {
    last.title
  } else {
    @titles.push(title)
    u32(@titles.size - 1)
  }

  shelf.entries.push(Entry { article: 0, version: position, title: title_position })
  shelf.texts.add(text)
}

// Returns the versions in order, and where each has gone.
fn sort_versions(versions: [Version]) -> (List<Version>, List<u32>) {
  claim are_oldest_first(result.0) and result.1.size == versions.size
  claim every at, position in result.1 { result.0.get(position) == versions[at] }

  order = versions.sorted_indexes((a, b) => a.numbers < b.numbers)
  var positions = List<u32>.filled(order.size, 0)
  for position, at in order {
    invariant positions.size == order.size
      and every earlier in 0..position { positions[order[earlier]] == earlier }

    positions[at] = u32(position)
  }

  (order.map(at => versions[at]), positions)
}

pub fn Builder.finish(take self) -> Library {
  (versions, positions) = sort_versions(@versions)
  Builder { shelves, titles, .. } = take self
  by_name = shelves.into_list().sorted_by(named => named.0[..])
  spec all = by_name

  var draft = Draft { versions, titles }
  for at, (name, shelf) in take by_name {
    invariant draft.is_numbered() and draft.articles.size == at
    invariant every i in 0..at { draft.articles[i] == all[i].0 }

    draft.add_article(name, shelf.sorted(positions))
  }

  Library {
    catalog: Catalog.new(
      take draft.articles,
      take draft.versions,
      take draft.titles,
      take draft.entries,
    ),
    passages: take draft.passages,
  }
}
