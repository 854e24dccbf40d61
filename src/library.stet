// Gathers pages in any order, and lays them out for the ranker and the index.
import ./catalog { Article, Catalog, Entry, Span }
import ./history { History }
import ./version { Version }

// A passage is some text that's in each of a span of revisions. They're in the order of their
// spans' starts, and each has a line in `lines` and an item in the other lists.
pub data Passages { lines: List<u8> = [], are_titles: List<Bool> = [], spans: List<Span> = [] }

// An article's versions are much alike, so keeping them together makes the blocks' bounds tight.
// Articles are in the order of their names. The newest version goes first, because the search gives
// a tie to the earlier page.
pub data Library { catalog: Catalog = Catalog {}, passages: Passages = Passages {} }

// One article's pages, in the order that they came.
data Shelf { entries: List<Entry> = [], texts: History = History.new() }

// Some bytes of a buffer, which are in the article's pages `first..end`.
data Piece { at: Size, size: Size, first: Size, end: Size, is_title: Bool }

// Returns an article's titles and texts, for its pages as they are in `entries`.
fn cut_up(
  entries: [Entry],
  titles: [Text],
  oldest_first: History,
  edit buffer: List<u8>,
) -> List<Piece> {
  var pieces = List<Piece>(), page: Size = 0
  for run in entries.chunks_by(entry => entry.title) {
    title = titles[run[0].title]
    pieces.push(Piece {
      at: buffer.size,
      size: title.size,
      first: page,
      end: page + run.size,
      is_title: true,
    })

    buffer.extend(title)
    page += run.size
  }

  for piece in oldest_first.pieces() {
    (first, end) = (entries.size - piece.end, entries.size - piece.first)
    pieces.push(Piece { at: buffer.size, size: piece.text.size, first, end, is_title: false })
    buffer.extend(piece.text)
  }

  // A passage has to fit on a line, and a space parts words just as a line break does.
  for edit byte in buffer {
    byte = if byte == '\n' { ' ' } else { byte }
  }

  pieces.sorted_by(piece => piece.first)
}

fn Library.add_article(edit self, take name: Article, take shelf: Shelf) {
  var entries = take shelf.entries, texts = take shelf.texts, buffer = List<u8>()
  if not entries.is_sorted_by(entry => entry.version) {
    texts = texts.reordered(entries.sorted_indexes((a, b) => a.version < b.version))
    entries.sort_by(entry => entry.version)
  }

  entries.reverse()
  pieces = cut_up(entries, @catalog.titles, texts, edit buffer)

  var starts_revision = List.filled(entries.size + 1, false)
  for piece in pieces {
    starts_revision[piece.first] = true
    starts_revision[piece.end] = true
  }

  var revision_count = @catalog.entries.last().map(entry => entry.revision + 1) else 0
  for page, edit entry in entries {
    if starts_revision[page] { revision_count += 1 }
    entry.revision = revision_count - 1
    entry.article = u32(@catalog.articles.size)
  }

  for alike in pieces.chunks_by(piece => (piece.first, piece.end, piece.is_title)) {
    for piece in alike {
      @passages.lines.extend(buffer[piece.at..piece.at + piece.size])
      @passages.lines.push(' ')
    }

    @passages.lines.push('\n')
    @passages.are_titles.push(alike[0].is_title)
    @passages.spans.push(Span.of(entries[alike[0].first..alike[0].end]))
  }

  @catalog.articles.push(name)
  @catalog.entries.append(entries)
}

pub type Builder {
  shelves: Map<Text, Shelf> = Map(),
  titles: List<Text> = [],
  versions: List<Version> = [],  // In the order that they came.
  version_positions: Map<Text, u32> = Map(),
}

pub fn Builder.new() -> Builder { Builder {} }

pub fn Builder.add(edit self, article: Article, version: Version, title: Str, text: Str) {
  position = @version_positions.get_or_insert(version.text(), u32(@versions.size))
  if position == @versions.size { @versions.push(version) }

  edit shelf = @shelves.get_or_insert_by(article, () => Shelf {})
  title_position = if shelf.entries.last() is some(last) and @titles[last.title] == title {
    last.title
  } else {
    @titles.push(title)
    u32(@titles.size - 1)
  }

  shelf.entries.push(Entry { article: 0, version: position, title: title_position })
  shelf.texts.add(text)
}

pub fn Builder.finish(take self) -> Library {
  Builder { shelves, titles, versions, .. } = take self
  order = versions.sorted_indexes((a, b) => a.numbers < b.numbers)
  var sorted_positions = List<u32>.filled(order.size, 0)
  for sorted, position in order { sorted_positions[position] = u32(sorted) }

  var by_name = shelves.into_list().sorted_by(named => named.0[..])
  for edit named in by_name {
    for edit entry in named.1.entries { entry.version = sorted_positions[entry.version] }
  }

  var library = Library { catalog: Catalog { titles, versions: order.map(at => versions[at]) } }
  for (name, shelf) in take by_name { library.add_article(name, shelf) }
  library
}
