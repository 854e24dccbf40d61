// Gathers pages and removals in any order, and lays them out for the ranker and the index.
import ./catalog {
  Article, Catalog, Entry, Heading, RemovalEntry, are_in_name_order, are_in_page_order,
  are_numbered, are_oldest_first,
}
import ./history { History }
import ./passages { Excerpt, Passages, PageWord, revisions_of, uses_on }
import ./version { Version }
import ./wording { uses }

part proofs/library

pub data Page { article: Article, version: Version, title: Text, text: Text }

// The article was withdrawn in this version.
pub data Removal { article: Article, version: Version }

pub spec fn Page.heading(self) -> Heading {
  Heading { article: @article, version: @version, title: @title }
}

spec fn Page.uses(self, word: PageWord) -> Int {
  uses(if word.is_in_title { @title } else { @text }, word.text)
}

// An article's versions are much alike, so keeping them together makes the blocks' bounds tight.
// The newest goes first, because the search gives a tie to the earlier page.
pub type Library {
  pub readonly catalog: Catalog,
  pub readonly passages: Passages,
  pub readonly pages: ProofOnly<List<Page>>,  // As they were read, but in the catalog's order.
  pub readonly removals: ProofOnly<List<Removal>>,
}
  claim are_in_page_order(@catalog.entries)

  // Each page keeps its own article, version, title and words.
  claim @pages.size == @catalog.entries.size and every at, entry in @catalog.entries {
    @catalog.is_heading_of(at, @pages[at].heading())
      and has_words(@passages, entry.revision, @pages[at])
  }

  claim are_entries_of(@catalog.removals, @removals, @catalog.articles, @catalog.versions)

// There's an entry for each removal of one of these articles, and for nothing else.
spec fn are_entries_of(
  entries: [RemovalEntry],
  removals: [Removal],
  articles: [Article],
  versions: [Version],
) -> Bool {
  (every entry in entries {
    any removal in removals { is_entry_of(entry, removal, articles, versions) }
  })
    and every removal in removals {
      if articles.has(removal.article) {
        any entry in entries { is_entry_of(entry, removal, articles, versions) }
      }
    }
}

spec fn is_entry_of(
  entry: RemovalEntry,
  removal: Removal,
  articles: [Article],
  versions: [Version],
) -> Bool {
  articles.get(entry.article) == removal.article and versions.get(entry.version) == removal.version
}

spec fn describes(entry: Entry, page: Page, versions: [Version], titles: [Text]) -> Bool {
  versions.get(entry.version) == page.version and titles.get(entry.title) == page.title
}

spec fn has_words(passages: Passages, revision: Int, page: Page) -> Bool {
  every word: PageWord { passages.uses(revision, word) == page.uses(word) }
}

pub fn Library.into_parts(take self) -> (Catalog, Passages) { (take @catalog, take @passages) }

// One article's pages.
data Shelf {
  entries: List<Entry> = [],
  texts: History = History.new(),
  pages: ProofOnly<List<Page>> = proof_only([]),
}

spec fn Shelf.is_of(self, article: Text, versions: [Version], titles: [Text]) -> Bool {
  @entries.size == @pages.size and @texts.text_count == @pages.size and every at, page in @pages {
    page.article == article
      and describes(@entries[at], page, versions, titles)
      and @texts.text(at) == page.text
  }
}

// Returns an excerpt for each run of pages that have one title.
fn title_excerpts(entries: [Entry], titles: [Text]) -> List<Excerpt> {
  proved require every entry in entries { entry.title < titles.size }
  claim every excerpt in result { excerpt.first < excerpt.end <= entries.size }
  claim every page, entry in entries {
    every word: PageWord {
      uses_on(result, page, word)
        == if word.is_in_title { uses(titles[entry.title], word.text) } else { 0 }
    }
  }

  var excerpts = List<Excerpt>(), first: Size = 0
  for at, entry in entries {
    invariant first <= at and (at < entries.size or first == at)
    invariant every page in first..min(at + 1, entries.size) {
      entries[page].title == entries[first].title
    }

    invariant every page, other in entries {
      every word: PageWord {
        uses_on(excerpts, page, word)
          == if page < first and word.is_in_title {
            uses(titles[other.title], word.text)
          } else {
            0
          }
      }
    }

    if entries.get(at + 1)?.title == entry.title { continue }
    excerpts.push(Excerpt { text: titles[entry.title], first, end: at + 1, is_title: true })
    first = at + 1
  }

  excerpts
}

// The pages are numbered from the newest.
fn text_excerpts(oldest_first: History) -> List<Excerpt> {
  spec size = oldest_first.text_count
  claim every excerpt in result { excerpt.first < excerpt.end <= size }
  claim every page in 0..size {
    every word: PageWord {
      uses_on(result, page, word)
        == if word.is_in_title { 0 } else { uses(oldest_first.text(size - 1 - page), word.text) }
    }
  }

  count = oldest_first.text_count
  pieces = oldest_first.pieces()
  pieces.map(piece => Excerpt {
    text: piece.text,
    first: count - piece.end,
    end: count - piece.first,
    is_title: false,
  })
}

// Gives the pages their versions' new positions, and puts the oldest first.
fn Shelf.sorted(take self, positions: [u32]) -> Shelf {
  proved require @entries.size == @pages.size, @texts.text_count == @pages.size
  claim result.entries.size == @pages.size and result.texts.text_count == @pages.size
  claim result.pages.size == @pages.size and is_permutation(result.pages, @pages)
  claim result.entries.sorted((a, b) => a.version < b.version)
  claim every at, entry in result.entries {
    any from in 0..@pages.size {
      result.pages[at] == @pages[from]
        and result.texts.text(at) == @texts.text(from)
        and entry.title == @entries[from].title
        and positions.get(@entries[from].version) == entry.version
    }
  }

  Shelf { texts, pages, entries: unsorted } = take self
  entries = unsorted.map(entry => Entry { ..entry, version: positions[entry.version] })
  if entries.is_sorted_by(entry => entry.version) { return Shelf { entries, texts, pages } }

  order = entries.sorted_indexes((a, b) => a.version < b.version)
  proof reordering_keeps_pages(pages, order)
  Shelf {
    entries: order.map(at => entries[at]),
    texts: texts.reordered(order),
    pages: proof_only(order.map(at => pages[at])),
  }
}

// A library that has some of its articles.
data LibraryDraft {
  versions: List<Version>,
  titles: List<Text>,
  articles: List<Article> = [],
  entries: List<Entry> = [],
  passages: Passages = Passages {},
  pages: ProofOnly<List<Page>> = proof_only([]),
}

fn LibraryDraft.revision_count(self) -> Int {
  @entries.last().map(entry => Int(entry.revision) + 1) else 0
}

spec fn LibraryDraft.keeps_headings(self) -> Bool {
  are_numbered(@entries, @articles.size, @versions.size, @titles.size)
    and are_in_page_order(@entries)
    and @pages.size == @entries.size
    and every at, entry in @entries {
      @articles.get(entry.article) == @pages[at].article
        and describes(entry, @pages[at], @versions, @titles)
    }
}

spec fn LibraryDraft.keeps_words(self) -> Bool {
  @passages.has_a_line_each()
    and @pages.size == @entries.size
    and (every at, entry in @entries { has_words(@passages, entry.revision, @pages[at]) })
    and every later: u32 {
      later < @revision_count() or every word: PageWord { @passages.uses(later, word) == 0 }
    }
}

// Returns an article's titles and texts, with its pages numbered from the newest.
fn cut_up(oldest_first: Shelf, titles: [Text]) -> List<Excerpt> {
  spec pages = oldest_first.pages
  proved require oldest_first.entries.size == pages.size,
    oldest_first.texts.text_count == pages.size
  proved require every at, page in pages {
    titles.get(oldest_first.entries[at].title) == page.title
      and oldest_first.texts.text(at) == page.text
  }

  claim every excerpt in result { excerpt.first < excerpt.end <= pages.size }
  claim every at in 0..pages.size {
    every word: PageWord {
      uses_on(result, at, word) == pages[pages.size - 1 - at].uses(word)
    }
  }

  var excerpts =
    title_excerpts(oldest_first.entries.reversed(), titles) + text_excerpts(oldest_first.texts)
  excerpts.sort_by(excerpt => excerpt.first)
  excerpts
}

fn LibraryDraft.add_article(edit self, take name: Article, oldest_first: Shelf) {
  proved require @keeps_headings(), @keeps_words(), oldest_first.is_of(name, @versions, @titles)
  proved require oldest_first.entries.sorted((a, b) => a.version < b.version)
  claim @keeps_headings()
  claim @keeps_words()
  claim @articles == old @articles + [name] and @pages == old @pages + oldest_first.pages.reversed()

  entries = oldest_first.entries.reversed()
  spec pages = oldest_first.pages.reversed()
  excerpts = cut_up(oldest_first, @titles)
  revisions = revisions_of(excerpts, entries.size, u32(@revision_count()))
  @passages.add_article(excerpts, revisions)
  prove every at, revision in revisions { has_words(@passages, revision, pages[at]) }

  article = u32(@articles.size)
  @entries.append(List.filled_by(entries.size, page => Entry {
    ..entries[page],
    article,
    revision: revisions[page],
  }))

  @articles.push(name)
  @pages = proof_only(@pages + pages)
}

pub type Builder {
  shelves: Map<Text, Shelf> = Map(),
  titles: List<Text> = [],
  versions: List<Version> = [],  // In the order that they came.
  version_positions: Map<Version, u32> = Map(),
  pub readonly pages: ProofOnly<List<Page>> = proof_only([]),
  pub readonly removals: List<Removal> = [],
}
  claim every version, position in @version_positions { @versions.get(position) == version }
  claim every article, shelf in @shelves { shelf.is_of(article, @versions, @titles) }
  claim every article: Text {
    @shelves.has(article) == any page in @pages { page.article == article }
  }

  claim every page: Page {
    @pages.count_of(page) == @shelves.values().sum(shelf => shelf.pages.count_of(page))
  }

pub fn Builder.new() -> Builder { Builder {} }

pub fn Builder.has_page_of(self, article: Text) -> Bool {
  claim result == any page in @pages { page.article == article }

  @shelves.has(article)
}

// Returns a version's position, and adds it if it's new.
fn Builder.add_version(edit self, version: Version) -> u32 {
  claim @versions.get(result) == version

  position = @version_positions.get_or_insert(version, u32(@versions.size))
  if position == @versions.size { @versions.push(version) }
  position
}

pub fn Builder.add_removal(edit self, removal: Removal) {
  claim @removals == old @removals + [removal] and @pages == old @pages

  _ = @add_version(removal.version)
  @removals.push(removal)
}

pub fn Builder.add(edit self, page: Page) {
  claim @pages == old @pages + [page] and @removals == old @removals

  version = @add_version(page.version)
  edit shelf = @shelves.get_or_insert_by(page.article, () => Shelf {})
  title = if shelf.entries.last() is some(last) and @titles[last.title] == page.title {
    last.title
  } else {
    @titles.push(page.title)
    u32(@titles.size - 1)
  }

  shelf.entries.push(Entry { article: 0, version, title })
  shelf.texts.add(page.text)
  shelf.pages = proof_only(shelf.pages + [page])
  @pages = proof_only(@pages + [page])
}

// Returns the versions in order, and where each has gone.
fn sort_versions(versions: [Version]) -> (List<Version>, List<u32>) {
  claim are_oldest_first(result.0) and result.1.size == versions.size
  claim every at, position in result.1 { result.0.get(position) == versions[at] }

  order = versions.sorted_indexes((a, b) => a.numbers < b.numbers)
  var positions = List<u32>.filled(order.size, 0)
  for position, at in order {
    invariant positions.size == order.size
      and every earlier in 0..position { positions[order[earlier]] == earlier }

    positions[at] = u32(position)
  }

  (order.map(at => versions[at]), positions)
}

// `positions` has the position in `versions` of each removal's version.
fn removal_entries(
  removals: [Removal],
  positions: [u32],
  articles: [Article],
  versions: ProofOnly<List<Version>>,
) -> List<RemovalEntry> {
  proved require are_in_name_order(articles), positions.size == removals.size
  proved require every at, removal in removals { versions.get(positions[at]) == removal.version }
  claim are_entries_of(result, removals, articles, versions)

  var entries = List<RemovalEntry>()
  for at, removal in removals {
    article = articles.partition_point(name => name < removal.article)
    if articles.get(article) == removal.article {
      entries.push(RemovalEntry { article: u32(article), version: positions[at] })
    }
  }

  entries
}

pub fn Builder.finish(take self) -> Library {
  // No page or removal is lost, repeated or made up.
  claim is_permutation(result.pages, @pages) and result.removals == @removals

  (versions, positions) = sort_versions(@versions)
  removed_in = @removals.map(removal => {
    positions[@version_positions.get(removal.version) else panic("it was added with the removal")]
  })

  Builder { shelves, titles, removals, .. } = take self
  by_name = shelves.into_list().sorted_by(named => named.0[..])
  spec all = by_name

  var draft = LibraryDraft { versions, titles }
  for at, (name, shelf) in take by_name {
    invariant draft.keeps_headings() and draft.keeps_words() and draft.articles.size == at
    invariant every page: Page {
      draft.pages.count_of(page) == all[..at].sum(named => named.1.pages.count_of(page))
    }

    invariant every i in 0..at { draft.articles[i] == all[i].0 }

    draft.add_article(name, shelf.sorted(positions))
  }

  removed = removal_entries(removals, removed_in, draft.articles, proof_only(draft.versions))
  Library {
    catalog: Catalog.new(
      take draft.articles,
      take draft.versions,
      take draft.titles,
      take draft.entries,
      removed,
    ),
    passages: take draft.passages,
    pages: draft.pages,
    removals: proof_only(removals),
  }
}
