// Short ways to write the values that many tests need.
import ./catalog { Catalog, Entry, Heading, RemovalEntry, Span }
import ./common_word { CommonWord }
import ./index { Index }
import ./layout { Layout }
import ./library { Builder, Library, Page, Removal }
import ./ranker { TunedRanker, Weight }
import ./ranking { Top }
import ./requests { QueryText, Request }
import ./shard { ShardDraft, block_size }
import ./version { Range, Version }

pub fn version_of(text: Str) -> Version { Version.read(text) else panic("not a version") }

pub fn range_of(from: Str?, to: Str?) -> Range {
  Range { from: from.map(text => version_of(text)), to: to.map(text => version_of(text)) }
}

pub fn request_of(query: QueryText, range: Range, top: Top) -> Request {
  Request { query, range, top }
}

pub fn page_of(article: Str, version: Str, text: Str) -> Page {
  Page { article, version: version_of(version), title: "", text }
}

pub fn removal_of(article: Str, version: Str) -> Removal {
  Removal { article, version: version_of(version) }
}

pub fn heading_of(article: Str, version: Str) -> Heading {
  Heading { article, version: version_of(version), title: "" }
}

pub fn library_of(pages: [Page], removals: [Removal] = []) -> Library {
  var builder = Builder.new()
  for page in pages { builder.add(page) }
  for removal in removals { builder.add_removal(removal) }

  builder.finish()
}

pub fn ranker_of(library: Library) -> TunedRanker {
  TunedRanker.of(library.catalog, library.passages)
}

// A page, with its weights for two words. A 0 leaves that word out.
pub data Weighed { heading: Heading, card: Weight, fee: Weight }

fn catalog_of(pages: [Weighed], removals: [Removal]) -> Catalog {
  articles = Set.of(pages.map(page => page.heading.article)).keys().sorted()
  var versions = List<Version>(), revision: u32 = 0
  for page in pages { versions.push_unique(page.heading.version) }
  for removal in removals { versions.push_unique(removal.version) }
  versions.sort_by(version => version.numbers[..])

  entries = List.filled_by(pages.size, at => {
    if at > 0 and pages[at] != pages[at - 1] { revision += 1 }
    article = articles.find(pages[at].heading.article) else panic("it was listed")
    version = versions.find(pages[at].heading.version) else panic("it was listed")
    Entry { article: u32(article), version: u32(version), title: 0, revision }
  })

  removed = removals.filter_map(removal => RemovalEntry {
    article: u32(try articles.find(removal.article)),
    version: u32(versions.find(removal.version) else panic("it was listed")),
  })

  Catalog.new(articles, versions, [""], entries, removed)
}

// Makes an index of exactly these pages, in this order, without Python.
pub fn index_with(pages: [Weighed], removals: [Removal] = []) -> Index {
  var index = Index.new(catalog_of(pages, removals))
  layout = Layout.of(index.catalog)
  for word in ["card", "fee"] {
    var uses = List<Span>(), given = List<Weight>(), draft = ShardDraft.new(layout)
    for revision, alike in pages.chunks_by(page => page) {
      weight = if word == "card" { alike[0].card } else { alike[0].fee }
      if weight == 0 { continue }
      uses.push(Span { first: u32(revision), end: u32(revision + 1) })
      given.push(weight)
    }

    if uses.is_empty() { continue }
    draft.add_word(layout, uses)
    var weights = draft.blank_weights()
    for at, count in draft.counts {
      if count > 0 { weights[at] = given.remove(0) }
    }

    (shard, extents) = draft.finish(layout, weights)
    if CommonWord.of(shard, extents[0], layout) is some(common) {
      index.add_common(word, common)
    } else {
      index.add_shard([word], extents, shard)
    }
  }

  index
}

pub fn scores_of(index: Index, words: [Text]) -> List<Int> {
  by_block = index.words_by_block(words)
  List.filled_by(
    index.page_count(),
    page => index.scores(words, by_block, page / block_size)[page % block_size],
  )
}
