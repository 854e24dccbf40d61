// What's kept of each page, besides its words. A page is known by its position in `entries`.
import ./shard { block_size }
import ./version { Range, Version }

// What all the versions of one article have in common, such as "guides/refunds". Any half of a
// surrogate pair in JSON is read as U+FFFD, so two names that have that might not be the same one.
pub type Article = Text
  where not it.is_blank(), "can't be blank",
    not it.contains("\u{fffd}"), "can't have a damaged character"

pub data Heading { article: Article, version: Version, title: Text }

// The first three are positions in the catalog's lists. Revisions count up from 0, and a page
// shares one with the page before it if they have the same words.
pub data Entry { article: u32, version: u32, title: u32, revision: u32 = 0 }

// A removal, as positions in the catalog's lists.
pub data RemovalEntry { article: u32, version: u32 }

// The revisions `first..end`.
pub data Span { first: u32, end: u32 }

pub spec fn Span.has(self, revision: Int) -> Bool { @first <= revision < @end }

pub fn Span.of(pages: [Entry]) -> Span {
  Span { first: pages[0].revision, end: pages[pages.size - 1].revision + 1 }
}

pub type Catalog {
  pub readonly articles: List<Article>,
  pub readonly versions: List<Version>,  // Each spelling of each version.
  pub readonly titles: List<Text>,
  pub readonly entries: List<Entry>,
  pub readonly removals: List<RemovalEntry>,  // Just those of articles that have pages.
}
  claim are_in_name_order(@articles) and are_oldest_first(@versions)
  claim are_numbered(@entries, @articles.size, @versions.size, @titles.size)
  claim @entries.size <= u32.max_value() and @versions.size <= u32.max_value()
  claim are_listed(@removals, @articles.size, @versions.size)

// So no name is there twice.
pub spec fn are_in_name_order(articles: [Article]) -> Bool {
  every j in 0..articles.size {
    every i in 0..j { articles[i] < articles[j] }
  }
}

pub spec fn are_oldest_first(versions: [Version]) -> Bool {
  every j in 0..versions.size {
    every i in 0..j { versions[i].numbers <= versions[j].numbers }
  }
}

// Each position is within its list, and the revisions count up with no gaps.
pub spec fn are_numbered(entries: [Entry], articles: Int, versions: Int, titles: Int) -> Bool {
  every page, entry in entries {
    entry.article < articles
      and entry.version < versions
      and entry.title < titles
      and entry.revision <= page
      and every earlier in 0..page {
        0 <= entry.revision - entries[earlier].revision <= page - earlier
      }
  }
}

spec fn are_listed(removals: [RemovalEntry], articles: Int, versions: Int) -> Bool {
  every removal in removals { removal.article < articles and removal.version < versions }
}

// The pages go by their articles' names, and then from the newest version to the oldest.
pub spec fn are_in_page_order(entries: [Entry]) -> Bool {
  every page, entry in entries {
    every earlier in entries[..page] {
      earlier.article < entry.article
        or (earlier.article == entry.article and earlier.version >= entry.version)
    }
  }
}

pub fn Catalog.new(
  take articles: List<Article>,
  take versions: List<Version>,
  take titles: List<Text>,
  take entries: List<Entry>,
  take removals: List<RemovalEntry>,
) -> Catalog {
  require entries.size <= u32.max_value(), versions.size <= u32.max_value()
  proved require are_in_name_order(articles), are_oldest_first(versions)
  proved require are_numbered(entries, articles.size, versions.size, titles.size)
  proved require are_listed(removals, articles.size, versions.size)

  Catalog { articles, versions, titles, entries, removals }
}

pub fn Catalog.article(self, page: Size) -> read Article { @articles[@entries[page].article] }
pub fn Catalog.version(self, page: Size) -> read Version { @versions[@entries[page].version] }

pub fn Catalog.block_count(self) -> Size { @entries.size.ceil_div(block_size) }

pub spec fn Catalog.pages_of(self, block: Int) -> [Entry] {
  first = block * block_size
  if 0 <= first <= @entries.size {
    @entries[first..min(first + block_size, @entries.size)]
  } else {
    []
  }
}

pub fn Catalog.block(self, number: Size) -> [Entry] {
  claim result == @pages_of(number)

  @entries[number * block_size..min((number + 1) * block_size, @entries.size)]
}

pub spec fn Catalog.revision(self, page: Int) -> Int { @entries.get(page)?.revision else 0 }

pub spec fn Catalog.revision_count(self) -> Int {
  if @entries.last() is some(last) { last.revision + 1 } else { 0 }
}

pub spec fn Catalog.last_revision(self, block: Int) -> Int {
  @revision(min((block + 1) * block_size, @entries.size) - 1)
}

pub spec fn Catalog.is_heading_of(self, page: Int, heading: Heading) -> Bool {
  @entries.get(page) is some(entry)
    and @articles.get(entry.article) == heading.article
    and @versions.get(entry.version) == heading.version
    and @titles.get(entry.title) == heading.title
}

pub fn Catalog.heading(self, page: Size) -> Heading {
  Heading { article: @article(page), version: @version(page), title: @titles[@entries[page].title] }
}

pub spec fn Catalog.are_ends_of(self, range: Range, ends: (u32, u32)) -> Bool {
  every at, version in @versions { (ends.0 <= at < ends.1) == range.includes(version) }
}

// Returns the positions in `versions` where a range starts and ends.
pub fn Catalog.versions_in(self, range: Range) -> (u32, u32) {
  claim @are_ends_of(range, result)

  first = @versions.partition_point(
    version => range.from is some(from) and version.numbers < from.numbers
  )
  size = @versions[first..].partition_point(
    version => range.to is not some(to) or version.numbers <= to.numbers
  )
  (u32(first), u32(first + size))
}

// Returns the first page of each run that has one key, and then the number of pages.
pub fn Catalog.run_starts(self, key: fn(Entry) -> u32) -> List<u32> {
  var starts = List<u32>()
  for page, entry in @entries {
    if page == 0 or key(entry) != key(@entries[page - 1]) { starts.push(u32(page)) }
  }

  starts.push(u32(@entries.size))
  starts
}
