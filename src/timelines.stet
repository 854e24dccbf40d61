// Each article's pages and removals in the order of their versions, which shows what's current.
import masks
import ./catalog { Catalog, Entry, RemovalEntry }
import ./library { Library }
import ./shard { block_size }
import ./version { Range, Version }

part proofs/timelines

// One of an article's pages or removals. `version` is a position in the catalog's list.
pub data ArticleLine { version: u32, is_removal: Bool = false }

spec fn is_among(
  pages: [Entry],
  removals: [RemovalEntry],
  article: Int,
  line: ArticleLine,
) -> Bool {
  if line.is_removal {
    any removal in removals {
      removal.article == article and removal.version == line.version
    }
  } else {
    any entry in pages { entry.article == article and entry.version == line.version }
  }
}

spec fn has_line(catalog: Catalog, article: Int, line: ArticleLine) -> Bool {
  is_among(catalog.entries, catalog.removals, article, line)
}

spec fn is_within(catalog: Catalog, range: Range, version: Int) -> Bool {
  catalog.versions.get(version) is some(own) and range.includes(own)
}

spec fn is_later(catalog: Catalog, version: Int, other: Int) -> Bool {
  catalog.versions.get(version) is some(own)
    and catalog.versions.get(other) is some(earlier)
    and earlier.numbers < own.numbers
}

spec fn has_none_after(catalog: Catalog, range: Range, article: Int, version: Int) -> Bool {
  every line: ArticleLine {
    if has_line(catalog, article, line) and is_within(catalog, range, line.version) {
      not is_later(catalog, line.version, version)
    }
  }
}

// Of the article's lines in the range, it has the highest version.
spec fn is_last_line(catalog: Catalog, range: Range, article: Int, line: ArticleLine) -> Bool {
  has_line(catalog, article, line)
    and is_within(catalog, range, line.version)
    and has_none_after(catalog, range, article, line.version)
}

pub spec fn is_current(catalog: Catalog, range: Range, page: Int) -> Bool {
  opaque

  catalog.entries.get(page) is some(entry)
    and is_last_line(catalog, range, entry.article, ArticleLine { version: entry.version })
}

// A current page has no mark, and any other has its article's last line.
pub spec fn is_mark_of(catalog: Catalog, range: Range, page: Int, mark: ArticleLine?) -> Bool {
  opaque

  line = mark else return is_current(catalog, range, page)
  not is_current(catalog, range, page)
    and catalog.entries.get(page) is some(entry)
    and is_last_line(catalog, range, entry.article, line)
}

// No range ends after this position.
const no_version = u32.max_value()

// Nothing here depends on a range, so a new one costs nothing to prepare.
pub data Timelines {
  by_article: List<List<ArticleLine>>,  // Oldest first.

  // The version of the line that follows each page, or else `no_version`, in whole blocks.
  next_versions: List<u32>,
}

spec fn are_lines_of(lines: [ArticleLine], catalog: Catalog, article: Int) -> Bool {
  lines.sorted((a, b) => a.version < b.version)
    and every line: ArticleLine { lines.has(line) == has_line(catalog, article, line) }
}

spec fn is_next_version(next: Int, catalog: Catalog, lines: [ArticleLine], version: Int) -> Bool {
  (next == no_version
      or any line in lines { line.version == next and is_later(catalog, next, version) })
    and every line in lines {
      if is_later(catalog, line.version, version) { next <= line.version }
    }
}

pub spec fn Timelines.are_of(self, catalog: Catalog) -> Bool {
  opaque

  @by_article.size == catalog.articles.size
    and @next_versions.size == catalog.block_count() * block_size
    and (every article, lines in @by_article { are_lines_of(lines, catalog, article) })
    and every page, entry in catalog.entries {
      is_next_version(@next_versions[page], catalog, @by_article[entry.article], entry.version)
    }
}

fn lines_by_article(catalog: Catalog) -> List<List<ArticleLine>> {
  claim result.size == catalog.articles.size
  claim every article, lines in result { are_lines_of(lines, catalog, article) }

  var by_article = List.filled(catalog.articles.size, List<ArticleLine>())
  for entry in catalog.entries {
    by_article[entry.article].push(ArticleLine { version: entry.version })
  }

  for at, removal in catalog.removals {
    invariant by_article.size == catalog.articles.size and every article, lines in by_article {
      every line: ArticleLine {
        lines.has(line) == is_among(catalog.entries, catalog.removals[..at], article, line)
      }
    }

    by_article[removal.article].push(ArticleLine { version: removal.version, is_removal: true })
  }

  by_article.map(lines => lines.sorted_by(line => line.version))
}

fn next_version(catalog: Catalog, lines: [ArticleLine], version: u32) -> u32 {
  proved require lines.sorted((a, b) => a.version < b.version)
  proved require every line in lines { line.version < catalog.versions.size }
  claim is_next_version(result, catalog, lines, version)

  numbers = catalog.versions[version].numbers
  first_later = catalog.versions.partition_point(other => other.numbers <= numbers)
  at = lines.partition_point(line => line.version < first_later)
  lines.get(at)?.version else no_version
}

pub fn Timelines.of(catalog: Catalog) -> Timelines {
  claim result.are_of(catalog)

  by_article = lines_by_article(catalog)
  var next_versions =
    catalog.entries.map(entry => next_version(catalog, by_article[entry.article], entry.version))
  next_versions.grow_to(catalog.block_count() * block_size, no_version)
  Timelines { by_article, next_versions }
}

// Whether no later line of the page's article is before the position `end`.
pub spec fn Timelines.lasts_until(self, page: Int, end: Int) -> Bool {
  @next_versions.get(page) is some(next) and next >= end
}

pub proof fn current_pages_last(
  timelines: Timelines,
  catalog: Catalog,
  range: Range,
  versions: (u32, u32),
) {
  require timelines.are_of(catalog), catalog.are_ends_of(range, versions)
  claim every page, entry in catalog.entries {
    is_current(catalog, range, page)
      == (versions.0 <= entry.version < versions.1 and timelines.lasts_until(page, versions.1))
  }
}

// Returns a bit for each of a block's pages that lasts until `end`.
pub inline fn Timelines.lasting(self, block: u32, end: u32) -> u16 {
  claim every k in 0..block_size {
    has_bit(result, k) == @lasts_until(block * block_size + k, end)
  }

  next = @next_versions.chunk(block, block_size)
  masks.bitmask_x16(k => next[k] >= end)
}

// Whether a page that's in the range is current.
pub fn Timelines.is_current(self, catalog: Catalog, range: Range, page: Size) -> Bool {
  proved require @are_of(catalog)
  proved require catalog.entries.get(page) is some(entry)
    and is_within(catalog, range, entry.version)
  claim result == is_current(catalog, range, page)

  next = @next_versions[page]
  next == no_version or not range.has(catalog.versions[next])
}

// Returns the mark for a page in the range. `versions` are the positions where that starts and
// ends.
pub fn Timelines.mark(
  self,
  catalog: Catalog,
  page: Size,
  versions: (u32, u32),
  range: ProofOnly<Range>,
) -> ArticleLine? {
  proved require @are_of(catalog), catalog.are_ends_of(range, versions)
  proved require catalog.entries.get(page) is some(entry)
    and is_within(catalog, range, entry.version)
  claim is_mark_of(catalog, range, page, result)

  if @next_versions[page] >= versions.1 { return none }

  lines = @by_article[catalog.entries[page].article]
  lines[lines.partition_point(line => line.version < versions.1) - 1]
}
