// How revisions fall into blocks. One revision may reach across several.
import ./catalog { Catalog, Span }
import ./shard { block_size }

// A word that's on more than one page in this many keeps a weight for every revision, zeros and
// all.
const dense_share = 3

pub type Layout {
  revision_starts: List<u32>,  // Each revision's first page, and then the number of pages.
  pub readonly blocks: List<Span>,
  pub readonly catalog: ProofOnly<Catalog>,
}
  claim @revision_starts.size == @catalog.revision_count() + 1
  claim are_starts(@revision_starts, @catalog, @catalog.entries.size)
  claim @blocks.size == @catalog.block_count() and every block, span in @blocks {
    span.first == @catalog.revision(block * block_size)
      and span.end == @catalog.last_revision(block) + 1
  }

spec fn are_starts(starts: [u32], catalog: Catalog, page_count: Int) -> Bool {
  every revision, start in starts {
    start <= page_count
      and (if start < page_count {
        catalog.revision(start) == revision
      } else {
        revision == catalog.revision_count()
      })
      and every page in 0..page_count { (start <= page) == (revision <= catalog.revision(page)) }
  }
}

pub fn Layout.of(catalog: Catalog) -> Layout {
  claim identical(result.catalog, catalog)

  entries = catalog.entries
  var starts = List<u32>()
  for page, entry in entries {
    invariant starts.size == if page == 0 { 0 } else { catalog.revision(page - 1) + 1 }
    invariant are_starts(starts, catalog, page) and every start in starts { start < page }

    if entry.revision == starts.size { starts.push(u32(page)) }
  }

  starts.push(u32(entries.size))
  Layout {
    revision_starts: starts,
    blocks: List.filled_by(catalog.block_count(), block => Span.of(catalog.block(block))),
    catalog: proof_only(catalog),
  }
}

pub fn Layout.all_revisions(self) -> Span { Span { first: 0, end: u32(@revision_starts.size - 1) } }

pub fn Layout.is_dense(self, pages_with_word: Int) -> Bool {
  pages_with_word * dense_share > @revision_starts[@all_revisions().end]
}

// Returns the first block that has any of these revisions, and the last.
pub inline fn Layout.blocks_of(self, span: Span) -> (u32, u32) {
  claim if span.first < span.end { are_blocks_of(@catalog, span, result.0, result.1) }

  (@revision_starts[span.first] / block_size, (@revision_starts[span.end] - 1) / block_size)
}

pub spec fn are_blocks_of(catalog: Catalog, span: Span, first: Int, last: Int) -> Bool {
  0 <= first <= last < catalog.block_count() and every block in 0..catalog.block_count() {
    (first <= block) == (span.first <= catalog.last_revision(block))
      and (block <= last) == (catalog.revision(block * block_size) < span.end)
  }
}

// Returns how many pages are in any of these spans.
pub fn Layout.count_pages(self, spans: [Span]) -> u32 {
  require spans.is_sorted_by(span => span.first)
  claim result == pages_in(@catalog, spans)

  var count: u32 = 0, counted: u32 = 0
  for at, span in spans {
    invariant every revision: u32 {
      if at == 0 or spans[at - 1].first <= revision {
        is_in_any(spans[..at], revision) == (revision < counted)
      }
    }

    first = max(span.first, counted)
    counted = max(span.end, counted)
    count += @revision_starts[counted] - @revision_starts[first]
    proof more_pages(
      @catalog,
      spans[..at],
      spans[..at + 1],
      @revision_starts[first],
      @revision_starts[counted],
      @catalog.entries.size,
    )
  }

  count
}

pub spec fn pages_in(catalog: Catalog, spans: [Span]) -> Int {
  opaque

  catalog.entries.count(entry => is_in_any(spans, entry.revision))
}

spec fn is_in_any(spans: [Span], revision: Int) -> Bool {
  any span in spans { span.has(revision) }
}

proof fn more_pages(
  catalog: Catalog,
  before: [Span],
  after: [Span],
  first: Int,
  end: Int,
  size: Int,
) {
  require 0 <= first <= end, 0 <= size <= catalog.entries.size
  require every page, entry in catalog.entries {
    Int(is_in_any(after, entry.revision))
      == Int(is_in_any(before, entry.revision)) + Int(first <= page < end)
  }

  spec entries = catalog.entries[..size]
  claim entries.count(entry => is_in_any(after, entry.revision))
    == entries.count(entry => is_in_any(before, entry.revision)) + min(end, size) - min(first, size)

  if size > 0 { more_pages(catalog, before, after, first, end, size - 1) }
}
