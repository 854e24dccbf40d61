// What a search needs to know about each block's pages, as vectors with a lane for each page.
import ./catalog { Catalog, Entry }
import ./shard { block_size }

// Pages of one article that are side by side in a block, with a bit for each.
pub data Run { article: u32, pages: u16 }

pub type Lane = u8 where it < block_size

pub data Block {
  versions: u32,                  // A position in `version_rows`.
  revisions: [Lane; block_size],  // These count from `first_revision`.
  first_revision: u32,
  first_run: u32,
  end_run: u32,
}

// In a block that isn't full, the spare lanes repeat the last page's revision.
pub fn Block.last_revision(self) -> u32 { @first_revision + @revisions[block_size - 1] }

// Many blocks have the same versions. They share a row, so that it stays in the cache.
pub data Blocks { items: List<Block>, runs: List<Run>, version_rows: List<[u32; block_size]> }

// Each page is in a run of its article, and the runs have no other bits.
pub spec fn are_runs_of(runs: [Run], pages: [Entry]) -> Bool {
  (every run in runs {
    every lane in 0..block_size {
      if has_bit(run.pages, lane) { pages.get(lane)?.article == run.article }
    }
  })
    and every lane in 0..pages.size {
      any run in runs { has_bit(run.pages, lane) }
    }
}

pub spec fn Block.has_revisions_of(self, pages: [Entry]) -> Bool {
  0 < pages.size <= block_size
    and @first_revision == pages[0].revision
    and every lane in 0..block_size {
      @first_revision + @revisions[lane] == pages[min(lane, pages.size - 1)].revision
    }
}

spec fn Block.is_of(self, pages: [Entry], runs: [Run], version_rows: [[u32; block_size]]) -> Bool {
  @has_revisions_of(pages)
    and @first_run <= @end_run <= runs.size
    and are_runs_of(runs[@first_run..@end_run], pages)
    and @versions < version_rows.size
    and every lane, page in pages { version_rows[@versions][lane] == page.version }
}

pub spec fn Blocks.are_of(self, catalog: Catalog) -> Bool {
  @items.size == catalog.block_count() and every number, block in @items {
    block.is_of(catalog.pages_of(number), @runs, @version_rows)
  }
}

fn with_bit(pages: u16, lane: Size) -> u16 {
  require lane < block_size
  claim every k in 0..16 { has_bit(result, k) == (has_bit(pages, k) or k == lane) }

  pages | u16(1) << lane
}

fn runs_of(pages: [Entry]) -> List<Run> {
  claim are_runs_of(result, pages)

  var runs = List<Run>()
  for lane, page in pages {
    if runs.last()?.article == page.article {
      runs[runs.size - 1].pages = with_bit(runs[runs.size - 1].pages, lane)
    } else {
      runs.push(Run { article: page.article, pages: with_bit(0, lane) })
    }
  }

  runs
}

fn revision_lanes(pages: [Entry]) -> [Lane; block_size] {
  require pages.size > 0
  claim every lane in 0..block_size {
    pages[0].revision + result[lane] == pages[min(lane, pages.size - 1)].revision
  }

  var lanes: [Lane; block_size] = [0; block_size]
  for lane in 0..block_size {
    lanes[lane] = u8(pages[min(lane, pages.size - 1)].revision - pages[0].revision)
  }

  lanes
}

pub fn Blocks.of(catalog: Catalog) -> Blocks {
  claim result.are_of(catalog)

  var items = List<Block>(), runs = List<Run>(), version_rows = List<[u32; block_size]>()
  var positions = Map<[u32; block_size], u32>()
  for next in 0..catalog.block_count() {
    invariant every row, position in positions { version_rows.get(position) == row }
    invariant items.size == next
      and every number, block in items { block.is_of(catalog.pages_of(number), runs, version_rows) }

    pages = catalog.block(next)
    var row = [u32(0); block_size]
    for lane, page in pages { row[lane] = page.version }
    versions = positions.get_or_insert(row, u32(version_rows.size))
    if versions == version_rows.size { version_rows.push(row) }

    first_run = u32(runs.size)
    runs.append(runs_of(pages))
    items.push(Block {
      versions,
      revisions: revision_lanes(pages),
      first_revision: pages[0].revision,
      first_run,
      end_run: u32(runs.size),
    })
  }

  Blocks { items, runs, version_rows }
}
