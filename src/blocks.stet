// What a search needs to know about each block's pages, as vectors with a lane for each page.
import ./catalog { Catalog }
import ./shard { block_size }

// Pages of one article that are side by side in a block, with a bit for each.
pub data Run { article: u32, pages: u16 }

pub type Lane = u8 where it < block_size

pub data Block {
  versions: u32 = 0,                                // A position in `version_rows`.
  revisions: [Lane; block_size] = [0; block_size],  // These count from `first_revision`.
  first_revision: u32,
  first_run: u32,
  end_run: u32 = 0,
}

// In a block that isn't full, the spare lanes repeat the last page's revision.
pub fn Block.last_revision(self) -> u32 { @first_revision + @revisions[block_size - 1] }

// Many blocks have the same versions. They share a row, so that it stays in the cache.
pub data Blocks { items: List<Block>, runs: List<Run>, version_rows: List<[u32; block_size]> }

pub fn Blocks.of(catalog: Catalog) -> Blocks {
  var runs = List<Run>(), version_rows = Map<[u32; block_size], u32>()
  items = catalog.entries.chunks(block_size).map(pages => {
    var block = Block { first_revision: pages[0].revision, first_run: u32(runs.size) }
    var versions = [u32(0); block_size]
    for lane, page in pages {
      versions[lane] = page.version
      block.revisions[lane..].fill(u8(page.revision - block.first_revision))
      if lane == 0 or page.article != pages[lane - 1].article {
        runs.push(Run { article: page.article, pages: 0 })
      }

      runs[runs.size - 1].pages |= u16(1) << lane
    }

    Block {
      ..block,
      versions: version_rows.get_or_insert(versions, u32(version_rows.size)),
      end_run: u32(runs.size),
    }
  })

  Blocks { items, runs, version_rows: version_rows.keys() }
}
