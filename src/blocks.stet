// What a search needs to know about each block's pages, as vectors with a lane for each page.
import ./catalog { Catalog }
import ./shard { block_size }

// Pages of one article that are side by side in a block, with a bit for each.
pub data Run { article: u32, pages: u16 }

pub type Lane = u8 where it < block_size

pub data Block {
  versions: [u32; block_size] = [0; block_size],
  revisions: [Lane; block_size] = [0; block_size],  // These count from `first_revision`.
  first_revision: u32,
  first_run: u32,
  end_run: u32 = 0,
}

pub data Blocks { items: List<Block>, runs: List<Run> }

pub fn Blocks.of(catalog: Catalog) -> Blocks {
  var runs = List<Run>()
  items = catalog.entries.chunks(block_size).map(pages => {
    var block = Block { first_revision: pages[0].revision, first_run: u32(runs.size) }
    for lane, page in pages {
      block.versions[lane] = page.version
      block.revisions[lane] = u8(page.revision - block.first_revision)
      if lane == 0 or page.article != pages[lane - 1].article {
        runs.push(Run { article: page.article, pages: 0 })
      }

      runs[runs.size - 1].pages |= u16(1) << lane
    }

    Block { ..block, end_run: u32(runs.size) }
  })

  Blocks { items, runs }
}
