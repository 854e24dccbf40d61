// The weights of a word that's on so many pages that each of them fits in a byte.
import ./catalog { Catalog }
import ./layout { Layout }
import ./shard { Extent, Shard, block_size }

// The bounds are added this many at a time.
pub const row_size = 128

pub spec fn in_whole_rows(count: Int) -> Int { (count + row_size - 1) / row_size * row_size }

pub data CommonWord {
  bounds: List<u8>,   // By block, and then zeros to the end of the row.
  weights: List<u8>,  // By revision, and then a block's worth of zeros.
}

pub spec fn CommonWord.weight(self, revision: Int) -> u8 { @weights.get(revision) else 0 }
pub spec fn CommonWord.bound(self, block: Int) -> u8 { @bounds.get(block) else 0 }

// No page's weight is above its block's bound.
pub spec fn CommonWord.is_sound(self, catalog: Catalog) -> Bool {
  @bounds.size == in_whole_rows(catalog.block_count())
    and (every page, entry in catalog.entries {
      @weight(entry.revision) <= @bound(page / block_size)
    })
    and every block: Size { block < catalog.block_count() or @bound(block) == 0 }
}

// Returns none unless the shard has a weight for every revision, and they all fit.
pub fn CommonWord.of(shard: Shard, extent: Extent, layout: Layout) -> CommonWord? {
  proved require shard.is_sound(extent, layout.catalog)
  claim if result is some(common) {
    common.is_sound(layout.catalog)
      and every revision: u32 { common.weight(revision) == shard.weight(extent, revision) }
  }

  wide = try shard.all_weights(extent, layout.all_revisions().end)
  var weights = List<u8>.filled(wide.size + block_size, 0)
  for revision, weight in wide { weights[revision] = try u8.of(weight) }

  var bounds = List.filled(layout.blocks.size.round_up(row_size), 0)
  shard.add_bounds(extent, edit bounds)
  CommonWord { bounds: bounds.map(bound => u8(bound)), weights }
}
