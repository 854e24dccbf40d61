// The weights of a word that's on so many pages that each of them fits in a byte.
import ./layout { Layout }
import ./shard { Place, Shard, block_size, quad_size }

// The bounds are added this many at a time.
pub const row_size = 128

pub data Common {
  bounds: List<u8>,   // By block, and then zeros to the end of the row.
  weights: List<u8>,  // By revision, and then a block's worth of zeros.
}

// Returns none unless the shard has a weight for every revision, and they all fit.
pub fn Common.of(shard: Shard, place: Place, layout: Layout) -> Common? {
  if shard.span(place.first) != layout.all_revisions() { return none }

  var weights = List<u8>.filled(layout.all_revisions().end + block_size, 0)
  for revision, weight in shard.weights_of(place.first) { weights[revision] = try u8.of(weight) }

  var bounds =
    List<u8>.filled(((place.end_quad - place.first_quad) * quad_size).round_up(row_size), 0)
  shard.each_bound(place, (block, bound) => { bounds[block] = u8(bound) })
  Common { bounds, weights }
}
