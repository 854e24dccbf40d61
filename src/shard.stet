// The weights of some words, with an upper bound for each block of pages, in a few flat lists.
import ./catalog { Catalog, Span }
import ./layout { Layout }
import ./ranker { Weight }

part shard_draft, proofs/shard

// Smaller blocks have tighter bounds, but a search has more of them to add up.
pub const block_size = 16

// A quad is this many blocks in a row. One word's bounds on them make up a u64.
pub const quad_size = 4

// One word's weights on a run of revisions, which end where the next stretch's start. Two stretches
// of one word never share a block.
data Stretch { first_revision: u32 = 0, weights_at: u32 }

// There's a spare stretch at the end. The weights have a block's worth of zeros at each end, so
// that a whole vector can be read from anywhere.
pub type Shard {
  stretches: List<Stretch>,
  pub readonly weights: List<Weight>,
  pub readonly quads: List<u32> = [],   // The quads that each stretch reaches into.
  pub readonly bounds: List<u64> = [],  // For each of those, with the first block's at the low end.
}

// Where a shard has one word's stretches and quads.
pub data Extent { first: u32, end: u32, first_quad: u32, end_quad: u32 } where first < end

// A word's weight on a revision.
pub spec fn Shard.weight(self, extent: Extent, revision: Int) -> Weight {
  opaque

  weight_at(@weights, slot_among(@stretches, extent.first, extent.end, revision))
}

// What a word's quads before `end` add up to for a block.
pub spec fn Shard.bound_before(self, extent: Extent, end: Int, block: Int) -> Int {
  bound_among(@quads, @bounds, extent.first_quad, end, block)
}

// A word's bound on a block.
pub spec fn Shard.bound(self, extent: Extent, block: Int) -> Int {
  opaque

  claim result >= 0

  @bound_before(extent, extent.end_quad, block)
}

pub spec fn lane_of(quad: u64, lane: Int) -> u16 {
  opaque

  if 0 <= lane < quad_size { u16.wrap(quad >> (lane * 16)) } else { 0 }
}

// The word's stretches don't share a block, and no page's weight is above its block's bound.
pub spec fn Shard.is_sound(self, extent: Extent, catalog: Catalog) -> Bool {
  opaque

  claim if result {
    (every page, entry in catalog.entries {
      @weight(extent, entry.revision) <= @bound(extent, page / block_size)
    })
      and every block: Size {
        if block < catalog.block_count() {
          @fits_a_window(extent, catalog.revision(block * block_size), catalog.last_revision(block))
        } else {
          @bound(extent, block) == 0
        }
      }
  }

  are_apart(@stretches, extent.first, extent.end, catalog)
    and are_bounds_of(@stretches, @weights, @quads, @bounds, extent, catalog)
}

inline fn span_of(stretches: [Stretch], stretch: Size) -> Span {
  claim result.first == first_of(stretches, stretch) and result.end == end_of(stretches, stretch)

  Stretch { first_revision, weights_at } = stretches[stretch]
  size = stretches[stretch + 1].weights_at - weights_at
  Span { first: first_revision, end: first_revision + size }
}

// Returns the weights of a word that has one for each of the revisions before `end`, or else none.
pub fn Shard.all_weights(self, extent: Extent, end: u32) -> [Weight]? {
  claim if result is some(weights) {
    weights.size == end
      and every revision: u32 { (weights.get(revision) else 0) == @weight(extent, revision) }
  }

  if extent.end - extent.first > 1 or span_of(@stretches, extent.first) != Span { first: 0, end } {
    return none
  }

  @weights[@stretches[extent.first].weights_at..@stretches[extent.end].weights_at]
}

// A block's worth of a shard's weights, of which the lanes `low..high` are one stretch's.
pub data Window { start: u32 = 0, low: u16 = 0, high: u16 = 0 }

pub spec fn Shard.weight_in(self, window: Window, lane: Int) -> Weight {
  opaque

  if window.low <= lane < window.high { weight_at(@weights, window.start + lane) } else { 0 }
}

// Whether at most one of a word's stretches has any of the revisions from `first` to `last`.
pub spec fn Shard.fits_a_window(self, extent: Extent, first: Int, last: Int) -> Bool {
  opaque

  every stretch in extent.first..extent.end {
    every earlier in extent.first..stretch {
      first_of(@stretches, earlier) <= first_of(@stretches, stretch)
        and (end_of(@stretches, earlier) <= first or last < first_of(@stretches, stretch))
    }
  }
}

// Returns a word's window on a block, whose revisions are from `first` to `last`.
pub inline fn Shard.window_on(self, extent: Extent, first: u32, last: u32) -> Window {
  claim if @fits_a_window(extent, first, last) {
    every lane in 0..block_size {
      first + lane > last or @weight_in(result, lane) == @weight(extent, first + lane)
    }
  }

  stretch = @nearest_stretch(extent, last)
  prove every revision in first..last + 1 {
    if @fits_a_window(extent, first, last) {
      slot_among(@stretches, extent.first, extent.end, revision)
        == slot_in(@stretches, stretch, revision)
    }
  } by {
    only_one_stretch(@stretches, extent.first, extent.end, stretch, revision)
  }

  @window(stretch, first)
}

// Returns a stretch's window on the revisions from this one, which is empty if it has none of them.
inline fn Shard.window(self, stretch: Size, revision: u32) -> Window {
  claim every lane in 0..block_size {
    @weight_in(result, lane) == weight_at(@weights, slot_in(@stretches, stretch, revision + lane))
  }

  Stretch { first_revision, weights_at } = @stretches[stretch]
  start = Int(weights_at) + revision - first_revision
  low = (Int(weights_at) - start).clamp(0, block_size)
  high = (Int(@stretches[stretch + 1].weights_at) - start).clamp(0, block_size)
  Window { start: u32(start * Int(low < high)), low: u16(low), high: u16(high) }
}

// Returns a window's weights, with 0 in its other lanes.
pub inline fn Shard.weights_in(self, window: Window) -> [Weight; block_size] {
  claim every lane in 0..block_size { result[lane] == @weight_in(window, lane) }

  Window { start, low, high } = window
  weights = @weights[start..Int(start) + block_size]
  var row = [Weight(0); block_size]
  for k in 0..block_size { row[k] = weights[k] }
  for k in 0..block_size {
    row[k] = if (low <= u16(k)) & (u16(k) < high) { row[k] } else { 0 }
  }

  row
}

pub inline fn highest(row: [u16; block_size]) -> u16 {
  claim (every lane in 0..block_size { row[lane] <= result })
    and any lane in 0..block_size { row[lane] == result }

  var best: u16 = 0
  for k in 0..block_size { best = max(best, row[k]) }
  best
}

// Adds a word's bound to each block's sum.
pub fn Shard.add_bounds(self, extent: Extent, edit sums: [Int]) {
  claim every block, sum in sums { sum == (old sums)[block] + @bound(extent, block) }

  for at in extent.first_quad..extent.end_quad {
    first = Int(@quads[at]) * quad_size
    spec before = sums
    for lane in 0..quad_size {
      invariant every block, sum in sums {
        sum
          == before[block]
            + if first <= block < first + lane {
              lane_of(@bounds.get(at) else 0, block - first)
            } else {
              0
            }
      }

      bound = u16.wrap(@bounds[at] >> (lane * 16))
      if bound > 0 { sums[first + lane] += bound }
    }
  }
}

// Returns the blocks where a word's bound isn't 0.
pub fn Shard.blocks_with(self, extent: Extent) -> List<Size> {
  claim every block: Size { result.has(block) == (@bound(extent, block) > 0) }

  var blocks = List<Size>()
  for at in extent.first_quad..extent.end_quad {
    first = Int(@quads[at]) * quad_size
    for lane in 0..quad_size {
      invariant every block: Size {
        blocks.has(block)
          == (@bound_before(extent, at, block) > 0
            or (block < first + lane and lane_of(@bounds.get(at) else 0, block - first) > 0))
      }

      if u16.wrap(@bounds[at] >> (lane * 16)) > 0 { blocks.push(first + lane) }
    }
  }

  blocks
}

// Returns a number that none of the word's bounds is above, which is less than twice the highest.
pub fn Shard.ceiling(self, extent: Extent, catalog: ProofOnly<Catalog>) -> Weight {
  proved require @is_sound(extent, catalog)
  claim every block: Size { @bound(extent, block) <= result }

  var bits: u64 = 0
  for at in extent.first_quad..extent.end_quad {
    invariant every earlier in extent.first_quad..at {
      every lane in 0..4 { lane_of(@bounds[earlier], lane) <= lane_of(bits, lane) }
    }

    proof or_raises_lanes(bits, @bounds[at])
    bits |= @bounds[at]
  }

  lanes = [u16.wrap(bits), u16.wrap(bits >> 16), u16.wrap(bits >> 32), u16.wrap(bits >> 48)]
  prove every lane in 0..4 { lane_of(bits, lane) == lanes[lane] }
  max(max(lanes[0], lanes[1]), max(lanes[2], lanes[3]))
}

// Returns the only one of a word's stretches that could have this revision.
inline fn Shard.nearest_stretch(self, extent: Extent, revision: u32) -> Size {
  claim extent.first <= result < extent.end
  claim result == extent.first or first_of(@stretches, result) <= revision
  claim result + 1 == extent.end or revision < first_of(@stretches, result + 1)

  later = @stretches[extent.first + 1..extent.end]
  extent.first + later.partition_point(stretch => stretch.first_revision <= revision)
}

// The processor fetches the rest of a long list by itself, once it's being read in order.
const lines_ahead = 48

inline fn prefetch_start<T>(items: [T], items_a_line: Size) {
  require items_a_line > 0

  for at in 0..min(items.size, lines_ahead * items_a_line) by items_a_line { items.prefetch(at) }
  items.prefetch(items.size - 1)
}

pub inline fn Shard.prefetch_bounds(self, extent: Extent) {
  prefetch_start(@quads[extent.first_quad..extent.end_quad], 16)
  prefetch_start(@bounds[extent.first_quad..extent.end_quad], 8)
}

pub inline fn Shard.prefetch_stretches(self, extent: Extent) {
  prefetch_start(@stretches[extent.first..extent.end + 1], 8)
}
