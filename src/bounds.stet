// Adds up a query's bounds in 16-bit lanes, and hands out the blocks in rounds, best first.
import masks
import ./common
import ./index { Index, Terms }

// The bounds are read in rows of this many. The best of each column is a cheap sample of the best
// of all, and shows where to end a round.
const columns = common.row_size

// A round can only be told from the sample if it leaves some of the columns out.
pub const largest_round = 80

// The most blocks that are put in order by counting, which takes quadratic time.
const most_counted = 128

pub data Waiting { block: u32, bound: u16 }

// A bit for each of 64 blocks.
data Marks { first_block: u32 = 0, above: u64 = 0 }

pub type Bounds {
  // Two bytes for each block, in whole rows, so that a quad's can be added as one u64. A block
  // that's been handed out has 0.
  by_block: List<u8>,
  marks: List<Marks>,
  picked: List<u32> = [],
  pub readonly round: List<Waiting> = [],
}

pub fn Bounds.new(block_count: Size) -> Bounds {
  size = block_count.round_up(columns)
  Bounds { by_block: List.filled(2 * size, 0), marks: List.filled(size / 64, Marks {}) }
}

// Sets each block's sum to that of the first `count` of these words' bounds.
inline fn set_sums(edit sums: [u8], index: Index, commons: [u32], count: Size) {
  a = index.commons[commons[0]].bounds
  b = index.commons[commons[min(1, count - 1)]].bounds
  c = index.commons[commons[min(2, count - 1)]].bounds
  for number in 0..sums.size / 128 {
    edit row = sums.chunk(number, 128)
    (from_a, from_b, from_c) = (a.chunk(number, 64), b.chunk(number, 64), c.chunk(number, 64))
    for k in 0..64 {
      var sum = u16(from_a[k])
      if count > 1 { sum += from_b[k] }
      if count > 2 { sum += from_c[k] }
      row.store_le16(2 * k, sum)
    }
  }
}

inline fn add_to_quad(edit sums: [u8], quad: Size, bounds: u64) {
  sums.store_le64(8 * quad, sums.load_le64(8 * quad) + bounds)
}

// Moves each of four bytes into 16 bits of its own.
fn widen(bytes: u32) -> u64 {
  pairs = (u64(bytes) | u64(bytes) << 16) & 0x0000_ffff_0000_ffff
  (pairs | pairs << 8) & 0x00ff_00ff_00ff_00ff
}

pub simd fn Bounds.start(edit self, index: Index, terms: Terms) {
  // This is what keeps one block's sum from carrying into the next one's.
  require terms.ceiling() <= u16.max_value()

  for rare in terms.rares { index.shards[rare.shard].prefetch_bounds(rare.place) }

  edit sums = @by_block[..]
  match terms.commons.size {
    0 => sums.fill(0)
    1 => set_sums(edit sums, index, terms.commons, 1)
    2 => set_sums(edit sums, index, terms.commons, 2)
    else => set_sums(edit sums, index, terms.commons, 3)
  }

  for at in 3..terms.commons.size {
    more = index.commons[terms.commons[at]].bounds
    for quad in 0..more.size / 4 {
      add_to_quad(edit sums, quad, widen(more.load_le32(4 * quad)))
    }
  }

  for rare in terms.rares {
    shard = index.shards[rare.shard]
    more = shard.bounds[rare.place.first_quad..rare.place.end_quad]
    for at, quad in shard.quads[rare.place.first_quad..rare.place.end_quad] {
      add_to_quad(edit sums, quad, more[at])
    }

    shard.prefetch_stretches(rare.place)
  }
}

inline fn best_of_each_column(bounds: [u8]) -> [u16; columns] {
  var best = [[u16(0); 16]; columns / 16]
  for number in 0..bounds.size / (2 * columns) {
    row = bounds.chunk(number, 2 * columns)
    for part in 0..columns / 16 {
      for k in 0..16 {
        best[part][k] = max(best[part][k], row.load_le16(2 * (part * 16 + k)))
      }
    }
  }

  var flat = [u16(0); columns]
  for part in 0..columns / 16 {
    for k in 0..16 { flat[part * 16 + k] = best[part][k] }
  }

  flat
}

// Returns the highest number that `count` of the sample reach.
inline fn nth_highest(sample: [u16; columns], count: Size) -> u16 {
  var found: u16 = 0, highest: u16 = 0
  for bound in sample { highest = max(highest, bound) }
  for bit in reverse 0..16 - highest.leading_zeros() {
    tried = found | u16(1) << bit
    reach = masks.bitmask_x64(k => sample[k] >= tried).count_ones()
      + masks.bitmask_x64(k => sample[64 + k] >= tried).count_ones()
    found |= u16(reach >= count) << bit
  }

  found
}

// Picks the blocks whose bounds are above `floor`, in order. Where those are can't be predicted, so
// this seldom branches on it.
inline fn Bounds.pick(edit self, floor: u16) {
  var kept: Size = 0, count: Size = 0
  for number in 0..@by_block.size / 128 {
    part = @by_block.chunk(number, 128)
    above = ~masks.bitmask_x64(k => part.load_le16(2 * k) <= floor)
    @marks[kept] = Marks { first_block: u32(number * 64), above }
    kept += Int(above != 0)
    count += above.count_ones()
  }

  // This writes four at a time, and those too many are overwritten or cut off.
  @picked.grow_to(count + 4, 0)
  var end: Size = 0
  for marks in @marks[..kept] {
    var above = marks.above, at = end
    end += above.count_ones()
    while at < end {
      edit four = @picked[at..at + 4]
      for k in 0..4 {
        four[k] = marks.first_block | u32(masks.first_set_bit(above))
        above = masks.clear_first_set_bit(above)
      }

      at += 4
    }
  }

  @picked.truncate(count)
}

// A block's place is the number of others that go before it, so no branch depends on the bounds.
inline fn Bounds.sort_by_counting(edit self) {
  require @picked.size <= most_counted

  var bounds = [u16(0); most_counted], places = [u16(0); most_counted]
  for at, block in @picked { bounds[at] = @by_block.load_le16(2 * Int(block)) }
  for part in 0..@picked.size.ceil_div(32) {
    var own = [u16(0); 32], before = [u16(0); 32]
    for k in 0..32 { own[k] = bounds[part * 32 + k] }
    for other in bounds[..@picked.size] {
      for k in 0..32 { before[k] += u16(other > own[k]) }
    }

    for k in 0..32 { places[part * 32 + k] = before[k] }
  }

  // Blocks that tie were given one place, and take those from it onward in turn.
  var taken = [u8(0); most_counted]
  @round.grow_to(@picked.size, Waiting { block: 0, bound: 0 })
  for at, block in @picked {
    @round[Int(places[at]) + taken[places[at]]] = Waiting { block, bound: bounds[at] }
    taken[places[at]] += 1
  }
}

// Makes `round` the best blocks that are left, with the earlier first if they tie. It has about
// `size` of them, or all if that's above `largest_round`. It's only empty if no block is left.
pub simd fn Bounds.next_round(edit self, size: Size) {
  require size > 0

  @picked.clear()
  @round.clear()
  floor = if size > largest_round { 0 } else { nth_highest(best_of_each_column(@by_block), size) }
  @pick(floor)

  // If none is above the floor, many tie for first place.
  if @picked.is_empty() and floor > 0 {
    @pick(floor - 1)
    @picked.truncate(size)
  }

  if @picked.size <= most_counted {
    @sort_by_counting()
  } else {
    for block in @picked {
      @round.push(Waiting { block, bound: @by_block.load_le16(2 * Int(block)) })
    }

    @round.sort_by_int(waiting => -Int(waiting.bound))
  }

  for block in @picked { @by_block.store_le16(2 * Int(block), 0) }
}
