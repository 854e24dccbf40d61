// Adds up a query's bounds in 16-bit lanes, and hands out the blocks in rounds, best first.
import masks
import ./index { Index, Term }
import ./shard { Shard, block_size }

// The bounds are read in rows of this many. The best of each column is a cheap sample of the best
// of all, and shows where to end a round.
const columns = 128

// A round can only be told from the sample if it leaves some of the columns out.
pub const largest_round = 80

// The most blocks that are put in order by counting, which takes quadratic time.
const most_counted = 128

pub data Waiting { block: u32, bound: u16 }

// A bit for each of 64 blocks.
data Marks { first_block: u32 = 0, above: u64 = 0 }

pub type Bounds {
  by_block: List<u16>,  // Whole rows, and a spare vector. A block that's been handed out has 0.
  marks: List<Marks>,
  picked: List<u32> = [],
  pub readonly round: List<Waiting> = [],
}

pub fn Bounds.new(block_count: Size) -> Bounds {
  size = block_count.round_up(columns)
  Bounds { by_block: List.filled(size + block_size, 0), marks: List.filled(size / 64, Marks {}) }
}

const lanes = 8

inline fn add_stretches(shard: Shard, term: Term, edit sums: [u16]) {
  stretches = shard.stretches[term.place.first..term.place.end + 1]
  for at, first_block in shard.first_blocks[term.place.first..term.place.end] {
    start = Int(stretches[at].bounds_at)
    size = Int(stretches[at + 1].bounds_at) - start
    if size <= lanes {
      more = shard.bounds[start..start + lanes]
      edit some_sums = sums[first_block..Int(first_block) + lanes]
      count = u16(size)
      var row = [u16(0); lanes]
      for k in 0..lanes { row[k] = more[k] }
      for k in 0..lanes {
        row[k] = some_sums[k] + if u16(k) < count { row[k] } else { 0 }
      }

      for k in 0..lanes { some_sums[k] = row[k] }
    } else {
      more = shard.bounds[start..start + size]
      for k, edit sum in sums[first_block..first_block + size] { sum += more[k] }
    }
  }
}

// The terms' highest weights have to add up to no more than a u16 holds.
pub simd fn Bounds.start(edit self, index: Index, terms: [Term]) {
  for term in terms { index.shards[term.shard].prefetch_stretches(term.place) }
  @by_block.fill(0)
  for term in terms { index.shards[term.shard].prefetch_bounds(term.place) }
  for term in terms {
    add_stretches(index.shards[term.shard], term, edit @by_block)
  }
}

inline fn best_of_each_column(bounds: [u16]) -> [u16; columns] {
  var best = [[u16(0); 16]; columns / 16]
  for number in 0..bounds.size / columns {
    row = bounds.chunk(number, columns)
    for part in 0..columns / 16 {
      for k in 0..16 { best[part][k] = max(best[part][k], row[part * 16 + k]) }
    }
  }

  var flat = [u16(0); columns]
  for part in 0..columns / 16 {
    for k in 0..16 { flat[part * 16 + k] = best[part][k] }
  }

  flat
}

// Returns the highest number that `count` of the sample reach.
inline fn nth_highest(sample: [u16; columns], count: Size) -> u16 {
  var found: u16 = 0, highest: u16 = 0
  for bound in sample { highest = max(highest, bound) }
  for bit in reverse 0..16 - highest.leading_zeros() {
    tried = found | u16(1) << bit
    reach = masks.bitmask_x64(k => sample[k] >= tried).count_ones()
      + masks.bitmask_x64(k => sample[64 + k] >= tried).count_ones()
    found |= u16(reach >= count) << bit
  }

  found
}

// Picks the blocks whose bounds are above `floor`, in order. Where those are can't be predicted, so
// neither loop has a branch for it.
inline fn Bounds.pick(edit self, floor: u16) {
  var kept: Size = 0, count: Size = 0
  for number in 0..@by_block.size / 64 {
    part = @by_block.chunk(number, 64)
    above = masks.bitmask_x64(k => part[k] > floor)
    @marks[kept] = Marks { first_block: u32(number * 64), above }
    kept += Int(above != 0)
    count += above.count_ones()
  }

  @picked.grow_to(count, 0)
  var at: Size = 0
  for edit block in @picked {
    edit marks = @marks[at]
    block = marks.first_block + u32(masks.first_set_bit(marks.above))
    marks.above = masks.clear_first_set_bit(marks.above)
    at += Int(marks.above == 0)
  }
}

// A block's place is the number of others that go before it, so no branch depends on the bounds.
inline fn Bounds.sort_by_counting(edit self) {
  require @picked.size <= most_counted

  var bounds = [u16(0); most_counted], places = [u16(0); most_counted]
  for at, block in @picked { bounds[at] = @by_block[block] }
  for part in 0..@picked.size.ceil_div(32) {
    var own = [u16(0); 32], before = [u16(0); 32]
    for k in 0..32 { own[k] = bounds[part * 32 + k] }
    for other in bounds[..@picked.size] {
      for k in 0..32 { before[k] += u16(other > own[k]) }
    }

    for k in 0..32 { places[part * 32 + k] = before[k] }
  }

  // Blocks that tie were given one place, and take those from it onward in turn.
  var taken = [u8(0); most_counted]
  @round.grow_to(@picked.size, Waiting { block: 0, bound: 0 })
  for at, block in @picked {
    @round[Int(places[at]) + taken[places[at]]] = Waiting { block, bound: bounds[at] }
    taken[places[at]] += 1
  }
}

// Makes `round` the best blocks that are left, with the earlier first if they tie. It has about
// `size` of them, or all if that's above `largest_round`. It's only empty if no block is left.
pub simd fn Bounds.next_round(edit self, size: Size) {
  require size > 0

  @picked.clear()
  @round.clear()
  floor = if size > largest_round { 0 } else { nth_highest(best_of_each_column(@by_block), size) }
  @pick(floor)

  // If none is above the floor, many tie for first place.
  if @picked.is_empty() and floor > 0 {
    @pick(floor - 1)
    @picked.truncate(size)
  }

  if @picked.size <= most_counted {
    @sort_by_counting()
  } else {
    for block in @picked { @round.push(Waiting { block, bound: @by_block[block] }) }
    @round.sort_by_int(waiting => -Int(waiting.bound))
  }

  for block in @picked { @by_block[block] = 0 }
}
