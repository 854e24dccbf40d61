// Adds up a query's bounds in 16-bit lanes, and hands out the blocks in rounds, best first.
import masks
import ./common_word
import ./index { Index, Terms, ceiling_of }
import ./shard { Extent, Shard, lane_of }

part proofs/rounds, proofs/sums

// The bounds are read in rows of this many. The best of each column is a cheap sample of the best
// of all, and shows where to end a round.
const columns = common_word.row_size

// A round can only be told from the sample if it leaves some of the columns out.
pub const largest_round = 80

// The most blocks that are put in order by counting, which takes quadratic time.
const most_counted = 128

// The sums are set and tested in strips of this many blocks, so that a u64 has a bit for each.
const strip_size = 64
const strip_bytes = 2 * strip_size

pub data Waiting { block: u32, bound: u16 }

// A bit for each of a strip's blocks.
data Marks { first_block: u32 = 0, above: u64 = 0 }

pub type Bounds {
  // Two bytes for each block, in whole rows, so that a quad's can be added as one u64. A block
  // that's been handed out has 0.
  by_block: List<u8>,
  marks: List<Marks>,
  picked: List<u32> = [],
  pub readonly round: List<Waiting> = [],
}

inline fn strip_count(sums: [u8]) -> Size { sums.size / strip_bytes }

// How many blocks have their sums in whole strips.
inline fn block_capacity(sums: [u8]) -> Size { strip_count(sums) * strip_size }

spec fn sum_at(sums: [u8], block: Int) -> Int {
  if 0 <= block < sums.size / 2 { sums[2 * block] + 256 * Int(sums[2 * block + 1]) } else { 0 }
}

// A block's bound, or 0 if it has been handed out.
pub spec fn Bounds.left(self, block: Int) -> Int { sum_at(@by_block, block) }

pub spec fn goes_before(waiting: Waiting, bound: Int, block: Int) -> Bool {
  waiting.bound > bound or (waiting.bound == bound and waiting.block < block)
}

pub spec fn is_best_first(round: [Waiting]) -> Bool {
  every j in 0..round.size {
    every i in 0..j { goes_before(round[i], round[j].bound, round[j].block) }
  }
}

pub spec fn Bounds.is_for(self, block_count: Int) -> Bool {
  claim if result { block_count <= @size() }

  @by_block.size == 2 * common_word.in_whole_rows(block_count)
}

pub fn Bounds.new(block_count: Size) -> Bounds {
  claim result.is_for(block_count)

  size = block_count.round_up(columns)
  Bounds { by_block: List.filled(2 * size, 0), marks: List.filled(size / strip_size, Marks {}) }
}

inline fn store_sum(edit sums: [u8], block: Size, sum: u16) {
  claim every other in 0..sums.size / 2 {
    sum_at(sums, other) == if other == block { Int(sum) } else { sum_at(old sums, other) }
  }

  sums.store_le16(2 * block, sum)
}

// Sets a strip's sums to those of the first `count` of these bounds.
inline fn set_strip(edit sums: [u8], number: Size, a: [u8], b: [u8], c: [u8], count: Size) {
  claim every block in 0..sums.size / 2 {
    sum_at(sums, block)
      == if number * strip_size <= block < number * strip_size + strip_size {
        first_bounds(a, b, c, count, block)
      } else {
        sum_at(old sums, block)
      }
  }

  edit strip = sums.chunk(number, strip_bytes)
  (from_a, from_b, from_c) =
    (a.chunk(number, strip_size), b.chunk(number, strip_size), c.chunk(number, strip_size))
  for k in 0..strip_size {
    var sum = u16(from_a[k])
    if count > 1 { sum += from_b[k] }
    if count > 2 { sum += from_c[k] }
    store_sum(edit strip, k, sum)
  }
}

// Sets each block's sum to that of the first `count` of these words' bounds.
inline fn set_sums(edit sums: [u8], index: Index, commons: [u32], count: Size) {
  proved require 1 <= count <= min(3, commons.size)
  claim every block in 0..block_capacity(sums) {
    sum_at(sums, block) == index.bound_of(commons[..count], [], block)
  }

  a = index.commons[commons[0]].bounds
  b = index.commons[commons[min(1, count - 1)]].bounds
  c = index.commons[commons[min(2, count - 1)]].bounds

  for number in 0..strip_count(sums) { set_strip(edit sums, number, a, b, c, count) }
}

inline fn add_to_quad(edit sums: [u8], quad: Size, bounds: u64) {
  // Or else one block's sum would carry into the next one's.
  proved require every block in 4 * quad..min(4 * quad + 4, sums.size / 2) {
    sum_at(sums, block) + lane_of(bounds, block - 4 * quad) <= u16.max_value()
  }

  claim every block in 0..sums.size / 2 {
    sum_at(sums, block)
      == sum_at(old sums, block) + if block / 4 == quad { lane_of(bounds, block % 4) } else { 0 }
  }

  before = sums.load_le64(8 * quad)
  proof quad_has_sums(sums, quad)
  proof lanes_add_up(before, bounds)
  sums.store_le64(8 * quad, before + bounds)
}

// Moves each of a quad's four bytes into 16 bits of its own.
inline fn widen(bytes: [u8], quad: Size) -> u64 {
  claim every lane in 0..4 {
    bytes.get(4 * quad + lane) is some(byte) and lane_of(result, lane) == byte
  }

  four = bytes.load_le32(4 * quad)
  pairs = (u64(four) | u64(four) << 16) & 0x0000_ffff_0000_ffff
  (pairs | pairs << 8) & 0x00ff_00ff_00ff_00ff
}

inline fn add_common(edit sums: [u8], bounds: [u8]) {
  proved require sums.size == 2 * bounds.size, bounds.size % 4 == 0
  proved require every block, bound in bounds { sum_at(sums, block) + bound <= u16.max_value() }
  claim every block, bound in bounds { sum_at(sums, block) == sum_at(old sums, block) + bound }

  for quad in 0..bounds.size / 4 {
    invariant every block, bound in bounds {
      sum_at(sums, block) == sum_at(old sums, block) + if block < 4 * quad { bound } else { 0 }
    }

    add_to_quad(edit sums, quad, widen(bounds, quad))
  }
}

inline fn add_rare(edit sums: [u8], shard: Shard, extent: Extent) {
  proved require every block in 0..sums.size / 2 {
    sum_at(sums, block) + shard.bound(extent, block) <= u16.max_value()
  }

  claim every block in 0..sums.size / 2 {
    sum_at(sums, block) == sum_at(old sums, block) + shard.bound(extent, block)
  }

  more = shard.bounds[extent.first_quad..extent.end_quad]
  for at, quad in shard.quads[extent.first_quad..extent.end_quad] {
    invariant every block in 0..sums.size / 2 {
      sum_at(sums, block)
        == sum_at(old sums, block) + shard.bound_before(extent, extent.first_quad + at, block)
    }

    add_to_quad(edit sums, quad, more[at])
  }
}

pub simd fn Bounds.start(edit self, index: Index, terms: Terms) {
  // This is what keeps one block's sum from carrying into the next one's.
  require terms.ceiling() <= u16.max_value()
  proved require @is_for(index.block_count()), index.has_terms(terms)
  claim @is_for(index.block_count())
  claim every block in 0..@size() {
    @left(block) == index.bound_of(terms.commons, terms.rares, block)
  }

  for rare in terms.rares { index.shards[rare.shard].prefetch_bounds(rare.extent) }

  edit sums = @by_block[..]
  match terms.commons.size {
    0 => sums.fill(0)
    1 => set_sums(edit sums, index, terms.commons, 1)
    2 => set_sums(edit sums, index, terms.commons, 2)
    else => set_sums(edit sums, index, terms.commons, 3)
  }

  for at in min(3, terms.commons.size)..terms.commons.size {
    invariant every block in 0..sums.size / 2 {
      sum_at(sums, block) == index.bound_of(terms.commons[..at], [], block)
    }

    prove every block in 0..sums.size / 2 {
      sum_at(sums, block) + index.term_bound(:common(terms.commons[at]), block) <= u16.max_value()
    } by {
      one_more_common(index, terms.commons, at, block)
      within_ceiling(index, terms, at + 1, 0, block)
    }

    add_common(edit sums, index.commons[terms.commons[at]].bounds)
  }

  for at, rare in terms.rares {
    invariant every block in 0..sums.size / 2 {
      sum_at(sums, block) == index.bound_of(terms.commons, terms.rares[..at], block)
    }

    prove every block in 0..sums.size / 2 {
      sum_at(sums, block) + index.term_bound(:rare(rare), block) <= u16.max_value()
    } by {
      within_ceiling(index, terms, terms.commons.size, at + 1, block)
    }

    shard = index.shards[rare.shard]
    add_rare(edit sums, shard, rare.extent)
    shard.prefetch_stretches(rare.extent)
  }
}

inline fn best_of_each_column(bounds: [u8]) -> [u16; columns] {
  claim every bound in result { is_reached(bounds, bound) }

  var best = [[u16(0); 16]; columns / 16]
  for number in 0..bounds.size / (2 * columns) {
    invariant are_reached(bounds, best)

    row = bounds.chunk(number, 2 * columns)
    for part in 0..columns / 16 {
      for k in 0..16 {
        best[part][k] = max(best[part][k], row.load_le16(2 * (part * 16 + k)))
      }
    }
  }

  var flat = [u16(0); columns]
  for part in 0..columns / 16 {
    for k in 0..16 { flat[part * 16 + k] = best[part][k] }
  }

  flat
}

// Returns the highest number that `count` of the sample reach.
inline fn nth_highest(sample: [u16; columns], count: Size) -> u16 {
  proved require count > 0
  claim result == 0 or any bound in sample { bound >= result }

  var found: u16 = 0, highest: u16 = 0
  for bound in sample { highest = max(highest, bound) }
  for bit in reverse 0..16 - highest.leading_zeros() {
    invariant found == 0 or any bound in sample { bound >= found }

    tried = found | u16(1) << bit
    low = masks.bitmask_x64(k => sample[k] >= tried)
    high = masks.bitmask_x64(k => sample[64 + k] >= tried)
    prove low == 0 or sample[masks.first_set_bit(low)] >= tried
    prove high == 0 or sample[64 + masks.first_set_bit(high)] >= tried
    found |= u16(low.count_ones() + high.count_ones() >= count) << bit
  }

  found
}

// Marks the blocks whose bounds are above `floor`, and returns how many marks and blocks there are.
inline fn mark(sums: [u8], floor: u16, edit marks: [Marks]) -> (Size, Size) {
  claim result.0 <= marks.size and result.1 == marked(marks[..result.0]).size
  claim lists_above(marked(marks[..result.0]), sums, floor, block_capacity(sums))

  var kept: Size = 0, count: Size = 0
  for number in 0..strip_count(sums) {
    // The marks so far stand for just the blocks so far that are above the floor.
    invariant lists_above(marked(marks[..kept]), sums, floor, number * strip_size)

    spec before = marks[..kept]
    next = Marks { first_block: u32(number * strip_size), above: bits_above(sums, number, floor) }
    marks[kept] = next
    kept += Int(next.above != 0)
    count += next.above.count_ones()
    proof one_more_mark(before, next, sums, floor)
  }

  (kept, count)
}

inline fn bits_above(sums: [u8], number: Size, floor: u16) -> u64 {
  claim every k in 0..strip_size {
    has_bit(result, k) == (sum_at(sums, number * strip_size + k) > floor)
  }

  strip = sums.chunk(number, strip_bytes)
  ~masks.bitmask_x64(k => strip.load_le16(2 * k) <= floor)
}

// This writes four at a time, so it may write a few too many.
inline fn write_marked(marks: Marks, edit picked: [u32], start: Size, end: Size) {
  claim every i in 0..min(start, picked.size) { picked[i] == (old picked)[i] }
  claim every i in start..end {
    i < picked.size and picked[i] == nth_marked(marks, i - start)
  }

  var above = marks.above, at = start
  while at < end {
    edit four = picked[at..at + 4]
    for k in 0..4 {
      invariant above == cleared(marks.above, at + k - start)
      invariant every i in 0..k { four[i] == nth_marked(marks, at + i - start) }

      four[k] = marks.first_block | u32(masks.first_set_bit(above))
      above = masks.clear_first_set_bit(above)
    }

    at += 4
  }
}

// Picks the blocks whose bounds are above `floor`, in order. Where those are can't be predicted, so
// this seldom branches on it.
inline fn pick(sums: [u8], floor: u16, edit marks: [Marks], edit picked: List<u32>) {
  claim lists_above(picked, sums, floor, block_capacity(sums))

  (kept, count) = mark(sums, floor, edit marks)
  picked.grow_to(count + 4, 0)
  var end: Size = 0
  for at, next in marks[..kept] {
    invariant end <= picked.size and picked[..end] == marked(marks[..at])

    start = end
    end += next.above.count_ones()
    write_marked(next, edit picked, start, end)
    prove picked[..end] == marked(marks[..at]) + blocks_of(next)
  }

  picked.truncate(count)
}

// A block's place is the number of others that go before it, so no branch depends on the bounds.
inline fn count_higher(bounds: [u16; most_counted], size: Size) -> [u16; most_counted] {
  require size <= most_counted
  claim every at in 0..size { result[at] == higher(bounds[..size], bounds[at]) }

  var places = [u16(0); most_counted]
  for part in 0..size.ceil_div(32) {
    var own = [u16(0); 32]
    for k in 0..32 { own[k] = bounds[part * 32 + k] }
    before = count_higher_in_lanes(bounds[..size], own)
    for k in 0..32 { places[part * 32 + k] = before[k] }
  }

  places
}

inline fn count_higher_in_lanes(bounds: [u16], own: [u16; 32]) -> [u16; 32] {
  require bounds.size <= most_counted
  claim every k in 0..32 { result[k] == higher(bounds, own[k]) }

  var before = [u16(0); 32]
  for other in bounds {
    for k in 0..32 { before[k] += u16(other > own[k]) }
  }

  before
}

inline fn sort_by_counting(sums: [u8], picked: [u32], edit round: List<Waiting>) {
  require picked.size <= most_counted
  proved require round.is_empty(), is_rising(picked)
  claim is_round_of(round, picked, sums)

  var bounds = [u16(0); most_counted]
  for at, block in picked { bounds[at] = sums.load_le16(2 * Int(block)) }

  places = count_higher(bounds, picked.size)
  spec own = bounds[..picked.size]

  // Blocks that tie were given one place, and take those from it onward in turn.
  var taken = [u8(0); most_counted]
  round.grow_to(picked.size, Waiting { block: 0, bound: 0 })
  for at, block in picked {
    invariant every i in 0..own.size {
      places[i] < most_counted and taken[places[i]] == ties(own, own[i], at)
    }

    invariant every i in 0..at {
      round.get(place_of(own, i)) == Waiting { block: picked[i], bound: own[i] }
    }

    prove every i in 0..own.size {
      (places[i] == places[at]) == (own[i] == own[at])
        and (i == at or place_of(own, i) != place_of(own, at))
    } by {
      places_are_in_order(own, i, at)
      places_are_in_order(own, at, i)
    }

    prove Int(places[at]) + taken[places[at]] == place_of(own, at)
    round[Int(places[at]) + taken[places[at]]] = Waiting { block, bound: bounds[at] }
    taken[places[at]] += 1
  }

  proof counting_sorts(round, picked, own, sums)
}

inline fn sort_many(sums: [u8], picked: [u32], edit round: List<Waiting>) {
  proved require round.is_empty(), is_rising(picked)
  claim is_round_of(round, picked, sums)

  for at, block in picked {
    invariant round.size == at
    invariant every i in 0..at {
      round[i].block == picked[i] and round[i].bound == sum_at(sums, picked[i])
    }

    round.push(Waiting { block, bound: sums.load_le16(2 * Int(block)) })
  }

  round.sort_by_int(waiting => -Int(waiting.bound))
}

inline fn clear_sums(edit sums: [u8], picked: [u32]) {
  claim every block in 0..sums.size / 2 {
    sum_at(sums, block) == if is_listed(picked, block) { 0 } else { sum_at(old sums, block) }
  }

  for block in picked { sums.store_le16(2 * Int(block), 0) }
}

// How many blocks it has room for.
pub fn Bounds.size(self) -> Size { block_capacity(@by_block) }

// The round has the best of the blocks that were left before, and is only empty if none was.
pub spec fn Bounds.is_round_after(self, before: Bounds) -> Bool {
  @size() == before.size()
    and is_best_first(@round)
    and (every waiting in @round {
      waiting.block < @size() and 0 < waiting.bound and waiting.bound == before.left(waiting.block)
    })
    and every block in 0..@size() {
      if any waiting in @round { waiting.block == block } {
        @left(block) == 0
      } else {
        @left(block) == before.left(block)
          and (@left(block) == 0 or not @round.is_empty())
          and every waiting in @round { goes_before(waiting, @left(block), block) }
      }
    }
}

// Makes `round` the best blocks that are left, with the earlier first if they tie. It has about
// `size` of them, or all if that's above `largest_round`.
pub simd fn Bounds.next_round(edit self, size: Size) {
  require size > 0
  claim every count: Size { @is_for(count) == (old self).is_for(count) }
  claim @is_round_after(old self)

  @picked.clear()
  @round.clear()
  floor = if size > largest_round { 0 } else { nth_highest(best_of_each_column(@by_block), size) }
  pick_best(@by_block, floor, size, edit @marks, edit @picked)
  if @picked.size <= most_counted {
    sort_by_counting(@by_block, @picked, edit @round)
  } else {
    sort_many(@by_block, @picked, edit @round)
  }

  clear_sums(edit @by_block, @picked)
}

// Picks blocks that go before all the rest, and at least one unless none is left.
inline fn pick_best(
  sums: [u8],
  floor: u16,
  size: Size,
  edit marks: [Marks],
  edit picked: List<u32>,
) {
  proved require size > 0, is_reached(sums, floor)
  spec end = block_capacity(sums)
  claim is_rising(picked) and every block in picked { block < end and sum_at(sums, block) > 0 }
  claim every other in 0..end {
    is_listed(picked, other) or every block in picked {
      sum_at(sums, block) > sum_at(sums, other)
        or (sum_at(sums, block) == sum_at(sums, other) and block < other)
    }
  }

  claim if picked.is_empty() {
    every block in 0..end { sum_at(sums, block) == 0 }
  }

  pick(sums, floor, edit marks, edit picked)

  // If none is above the floor, many tie for first place.
  if picked.is_empty() and floor > 0 {
    pick(sums, floor - 1, edit marks, edit picked)
    picked.truncate(size)
  }
}
