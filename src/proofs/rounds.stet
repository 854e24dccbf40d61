// Why picking blocks by their bits, and sorting them by counting, gives the best ones in order.
part of bounds

spec fn is_reached(sums: [u8], bound: Int) -> Bool {
  bound == 0 or any block in 0..block_capacity(sums) { sum_at(sums, block) >= bound }
}

spec fn are_reached(sums: [u8], parts: [[u16; 16]]) -> Bool {
  every part in parts {
    every bound in part { is_reached(sums, bound) }
  }
}

spec fn is_rising(blocks: [u32]) -> Bool {
  every j in 0..blocks.size {
    every i in 0..j { blocks[i] < blocks[j] }
  }
}

spec fn is_listed(blocks: [u32], block: Int) -> Bool {
  any other in blocks { other == block }
}

// These are the blocks before `end` whose sums are above the floor, in order.
spec fn lists_above(blocks: [u32], sums: [u8], floor: Int, end: Int) -> Bool {
  is_rising(blocks)
    and (every block in blocks { block < end and sum_at(sums, block) > floor })
    and every block in 0..end {
      if sum_at(sums, block) > floor { is_listed(blocks, block) }
    }
}

// A mask without its lowest `count` bits that are set.
spec fn cleared(mask: u64, count: Int) -> u64 {
  if count <= 0 { mask } else { masks.clear_first_set_bit(cleared(mask, count - 1)) }
}

spec fn nth_bit(mask: u64, n: Int) -> Int {
  opaque

  claim 0 <= result <= 64

  masks.first_set_bit(cleared(mask, n))
}

spec fn nth_marked(marks: Marks, n: Int) -> u32 { marks.first_block | u32(nth_bit(marks.above, n)) }

spec fn blocks_of(marks: Marks) -> [u32] {
  range_list(0, marks.above.count_ones()).map(n => nth_marked(marks, n))
}

spec fn marked(marks: [Marks]) -> [u32] {
  last = marks.last() else return []
  marked(marks[..marks.size - 1]) + blocks_of(last)
}

proof fn clearing_takes_one_bit(mask: u64) {
  claim (mask == 0) == (mask.count_ones() == 0)
  claim if mask != 0 {
    masks.clear_first_set_bit(mask).count_ones() == mask.count_ones() - 1
  }
}

proof fn bits_come_in_order(mask: u64, count: Int) {
  require 0 <= count <= mask.count_ones()

  spec rest = cleared(mask, count)
  claim rest.count_ones() == mask.count_ones() - count
  claim every k in 0..64 {
    has_bit(mask, k) == (has_bit(rest, k) or any n in 0..count { nth_bit(mask, n) == k })
  }

  claim every n in 0..count {
    nth_bit(mask, n) < 64 and every k in 0..64 {
      if has_bit(rest, k) { nth_bit(mask, n) < k }
    }
  }

  claim every n in 0..count {
    every m in 0..n { nth_bit(mask, m) < nth_bit(mask, n) }
  }

  if count > 0 {
    bits_come_in_order(mask, count - 1)
    clearing_takes_one_bit(cleared(mask, count - 1))
    unfold nth_bit(mask, count - 1)
  }
}

proof fn or_adds(first: u32, k: u32) {
  require first % 64 == 0, k < 64
  claim first | k == first + k
}

proof fn one_more_mark(marks: [Marks], next: Marks, sums: [u8], floor: Int) {
  spec first = Int(next.first_block)

  require first % 64 == 0, lists_above(marked(marks), sums, floor, first)
  require every k in 0..64 { has_bit(next.above, k) == (sum_at(sums, first + k) > floor) }

  claim lists_above(marked(marks + [next]), sums, floor, first + 64)
  claim marked(marks + [next]).size == marked(marks).size + next.above.count_ones()
  claim if next.above == 0 { marked(marks + [next]) == marked(marks) }

  more = blocks_of(next)
  prove marked(marks + [next]) == marked(marks) + more
  bits_come_in_order(next.above, more.size)
  prove every n in 0..more.size { more[n] == first + nth_bit(next.above, n) } by {
    or_adds(next.first_block, u32(nth_bit(next.above, n)))
  }

  prove every n in 0..more.size { has_bit(next.above, nth_bit(next.above, n)) }
  prove every block in more { first <= block < first + 64 and sum_at(sums, block) > floor }
  prove every block in first..first + 64 {
    if sum_at(sums, block) > floor { is_listed(more, block) }
  } by {
    prove has_bit(next.above, block - first)
  }
}

// The round has just these blocks, each with its sum, and is in order.
spec fn is_round_of(round: [Waiting], picked: [u32], sums: [u8]) -> Bool {
  is_best_first(round)
    and (every waiting in round {
      is_listed(picked, waiting.block) and waiting.bound == sum_at(sums, waiting.block)
    })
    and every block in picked {
      any waiting in round { waiting.block == block }
    }
}

spec fn higher(bounds: [u16], bound: u16) -> Int { bounds.count(other => other > bound) }

// How many of the first `end` bounds equal this one.
spec fn ties(bounds: [u16], bound: u16, end: Int) -> Int {
  claim result >= 0

  if 0 < end <= bounds.size {
    ties(bounds, bound, end - 1) + Int(bounds[end - 1] == bound)
  } else {
    0
  }
}

spec fn place_of(bounds: [u16], at: Int) -> Int {
  opaque

  require 0 <= at < bounds.size

  higher(bounds, bounds[at]) + ties(bounds, bounds[at], at)
}

proof fn ties_grow(bounds: [u16], at: Int, end: Int) {
  require 0 <= at < end <= bounds.size
  claim ties(bounds, bounds[at], at) < ties(bounds, bounds[at], end)

  if at < end - 1 { ties_grow(bounds, at, end - 1) }
}

proof fn ties_fit(bounds: [u16], high: u16, low: u16, end: Int) {
  require 0 <= end <= bounds.size

  spec reach = higher(bounds[..end], high) + ties(bounds, high, end)
  claim reach <= end and if low < high { reach <= higher(bounds[..end], low) }

  if end > 0 { ties_fit(bounds, high, low, end - 1) }
}

proof fn places_are_in_order(bounds: [u16], a: Int, b: Int) {
  require 0 <= a < bounds.size, 0 <= b < bounds.size
  claim 0 <= higher(bounds, bounds[a]) <= place_of(bounds, a) < bounds.size
  claim if bounds[a] > bounds[b] {
    place_of(bounds, a) < higher(bounds, bounds[b]) <= place_of(bounds, b)
  }

  claim if bounds[a] == bounds[b] and a < b { place_of(bounds, a) < place_of(bounds, b) }

  ties_grow(bounds, a, bounds.size)
  ties_fit(bounds, bounds[a], bounds[b], bounds.size)
}

// There are as many blocks as places, and no two share one.
proof fn place_is_taken(bounds: [u16], place: Int) {
  require 0 <= place < bounds.size
  claim any at in 0..bounds.size { place_of(bounds, at) == place }

  if every at in 0..bounds.size { place_of(bounds, at) != place } {
    prove every a in 0..bounds.size { 0 <= place_of(bounds, a) < bounds.size } by {
      places_are_in_order(bounds, a, a)
    }

    prove every a in 0..bounds.size {
      every b in 0..a { place_of(bounds, a) != place_of(bounds, b) }
    } by {
      places_are_in_order(bounds, a, b)
      places_are_in_order(bounds, b, a)
    }

    places = range_list(0, bounds.size).map(at => place_of(bounds, at)) + [place]
    pigeonhole_in_range(places, one => one, 0, bounds.size)
  }
}

proof fn counting_sorts(round: [Waiting], picked: [u32], bounds: [u16], sums: [u8]) {
  require round.size == picked.size, bounds.size == picked.size, is_rising(picked)
  require every at in 0..bounds.size { bounds[at] == sum_at(sums, picked[at]) }
  require every at in 0..bounds.size {
    round.get(place_of(bounds, at)) == Waiting { block: picked[at], bound: bounds[at] }
  }

  claim is_round_of(round, picked, sums)

  prove every place, waiting in round {
    any at in 0..bounds.size {
      place_of(bounds, at) == place and waiting.block == picked[at] and waiting.bound == bounds[at]
    }
  } by {
    place_is_taken(bounds, place)
  }
}
