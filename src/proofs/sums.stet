// Why adding four blocks' bounds as one u64 gives each block its own sum.
part of bounds

spec fn first_bounds(a: [u8], b: [u8], c: [u8], count: Int, block: Int) -> Int {
  second = if count > 1 { b.get(block) else 0 } else { 0 }
  third = if count > 2 { c.get(block) else 0 } else { 0 }
  Int(a.get(block) else 0) + second + third
}

proof fn quad_has_sums(sums: [u8], quad: Int) {
  require 0 <= quad, 8 * quad + 8 <= sums.size
  claim every lane in 0..4 {
    lane_of(sums.load_le64(8 * quad), lane) == sum_at(sums, 4 * quad + lane)
  }
}

proof fn lanes_add_up(a: u64, b: u64) {
  require every lane in 0..4 { lane_of(a, lane) + lane_of(b, lane) <= u16.max_value() }
  claim a + b <= u64.max_value() and every lane in 0..4 {
    lane_of(u64(a + b), lane) == lane_of(a, lane) + lane_of(b, lane)
  }
}

proof fn one_more_common(index: Index, commons: [u32], at: Int, block: Int) {
  require 0 <= at < commons.size
  claim index.bound_of(commons[..at + 1], [], block)
    == index.bound_of(commons[..at], [], block) + index.term_bound(:common(commons[at]), block)
}

proof fn within_ceiling(index: Index, terms: Terms, commons: Size, rares: Size, block: Size) {
  require index.has_terms(terms), commons <= terms.commons.size, rares <= terms.rares.size
  claim index.bound_of(terms.commons[..commons], terms.rares[..rares], block)
    <= ceiling_of(terms.commons, terms.rares)

  prove terms.commons[..commons].sum(at => index.term_bound(:common(at), block))
    <= commons * u8.max_value()
}
