import random

test "the rounds hand out every block that has a bound, best first" (seed: u32, size: u8) {
  var rng = random.new(seed)
  limit = [2, 9, 65_536][rng.below(3)]
  all = List.filled_by(rng.below(600), at => Waiting {
    block: u32(at),
    bound: u16(rng.below(limit)),
  })

  var bounds = Bounds.new(all.size), found = List<Waiting>()
  for waiting in all { bounds.by_block.store_le16(2 * waiting.block, waiting.bound) }

  loop {
    bounds.next_round(1 + Int(size) % 100)
    if bounds.round.is_empty() { break }
    found.extend(bounds.round)
  }

  expect found == all.filter(waiting => waiting.bound > 0).sorted_by(waiting => -Int(waiting.bound))
}
