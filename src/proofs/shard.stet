// What a shard's flat lists stand for, and why adding a word leaves the others alone.
part of shard

spec fn start_of(stretches: [Stretch], stretch: Int) -> Int {
  stretches.get(stretch)?.weights_at else 0
}

// A stretch has the revisions `first_of..end_of`.
spec fn first_of(stretches: [Stretch], stretch: Int) -> Int {
  stretches.get(stretch)?.first_revision else 0
}

spec fn end_of(stretches: [Stretch], stretch: Int) -> Int {
  first_of(stretches, stretch) + start_of(stretches, stretch + 1) - start_of(stretches, stretch)
}

// Where a stretch has a revision's weight, or -1 if it doesn't.
spec fn slot_in(stretches: [Stretch], stretch: Int, revision: Int) -> Int {
  first = first_of(stretches, stretch)
  if first <= revision < end_of(stretches, stretch) {
    start_of(stretches, stretch) + revision - first
  } else {
    -1
  }
}

spec fn slot_among(stretches: [Stretch], first: Int, end: Int, revision: Int) -> Int {
  decreases end - first
  claim result == -1
    or any stretch in first..end { result == slot_in(stretches, stretch, revision) }

  if end <= first { return -1 }
  slot = slot_in(stretches, end - 1, revision)
  if slot != -1 { slot } else { slot_among(stretches, first, end - 1, revision) }
}

spec fn weight_at(weights: [Weight], slot: Int) -> Weight { weights.get(slot) else 0 }

// No block has both a revision before `end` and one from `first` on.
spec fn is_gap(catalog: Catalog, end: Int, first: Int) -> Bool {
  end <= first and every block in 0..catalog.block_count() {
    end <= catalog.revision(block * block_size) or catalog.last_revision(block) < first
  }
}

spec fn are_apart(stretches: [Stretch], first: Int, end: Int, catalog: Catalog) -> Bool {
  end < stretches.size and every stretch in first..end {
    first_of(stretches, stretch) < end_of(stretches, stretch) and every earlier in first..stretch {
      is_gap(catalog, end_of(stretches, earlier), first_of(stretches, stretch))
    }
  }
}

spec fn ends_at(stretches: [Stretch], size: Int) -> Bool {
  stretches.last()?.weights_at == size and every stretch in stretches { stretch.weights_at <= size }
}

// All that has changed is the spare stretch's first revision, and what comes after it.
spec fn extends(before: [Stretch], after: [Stretch]) -> Bool {
  before.size <= after.size and every at, stretch in before {
    after[at].weights_at == stretch.weights_at and (at == before.size - 1 or after[at] == stretch)
  }
}

spec fn has_counted(stretches: [Stretch], first: Int, counts: [u32], uses: [Span]) -> Bool {
  every revision: u32 {
    (counts.get(slot_among(stretches, first, stretches.size - 1, revision)) else 0)
      == times_used(uses, revision)
  }
}

spec fn have_same_slots(a: [Stretch], b: [Stretch], first: Int, end: Int) -> Bool {
  every revision: u32 {
    slot_among(a, first, end, revision) == slot_among(b, first, end, revision)
  }
}

proof fn slots_stay(before: [Stretch], after: [Stretch], first: Int, end: Int) {
  require extends(before, after), 0 <= first, end < before.size
  decreases end - first
  claim have_same_slots(before, after, first, end)

  if first < end { slots_stay(before, after, first, end - 1) }
}

proof fn only_one_stretch(stretches: [Stretch], first: Int, end: Int, only: Int, revision: Int) {
  require every other in first..end { other == only or slot_in(stretches, other, revision) == -1 }
  decreases end - first
  claim slot_among(stretches, first, end, revision)
    == if first <= only < end { slot_in(stretches, only, revision) } else { -1 }

  if first < end { only_one_stretch(stretches, first, end - 1, only, revision) }
}

// A word may have a quad more than once, so its bound on a block is a sum.
spec fn bound_among(quads: [u32], bounds: [u64], first: Int, end: Int, block: Int) -> Int {
  decreases end - first
  claim result >= 0

  if end <= first { return 0 }
  is_there = block >= 0 and quads.get(end - 1) is some(quad) and quad == block / quad_size
  own = if is_there { lane_of(bounds.get(end - 1) else 0, block % quad_size) } else { 0 }
  bound_among(quads, bounds, first, end - 1, block) + own
}

spec fn is_in_a_lane(bounds: [u64], first: Int, end: Int, block: Int, bound: Int) -> Bool {
  bound == 0 or any at in first..end {
    bounds.get(at) is some(quad) and lane_of(quad, block % quad_size) == bound
  }
}

// At most one part of the sum is above 0, so it's no higher than the word's ceiling.
spec fn is_from_one_quad(quads: [u32], bounds: [u64], first: Int, end: Int, block: Int) -> Bool {
  is_in_a_lane(bounds, first, end, block, bound_among(quads, bounds, first, end, block))
}

spec fn are_bounds_of(
  stretches: [Stretch],
  weights: [Weight],
  quads: [u32],
  bounds: [u64],
  extent: Extent,
  catalog: Catalog,
) -> Bool {
  extent.first_quad <= extent.end_quad <= quads.size
    and quads.size == bounds.size
    and (every page, entry in catalog.entries {
      weight_at(weights, slot_among(stretches, extent.first, extent.end, entry.revision))
        <= bound_among(quads, bounds, extent.first_quad, extent.end_quad, page / block_size)
    })
    and every block: Size {
      is_from_one_quad(quads, bounds, extent.first_quad, extent.end_quad, block)
        and (block < catalog.block_count()
          or bound_among(quads, bounds, extent.first_quad, extent.end_quad, block) == 0)
    }
}

proof fn bounds_stay(
  quads: [u32],
  bounds: [u64],
  more_quads: [u32],
  more_bounds: [u64],
  first: Int,
  end: Int,
) {
  require quads.is_prefix_of(more_quads),
    bounds.is_prefix_of(more_bounds),
    end <= quads.size,
    end <= bounds.size
  decreases end - first
  claim every block: Size {
    bound_among(more_quads, more_bounds, first, end, block)
      == bound_among(quads, bounds, first, end, block)
  }

  if first < end {
    bounds_stay(quads, bounds, more_quads, more_bounds, first, end - 1)
  }
}

spec fn Shard.is_above_block(self, stretch: Int, catalog: Catalog, block: Int, bound: Int) -> Bool {
  every revision in catalog.revision(block * block_size)..catalog.last_revision(block) + 1 {
    weight_at(@weights, slot_in(@stretches, stretch, revision)) <= bound
  }
}

// A stretch's bound on a block, which is 0 unless it has some of the block's revisions.
spec fn Shard.is_bound(self, stretch: Int, catalog: Catalog, block: Int, bound: Int) -> Bool {
  is_reached = block < catalog.block_count()
    and first_of(@stretches, stretch) <= catalog.last_revision(block)
    and catalog.revision(block * block_size) < end_of(@stretches, stretch)
  if is_reached {
    bound >= 0 and @is_above_block(stretch, catalog, block, bound)
  } else {
    bound == 0
  }
}

proof fn or_raises_lanes(a: u64, b: u64) {
  claim every lane in 0..4 {
    lane_of(a | b, lane) >= lane_of(a, lane) and lane_of(a | b, lane) >= lane_of(b, lane)
  }
}
