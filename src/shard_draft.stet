// Lays out a shard's stretches from where its words are used, and works out their bounds.
part of shard

// One word's stretches.
data Stretches { first: u32, end: u32 } where first < end

// A shard that has a word's count wherever it will have its weight.
pub type ShardDraft {
  stretches: List<Stretch> = [Stretch { weights_at: block_size }],
  words: List<Stretches> = [],
  pub readonly counts: List<u32> = List.filled(block_size, 0),
  pub readonly catalog: ProofOnly<Catalog>,
}
  claim ends_at(@stretches, @counts.size)
  claim every word in @words { are_apart(@stretches, word.first, word.end, @catalog) }

pub fn ShardDraft.word_count(self) -> Size { @words.size }

// Where a word's count for a revision is, or -1 if it has none. Words are numbered as they're
// added.
pub spec fn ShardDraft.slot(self, word: Int, revision: Int) -> Int {
  opaque

  own = @words.get(word) else return -1
  slot_among(@stretches, own.first, own.end, revision)
}

pub spec fn times_used(uses: [Span], revision: Int) -> Int {
  uses.count(span => span.has(revision))
}

pub fn ShardDraft.new(layout: Layout) -> ShardDraft {
  claim result.word_count() == 0 and identical(result.catalog, layout.catalog)

  ShardDraft { catalog: layout.catalog }
}

// Counts the uses of each of the revisions from `first`.
inline fn count_uses(edit counts: [u32], first: u32, uses: [Span]) {
  proved require every count in counts { count == 0 }
  claim every revision: u32 {
    (counts.get(revision - first) else 0) == times_used(uses, revision)
  }

  for use in uses {
    for edit count in counts[use.first - first..use.end - first] { count += 1 }
  }
}

fn add_stretch(edit stretches: List<Stretch>, edit counts: List<u32>, whole: Span, uses: [Span]) {
  require whole.first < whole.end
  proved require ends_at(stretches, counts.size)
  spec added = old stretches.size - 1
  claim ends_at(stretches, counts.size) and stretches.size == added + 2
  claim extends(old stretches, stretches) and (old counts).is_prefix_of(counts)
  claim first_of(stretches, added) == whole.first and end_of(stretches, added) == whole.end
  claim every revision: u32 {
    (counts.get(slot_in(stretches, added, revision)) else 0) == times_used(uses, revision)
  }

  start = counts.size
  counts.grow_by(whole.end - whole.first, 0)
  count_uses(edit counts[start..], whole.first, uses)
  stretches[stretches.size - 1].first_revision = whole.first
  stretches.push(Stretch { weights_at: u32(counts.size) })
}

// Returns the revisions of the stretch that starts with this use, and where its uses end.
inline fn next_stretch(layout: Layout, uses: [Span], start: Size) -> (Span, Size) {
  proved require every use in uses { use.first < use.end }
  claim start < result.1 <= uses.size and result.0.first == uses[start].first
  claim result.1 == uses.size or is_gap(layout.catalog, result.0.end, uses[result.1].first)

  var whole = uses[start], end = start + 1
  while end < uses.size {
    (_, last_block) = layout.blocks_of(whole)
    (next_block, _) = layout.blocks_of(uses[end])
    if next_block > last_block {
      // The two blocks' edges show that the spans can't overlap.
      prove layout.catalog.last_revision(last_block) < uses[end].first
      break
    }

    whole.end = max(whole.end, uses[end].end)
    end += 1
  }

  (whole, end)
}

fn add_stretches(
  edit stretches: List<Stretch>,
  edit counts: List<u32>,
  layout: Layout,
  uses: [Span],
) {
  proved require ends_at(stretches, counts.size), every use in uses { use.first < use.end }
  spec first = old stretches.size - 1
  claim ends_at(stretches, counts.size)
    and are_apart(stretches, first, stretches.size - 1, layout.catalog)
  claim extends(old stretches, stretches) and (old counts).is_prefix_of(counts)
  claim has_counted(stretches, first, counts, uses)

  var done: Size = 0
  while done < uses.size {
    invariant done <= uses.size and ends_at(stretches, counts.size)
    invariant extends(old stretches, stretches) and (old counts).is_prefix_of(counts)
    invariant are_apart(stretches, first, stretches.size - 1, layout.catalog)
    invariant has_counted(stretches, first, counts, uses[..done])
    invariant done == uses.size or every stretch in first..stretches.size - 1 {
      is_gap(layout.catalog, end_of(stretches, stretch), uses[done].first)
    }

    spec before = stretches
    (whole, end) = next_stretch(layout, uses, done)
    add_stretch(edit stretches, edit counts, whole, uses[done..end])
    proof slots_stay(before, stretches, first, before.size - 1)
    prove uses[..end] == uses[..done] + uses[done..end]
    done = end
  }
}

// `uses` has a span for each time that the word is used, in the order of their starts.
pub fn ShardDraft.add_word(edit self, layout: Layout, uses: [Span]) {
  require not uses.is_empty(), uses.all(use => use.first < use.end)
  proved require identical(layout.catalog, @catalog)
  spec added = (old self).word_count()
  claim @word_count() == added + 1 and (old @counts).is_prefix_of(@counts)
  claim every word in 0..added {
    every revision: u32 { @slot(word, revision) == (old self).slot(word, revision) }
  }

  claim every revision: u32 {
    slot = @slot(added, revision)
    (slot == -1 or old @counts.size <= slot < @counts.size)
      and (@counts.get(slot) else 0) == times_used(uses, revision)
  }

  first = u32(@stretches.size - 1)
  if layout.is_dense(layout.count_pages(uses)) {
    add_stretch(edit @stretches, edit @counts, layout.all_revisions(), uses)
  } else {
    add_stretches(edit @stretches, edit @counts, layout, uses)
  }

  prove every word in @words {
    are_apart(@stretches, word.first, word.end, @catalog)
      and have_same_slots(old @stretches, @stretches, word.first, word.end)
  } by {
    slots_stay(old @stretches, @stretches, word.first, word.end)
  }

  @words.push(Stretches { first, end: u32(@stretches.size - 1) })
}

// Gives each of a word's slots its revision's item. The slots before them have theirs already.
pub fn ShardDraft.spread(self, word: Size, by_revision: [u32], edit by_slot: List<u32>) {
  claim (old by_slot).is_prefix_of(by_slot)
  claim every revision: u32 {
    slot = @slot(word, revision)
    slot == -1 or (by_slot.get(slot) is some(item) and by_revision.get(revision) == item)
  }

  own = @words[word]
  for stretch in own.first..own.end {
    invariant every revision: u32 {
      slot = slot_among(@stretches, own.first, stretch, revision)
      slot == -1 or (by_slot.get(slot) is some(item) and by_revision.get(revision) == item)
    }

    if by_slot.size != @stretches[stretch].weights_at { panic("the words are spread in order") }
    span = span_of(@stretches, stretch)
    by_slot.extend(by_revision[span.first..span.end])
  }
}

// Returns a list for `finish`, with a 0 for each slot.
pub fn ShardDraft.blank_weights(self) -> List<Weight> { List.filled(@counts.size + block_size, 0) }

// Takes a weight for each slot, and returns the shard and each word's extent in it.
pub fn ShardDraft.finish(
  take self,
  layout: Layout,
  take weights: List<Weight>,
) -> (Shard, List<Extent>) {
  proved require identical(layout.catalog, @catalog)
  claim result.1.size == @word_count()
    and every extent in result.1 { result.0.is_sound(extent, layout.catalog) }
  claim every word, extent in result.1 {
    every revision: u32 {
      result.0.weight(extent, revision) == (weights.get(@slot(word, revision)) else 0)
    }
  }

  ShardDraft { stretches, words, .. } = take self
  var shard = Shard { stretches, weights }, extents = List<Extent>()
  var quads = List<u32>(), bounds = List<u64>()
  for at, word in words {
    invariant extents.size == at and quads.size == bounds.size
    invariant every i, extent in extents {
      extent.first == words[i].first
        and extent.end == words[i].end
        and are_bounds_of(shard.stretches, shard.weights, quads, bounds, extent, layout.catalog)
    }

    next = shard.add_bounds_of_word(layout, word, edit quads, edit bounds)
    prove every extent in extents {
      are_bounds_of(shard.stretches, shard.weights, quads, bounds, extent, layout.catalog)
    }

    extents.push(next)
  }

  shard.stretches.shrink_to_fit()
  quads.shrink_to_fit()
  bounds.shrink_to_fit()
  (Shard { ..shard, quads, bounds }, extents)
}

simd fn Shard.add_bounds_of_word(
  self,
  layout: Layout,
  word: Stretches,
  edit quads: List<u32>,
  edit bounds: List<u64>,
) -> Extent {
  proved require quads.size == bounds.size,
    are_apart(@stretches, word.first, word.end, layout.catalog)
  claim quads.size == bounds.size
    and (old quads).is_prefix_of(quads)
    and (old bounds).is_prefix_of(bounds)
  claim result.first == word.first and result.end == word.end
  claim are_bounds_of(@stretches, @weights, quads, bounds, result, layout.catalog)

  first_quad = u32(quads.size)
  for stretch in word.first..word.end {
    invariant every page, entry in layout.catalog.entries {
      weight_at(@weights, slot_among(@stretches, word.first, stretch, entry.revision))
        <= bound_among(quads, bounds, first_quad, quads.size, page / block_size)
    }

    invariant every block: Size {
      bound_among(quads, bounds, first_quad, quads.size, block) == 0
        or (block < layout.catalog.block_count()
          and (stretch == word.end
            or layout.catalog.last_revision(block) < first_of(@stretches, stretch)))
    }

    @add_bounds_of_stretch(layout, stretch, proof_only(first_quad), edit quads, edit bounds)
  }

  Extent { first: word.first, end: word.end, first_quad, end_quad: u32(quads.size) }
}

inline fn Shard.add_bounds_of_stretch(
  self,
  layout: Layout,
  stretch: Size,
  first_quad: ProofOnly<u32>,
  edit quads: List<u32>,
  edit bounds: List<u64>,
) {
  proved require first_quad <= quads.size, quads.size == bounds.size
  proved require first_of(@stretches, stretch) < end_of(@stretches, stretch)
  claim quads.size == bounds.size
    and (old quads).is_prefix_of(quads)
    and (old bounds).is_prefix_of(bounds)
  claim every block: Size {
    added = bound_among(quads, bounds, first_quad, quads.size, block)
      - bound_among(old quads, old bounds, first_quad, old quads.size, block)
    @is_bound(stretch, layout.catalog, block, added)
      and is_in_a_lane(bounds, first_quad, bounds.size, block, added)
  }

  (first, last) = layout.blocks_of(span_of(@stretches, stretch))
  for quad in first / quad_size..last / quad_size + 1 {
    invariant every block: Size {
      added = bound_among(quads, bounds, first_quad, quads.size, block)
        - bound_among(old quads, old bounds, first_quad, old quads.size, block)
      if first <= block <= last and block / quad_size < quad {
        @is_bound(stretch, layout.catalog, block, added)
          and is_in_a_lane(bounds, first_quad, bounds.size, block, added)
      } else {
        added == 0
      }
    }

    spec (earlier_quads, earlier_bounds) = (quads, bounds)
    bounds.push(@bounds_on_quad(layout, stretch, quad, first, last))
    quads.push(quad)
    proof bounds_stay(earlier_quads, earlier_bounds, quads, bounds, first_quad, earlier_quads.size)
  }
}

// Returns a stretch's bounds on a quad, where `first` and `last` are the stretch's blocks.
inline fn Shard.bounds_on_quad(
  self,
  layout: Layout,
  stretch: Size,
  quad: u32,
  first: u32,
  last: u32,
) -> u64 {
  claim every block in Int(quad) * quad_size..(quad + 1) * quad_size {
    bound = lane_of(result, block % quad_size)
    if first <= block <= last {
      @is_above_block(stretch, layout.catalog, block, bound)
    } else {
      bound == 0
    }
  }

  var bounds = [u16(0); quad_size]
  start = Int(quad) * quad_size
  for number in max(start, Int(first))..min(start + quad_size, Int(last) + 1) {
    invariant every block in start..start + quad_size {
      bound = bounds[block - start]
      if first <= block < number and block <= last {
        @is_above_block(stretch, layout.catalog, block, bound)
      } else {
        bound == 0
      }
    }

    bounds[number - start] = @highest_on(layout, stretch, number)
  }

  pack(bounds)
}

inline fn pack(bounds: [u16; quad_size]) -> u64 {
  claim every lane in 0..4 { lane_of(result, lane) == bounds[lane] }

  u64(bounds[0]) | u64(bounds[1]) << 16 | u64(bounds[2]) << 32 | u64(bounds[3]) << 48
}

inline fn Shard.highest_on(self, layout: Layout, stretch: Size, block: Size) -> Weight {
  claim @is_above_block(stretch, layout.catalog, block, result)

  revisions = layout.blocks[block]
  window = @window(stretch, revisions.first)
  row = @weights_in(Window {
    ..window,
    high: min(window.high, u16(revisions.end - revisions.first)),
  })

  highest(row)
}
