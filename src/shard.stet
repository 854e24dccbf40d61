// The weights of some words, with an upper bound for each block of pages, in a few flat lists.
import ./catalog { Span }
import ./layout { Layout }
import ./ranker { Weight }

// Smaller blocks have tighter bounds, but a search has more of them to add up.
pub const block_size = 16

// A quad is this many blocks in a row. One word's bounds on them make up a u64.
pub const quad_size = 4

// One word's weights on a run of revisions, which end where the next stretch's start. Two stretches
// of one word never share a block.
data Stretch { first_revision: u32 = 0, weights_at: u32 }

// There's a spare stretch at the end. The weights have a block's worth of zeros at each end, so
// that a whole vector can be read from anywhere.
pub type Shard {
  stretches: List<Stretch> = [Stretch { weights_at: block_size }],
  pub readonly weights: List<Weight> = [],
  pub readonly quads: List<u32> = [],   // The quads that each stretch reaches into.
  pub readonly bounds: List<u64> = [],  // For each of those, with the first block's at the low end.
}

// Where a shard has one word's stretches and quads.
pub data Place { first: u32, end: u32, first_quad: u32, end_quad: u32 } where first < end

fn Shard.stretch_count(self) -> u32 { u32(@stretches.size - 1) }

pub inline fn Shard.span(self, stretch: Size) -> Span {
  Stretch { first_revision, weights_at } = @stretches[stretch]
  size = @stretches[stretch + 1].weights_at - weights_at
  Span { first: first_revision, end: first_revision + size }
}

pub fn Shard.weights_of(self, stretch: Size) -> [Weight] {
  @weights[@stretches[stretch].weights_at..@stretches[stretch + 1].weights_at]
}

// A shard that has a word's count wherever it will have its weight.
pub type Draft {
  shard: Shard = Shard {},
  pub readonly counts: List<u32> = List.filled(block_size, 0),
}

pub fn Draft.new() -> Draft { Draft {} }

fn Draft.add_stretch(edit self, layout: Layout, whole: Span, uses: [Span]) {
  start = @counts.size
  @counts.grow_by(whole.end - whole.first, 0)
  for use in uses {
    for edit count in @counts[start + use.first - whole.first..start + use.end - whole.first] {
      count += 1
    }
  }

  @shard.stretches[@shard.stretch_count()].first_revision = whole.first
  @shard.stretches.push(Stretch { weights_at: u32(@counts.size) })
  (first_block, last_block) = layout.blocks_of(whole)
  for quad in first_block / quad_size..=last_block / quad_size { @shard.quads.push(quad) }
}

fn Draft.add_stretches(edit self, layout: Layout, uses: [Span]) {
  var left = uses
  while not left.is_empty() {
    var whole = left[0], count: Size = 1
    while count < left.size and layout.blocks_of(left[count]).0 <= layout.blocks_of(whole).1 {
      whole.end = max(whole.end, left[count].end)
      count += 1
    }

    @add_stretch(layout, whole, left[..count])
    left = left[count..]
  }
}

// `uses` has a span for each time that the word is used, in the order of their starts.
pub fn Draft.add_word(edit self, layout: Layout, uses: [Span]) -> Place {
  require not uses.is_empty()

  (first, first_quad) = (@shard.stretch_count(), u32(@shard.quads.size))
  if layout.is_dense(layout.count_pages(uses)) {
    @add_stretch(layout, layout.all_revisions(), uses)
  } else {
    @add_stretches(layout, uses)
  }

  Place { first, end: @shard.stretch_count(), first_quad, end_quad: u32(@shard.quads.size) }
}

// Visits the revisions of each of a word's stretches.
pub fn Draft.each_span(self, place: Place, visit: fn(Span)) {
  for stretch in place.first..place.end { visit(@shard.span(stretch)) }
}

// `weigh` is given the counts, and sets the weight for each.
pub fn Draft.finish(take self, layout: Layout, weigh: fn([u32], edit [Weight])) -> Shard {
  var shard = take @shard
  shard.quads.shrink_to_fit()
  shard.stretches.shrink_to_fit()
  shard.weights = List.filled(@counts.size + block_size, 0)
  weigh(@counts, edit shard.weights[..@counts.size])
  shard.bounds = shard.find_bounds(layout)
  shard
}

// A block's worth of a shard's weights, of which the lanes `low..high` are one stretch's.
pub data Window { start: u32 = 0, low: u16 = 0, high: u16 = 0 }

// Returns a stretch's window on the revisions from this one, which is empty if it has none of them.
pub inline fn Shard.window(self, stretch: Size, revision: u32) -> Window {
  Stretch { first_revision, weights_at } = @stretches[stretch]
  start = Int(weights_at) + revision - first_revision
  low = (Int(weights_at) - start).clamp(0, block_size)
  high = (Int(@stretches[stretch + 1].weights_at) - start).clamp(0, block_size)
  Window { start: u32(start * Int(low < high)), low: u16(low), high: u16(high) }
}

// Returns a window's weights, with 0 in its other lanes.
pub inline fn Shard.weights_in(self, window: Window) -> [Weight; block_size] {
  Window { start, low, high } = window
  weights = @weights[start..Int(start) + block_size]
  var row = [Weight(0); block_size]
  for k in 0..block_size { row[k] = weights[k] }
  for k in 0..block_size {
    row[k] = if (low <= u16(k)) & (u16(k) < high) { row[k] } else { 0 }
  }

  row
}

pub inline fn highest(row: [u16; block_size]) -> u16 {
  var best: u16 = 0
  for k in 0..block_size { best = max(best, row[k]) }
  best
}

simd fn Shard.find_bounds(self, layout: Layout) -> List<u64> {
  var bounds = List<u64>.filled(@quads.size, 0), done = 0
  for stretch in 0..@stretch_count() {
    (first_block, last_block) = layout.blocks_of(@span(stretch))
    offset = done - first_block / quad_size
    for number in Int(first_block)..=last_block {
      block = layout.blocks[number]
      window = @window(stretch, block.first)
      own = Window { ..window, high: min(window.high, u16(block.end - block.first)) }
      bounds[offset + number / quad_size] |= u64(highest(@weights_in(own)))
        << (number % quad_size * 16)
    }

    done = offset + last_block / quad_size + 1
  }

  bounds
}

// Visits each block that has the word, with the word's highest weight there.
pub fn Shard.each_bound(self, place: Place, visit: fn(Size, Weight)) {
  for at in place.first_quad..place.end_quad {
    for lane in 0..quad_size {
      bound = u16.wrap(@bounds[at] >> (lane * 16))
      if bound > 0 { visit(Int(@quads[at]) * quad_size + lane, bound) }
    }
  }
}

// Returns a number that none of the word's weights is above, which is less than twice the highest.
pub fn Shard.ceiling(self, place: Place) -> Weight {
  var bits: u64 = 0
  for quad in @bounds[place.first_quad..place.end_quad] { bits |= quad }
  u16.wrap(bits | bits >> 16 | bits >> 32 | bits >> 48)
}

// Returns the only one of a word's stretches that could have this revision. If that's the last of a
// block, no other stretch has any of that block.
pub inline fn Shard.nearest_stretch(self, place: Place, revision: u32) -> Size {
  later = @stretches[place.first + 1..place.end]
  place.first + later.partition_point(stretch => stretch.first_revision <= revision)
}

// The processor fetches the rest of a long list by itself, once it's being read in order.
const lines_ahead = 48

inline fn prefetch_start<T>(items: [T], items_a_line: Size) {
  require items_a_line > 0

  for at in 0..min(items.size, lines_ahead * items_a_line) by items_a_line { items.prefetch(at) }
  items.prefetch(items.size - 1)
}

pub inline fn Shard.prefetch_bounds(self, place: Place) {
  prefetch_start(@quads[place.first_quad..place.end_quad], 16)
  prefetch_start(@bounds[place.first_quad..place.end_quad], 8)
}

pub inline fn Shard.prefetch_stretches(self, place: Place) {
  prefetch_start(@stretches[place.first..place.end + 1], 8)
}
