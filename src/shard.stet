// The weights of some words, with an upper bound for each block of pages, in a few flat lists.
import ./catalog { Catalog }
import ./ranker { Weight }

// Smaller blocks have tighter bounds, but a search has more of them to add up.
pub const block_size = 16

// A word that's on more than one page in this many keeps a weight for every revision, zeros and
// all.
const dense_share = 3

// The revisions `first..end`.
pub data Span { first: u32, end: u32 }

// How revisions fall into blocks. One revision may reach across several.
pub type Layout { revision_starts: List<u32>, blocks: List<Span> }

pub fn Layout.of(catalog: Catalog) -> Layout {
  Layout {
    revision_starts: catalog.run_starts(entry => entry.revision),
    blocks: catalog.entries.chunks(block_size)
      .map(pages => Span { first: pages[0].revision, end: pages[pages.size - 1].revision + 1 }),
  }
}

fn Layout.first_block(self, span: Span) -> u32 { @revision_starts[span.first] / block_size }
fn Layout.last_block(self, span: Span) -> u32 { (@revision_starts[span.end] - 1) / block_size }

// Returns how many pages are in any of these spans, which are in the order of their starts.
pub fn Layout.count_pages(self, spans: [Span]) -> u32 {
  var count: u32 = 0, counted: u32 = 0
  for span in spans {
    first = max(span.first, counted)
    counted = max(span.end, counted)
    count += @revision_starts[counted] - @revision_starts[first]
  }

  count
}

// One word's weights on a run of revisions, and its bounds on their blocks. Each ends where the
// next stretch's start. Two stretches of one word never share a block.
pub data Stretch { first_revision: u32 = 0, weights_at: u32, bounds_at: u32 }

// There's a spare stretch at the end. The weights have a block's worth of zeros at each end, and
// the bounds have that after them, so that a whole vector can be read from anywhere.
pub type Shard {
  pub readonly first_blocks: List<u32> = [],  // For each stretch.
  pub readonly stretches: List<Stretch> = [Stretch { weights_at: block_size, bounds_at: 0 }],
  pub readonly weights: List<Weight> = [],
  pub readonly bounds: List<Weight> = [],
}

// One word's stretches are `first..end`.
pub data Place { first: u32, end: u32 } where first < end

// A shard that has a word's count wherever it will have its weight.
pub type Draft {
  shard: Shard = Shard {},
  pub readonly counts: List<u32> = List.filled(block_size, 0),
}

pub fn Draft.new() -> Draft { Draft {} }

fn Draft.add_stretch(edit self, layout: Layout, whole: Span, uses: [Span]) {
  start = @counts.size
  @counts.grow_by(whole.end - whole.first, 0)
  for use in uses {
    for edit count in @counts[start + use.first - whole.first..start + use.end - whole.first] {
      count += 1
    }
  }

  first_block = layout.first_block(whole)
  edit spare = @shard.stretches[@shard.first_blocks.size]
  spare.first_revision = whole.first
  bounds_at = spare.bounds_at + (layout.last_block(whole) + 1 - first_block)
  @shard.stretches.push(Stretch { weights_at: u32(@counts.size), bounds_at })
  @shard.first_blocks.push(first_block)
}

// `uses` has a span for each time that the word is used, in the order of their starts.
pub fn Draft.add_word(edit self, layout: Layout, uses: [Span]) -> Place {
  first = u32(@shard.first_blocks.size)
  revision_count = u32(layout.revision_starts.size - 1)
  if Int(layout.count_pages(uses)) * dense_share > layout.revision_starts[revision_count] {
    @add_stretch(layout, Span { first: 0, end: revision_count }, uses)
    return Place { first, end: first + 1 }
  }

  var left = uses
  while not left.is_empty() {
    var whole = left[0], count: Size = 1
    while count < left.size and layout.first_block(left[count]) <= layout.last_block(whole) {
      whole.end = max(whole.end, left[count].end)
      count += 1
    }

    @add_stretch(layout, whole, left[..count])
    left = left[count..]
  }

  Place { first, end: u32(@shard.first_blocks.size) }
}

// Visits the revisions of each of a word's stretches.
pub fn Draft.each_span(self, place: Place, visit: fn(Span)) {
  for at in place.first..place.end {
    Stretch { first_revision, weights_at, .. } = @shard.stretches[at]
    size = @shard.stretches[at + 1].weights_at - weights_at
    visit(Span { first: first_revision, end: first_revision + size })
  }
}

// `weigh` is given the counts, and sets the weight for each.
pub fn Draft.finish(take self, layout: Layout, weigh: fn([u32], edit [Weight])) -> Shard {
  var shard = take @shard
  shard.first_blocks.shrink_to_fit()
  shard.stretches.shrink_to_fit()
  shard.weights = List.filled(@counts.size + block_size, 0)
  weigh(@counts, edit shard.weights[..@counts.size])
  shard.bounds = shard.find_bounds(layout)
  shard
}

// A block's worth of a shard's weights, of which the lanes `low..high` are one stretch's.
pub data Window { start: u32 = 0, low: u16 = 0, high: u16 = 0 }

// Returns a stretch's window on the revisions from this one, which is empty if it has none of them.
pub inline fn Shard.window(self, stretch: Size, revision: u32) -> Window {
  Stretch { first_revision, weights_at, .. } = @stretches[stretch]
  start = Int(weights_at) + revision - first_revision
  low = (Int(weights_at) - start).clamp(0, block_size)
  high = (Int(@stretches[stretch + 1].weights_at) - start).clamp(0, block_size)
  Window { start: u32(start * Int(low < high)), low: u16(low), high: u16(high) }
}

// Returns a window's weights, with 0 in its other lanes.
pub inline fn Shard.weights_in(self, window: Window) -> [Weight; block_size] {
  Window { start, low, high } = window
  weights = @weights[start..Int(start) + block_size]
  var row = [Weight(0); block_size]
  for k in 0..block_size { row[k] = weights[k] }
  for k in 0..block_size {
    row[k] = if (low <= u16(k)) & (u16(k) < high) { row[k] } else { 0 }
  }

  row
}

pub inline fn Shard.block_count(self, stretch: Size) -> u32 {
  @stretches[stretch + 1].bounds_at - @stretches[stretch].bounds_at
}

pub inline fn highest(row: [u16; block_size]) -> u16 {
  var best: u16 = 0
  for k in 0..block_size { best = max(best, row[k]) }
  best
}

simd fn Shard.find_bounds(self, layout: Layout) -> List<Weight> {
  var bounds = List<Weight>.filled(Int(@stretches[@first_blocks.size].bounds_at) + block_size, 0)
  var at: Size = 0
  for stretch, first_block in @first_blocks {
    for block in layout.blocks[first_block..first_block + @block_count(stretch)] {
      size = u16(block.end - block.first)
      var row = @weights_in(@window(stretch, block.first))
      for k in 0..block_size {
        row[k] = if u16(k) < size { row[k] } else { 0 }
      }

      bounds[at] = highest(row)
      at += 1
    }
  }

  bounds
}

inline fn Shard.bounds_of(self, place: Place) -> [Weight] {
  @bounds[@stretches[place.first].bounds_at..@stretches[place.end].bounds_at]
}

pub fn Shard.highest_weight(self, place: Place) -> Weight { @bounds_of(place).max() else 0 }

// Returns the only one of a word's stretches that could reach into this block.
pub inline fn Shard.nearest_stretch(self, place: Place, block: Size) -> Size {
  place.first + @first_blocks[place.first + 1..place.end].partition_point(first => first <= block)
}

// Returns the word's stretch that reaches into this block.
pub fn Shard.find_stretch(self, place: Place, block: Size) -> Size? {
  stretch = @nearest_stretch(place, block)
  if 0 <= block - @first_blocks[stretch] < @block_count(stretch) { stretch } else { none }
}

// The processor fetches the rest of a long list by itself, once it's being read in order.
const lines_ahead = 12

inline fn prefetch_start<T>(items: [T], items_a_line: Size) {
  require items_a_line > 0

  for at in 0..min(items.size, lines_ahead * items_a_line) by items_a_line { items.prefetch(at) }
  items.prefetch(items.size - 1)
}

pub inline fn Shard.prefetch_stretches(self, place: Place) {
  prefetch_start(@stretches[place.first..place.end + 1], 5)
  prefetch_start(@first_blocks[place.first..place.end], 16)
}

pub inline fn Shard.prefetch_bounds(self, place: Place) { prefetch_start(@bounds_of(place), 32) }
