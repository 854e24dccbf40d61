// The texts of one article's versions, kept as the latest text and the edits that led to it.
//
// Texts are only ever cut just after a space. No word or accent reaches across one, so splitting
// the pieces gives the same words as splitting the whole.

// Text number `number` was made by putting `added` bytes in place of `removed` bytes, at `at`.
data Edit { number: Size, at: Size, added: Size, removed: Size }

pub type History {
  text_count: Size = 0,
  latest: List<u8> = [],
  edits: List<Edit> = [],
  removed: List<u8> = [],  // What each edit took out, end to end.
}

pub fn History.new() -> History { History {} }

// Returns how many bytes at the start of both texts are the same, and how many at the end.
fn shared_ends(a: [u8], b: [u8]) -> (Size, Size) {
  start = a.common_prefix(b).find_last(' ').map(space => space + 1) else 0
  (_, end) = a[start..].common_suffix(b[start..]).cut(' ')
  (start, end?.size else 0)
}

pub fn History.add(edit self, text: [u8]) {
  number = @text_count
  @text_count += 1
  if text == @latest { return }

  if number > 0 {
    (at, after) = shared_ends(@latest, text)
    removed = @latest[at..@latest.size - after]
    @edits.push(Edit { number, at, added: text.size - after - at, removed: removed.size })
    @removed.extend(removed)
  }

  @latest.clear()
  @latest.reserve_exact(text.size)
  @latest.extend(text)
}

// Takes back the last edit, which is `change`.
fn History.undo(edit self, change: Edit) {
  @edits.pop()
  restored = @removed.split_off(@removed.size - change.removed)
  @latest.replace_range(change.at, change.at + change.added, restored)
}

// Returns the history of the same texts, added in another order.
pub fn History.reordered(take self, numbers: [Int]) -> History {
  var texts = List.filled(@text_count, List<u8>())
  for number in reverse 0..@text_count {
    texts[number] = @latest
    if @edits.last() is some(change) and change.number == number { @undo(change) }
  }

  var history = History {}
  for number in numbers { history.add(texts[number]) }
  history
}

// Some bytes of a text, which stay as they are up to text number `end`.
data Span { size: Size, end: Size }

// Returns the position of the span that starts at this byte, and cuts one in two if it has to.
fn cut_spans(edit spans: List<Span>, at: Size) -> Size {
  var position: Size = 0, left = at
  while left > 0 {
    span = spans[position]
    if span.size > left {
      spans[position].size = left
      spans.insert(position + 1, Span { size: span.size - left, end: span.end })
    }

    left -= spans[position].size
    position += 1
  }

  position
}

// Calls `visit(piece, first, end)` for a piece that's in each of the texts `first..end`. Every text
// is made up of exactly the pieces that it's said to have.
pub fn History.each_piece(take self, visit: fn([u8], Size, Size)) {
  var spans: List<Span> = [Span { size: @latest.size, end: @text_count }]
  loop {
    // The first text was made out of nothing.
    change = @edits.last() else Edit { number: 0, at: 0, added: @latest.size, removed: 0 }
    low = cut_spans(edit spans, change.at)
    high = cut_spans(edit spans, change.at + change.added)
    var at = change.at
    for span in spans[low..high] {
      visit(@latest[at..at + span.size], change.number, span.end)
      at += span.size
    }

    if change.number == 0 { return }
    spans.remove_range(low, high)
    if change.removed > 0 {
      spans.insert(low, Span { size: change.removed, end: change.number })
    }

    @undo(change)
  }
}
