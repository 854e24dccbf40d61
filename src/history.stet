// The texts of one article's versions, kept as the latest text and the edits that led to it.
//
// Texts are only ever cut just after a space. No word or accent reaches across one, so splitting
// the pieces gives the same words as splitting the whole.
import ./wording { cutting_keeps_words, ends_in_space, uses }

part proofs/history

// Text number `number` was made by putting `added` bytes in place of `removed`, at `at`.
data Edit { number: Size, at: Size, added: Size, removed: List<u8> }

pub type History {
  pub readonly text_count: Size = 0,
  latest: List<u8> = [],
  edits: List<Edit> = [],
}
  claim can_undo_all(@latest, @edits, @text_count)

// The text that was added after `number` others.
pub spec fn History.text(self, number: Int) -> [u8] { text_before(@latest, @edits, number) }

pub fn History.new() -> History { History {} }

// Returns the edit that turns one text into the next.
fn Edit.between(before: [u8], after: [u8], number: Size) -> Edit {
  claim result.number == number and can_undo(after, result) and undone(after, result) == before

  at = before.common_prefix(after).find_last(' ').map(space => space + 1) else 0
  ending = before[at..].common_suffix(after[at..])
  kept = ending.find(' ').map(space => ending.size - space - 1) else 0
  Edit { number, at, added: after.size - kept - at, removed: before[at..before.size - kept] }
}

pub fn History.add(edit self, text: [u8]) {
  claim @text_count == old @text_count + 1 and @text(old @text_count) == text
  claim every number in 0..old @text_count { @text(number) == (old self).text(number) }

  number = @text_count
  @text_count += 1
  if text == @latest { return }

  if number > 0 { @edits.push(Edit.between(@latest, text, number)) }

  @latest.clear()
  @latest.reserve_exact(text.size)
  @latest.extend(text)
}

fn History.texts(take self) -> List<List<u8>> {
  claim result.size == @text_count and every number, text in result { text == @text(number) }

  spec whole = self
  var texts = List.filled(@text_count, List<u8>()), text = take @latest, edits = take @edits
  for number in reverse 0..texts.size {
    invariant texts.size == whole.text_count and can_undo_all(text, edits, number)
    invariant every earlier in 0..number {
      whole.text(earlier) == text_before(text, edits, earlier)
    }

    texts[number] = text
    if edits.last()?.number == number and edits.pop() is some(change) {
      text.replace_range(change.at, change.at + change.added, change.removed)
    }
  }

  texts
}

// Returns the history of the same texts, added in another order.
pub fn History.reordered(take self, numbers: [Int]) -> History {
  claim result.text_count == numbers.size
  claim every at, number in numbers { result.text(at) == @text(number) }

  texts = @texts()
  var history = History {}
  for number in numbers { history.add(texts[number]) }

  history
}

// Some bytes that are in each of the texts `first..end`.
pub data Piece { text: [u8], first: Size = 0, end: Size }

// How many times the pieces of one text have a word.
pub spec fn uses_in(pieces: [Piece], number: Int, word: [u8]) -> Int {
  pieces.sum(piece => if piece.first <= number < piece.end { uses(piece.text, word) } else { 0 })
}

// Returns the pieces before this byte and those from it on, and cuts one in two if it has to.
fn split(
  take pieces: List<Piece>,
  at: Size,
  limits: ProofOnly<Ends>,
) -> (List<Piece>, List<Piece>) {
  proved require are_open(pieces, limits), is_cut(joined(pieces), at)
  claim are_open(result.0, limits) and joined(result.0) == joined(pieces)[..at]
  claim are_open(result.1, limits) and joined(result.1) == joined(pieces)[at..]
  claim every number in 0..limits.highest {
    every word: List<u8> {
      uses_in(result.0, number, word) + uses_in(result.1, number, word)
        == uses_in(pieces, number, word)
    }
  }

  spec whole = pieces
  var position: Size = 0, left = at
  while left > 0 and pieces[position].text.size <= left {
    invariant position <= pieces.size and joined(pieces[..position]).size + left == at

    left -= pieces[position].text.size
    position += 1
  }

  var after = pieces.split_off(position)
  if left > 0 {
    pieces.push(Piece { ..after[0], text: after[0].text[..left] })
    after[0].text = after[0].text[left..]
    proof split_inside(whole, position, left, pieces, after, limits)
  }

  (pieces, after)
}

// Returns pieces that give each text exactly its own words, with what texts share given once.
pub fn History.pieces(self) -> List<Piece> {
  claim every piece in result { piece.first < piece.end <= @text_count }
  claim every number in 0..@text_count {
    every word: List<u8> { uses_in(result, number, word) == uses(@text(number), word) }
  }

  if @text_count == 0 { return [] }

  // This goes back in time. The open pieces make up the text that it has reached.
  var closed = List<Piece>(), open = List<Piece>()
  if not @latest.is_empty() { open.push(Piece { text: @latest, end: @text_count }) }

  spec var reached = @text_count
  for at, change in reverse @edits {
    invariant 0 < reached <= @text_count and can_undo_all(joined(open), @edits[..at], reached)
    invariant every piece in closed { reached <= piece.first < piece.end <= @text_count }
    invariant every number in 0..reached {
      @text(number) == text_before(joined(open), @edits[..at], number)
    }

    invariant every number in reached..@text_count {
      every word: List<u8> {
        uses_in(closed, number, word) + uses_in(open, number, word) == uses(@text(number), word)
      }
    }

    spec limits = Ends { lowest: reached, highest: @text_count }
    prove every number in change.number..reached {
      every word: List<u8> {
        uses_in(closed, number, word) == 0
          and uses_in(open, number, word) == uses(@text(number), word)
      }
    } by {
      open_pieces_have_the_words(open, limits, number, word)
    }

    (earlier, added) = undo(open, change, proof_only(limits))
    open = earlier
    closed.append(added)
    spec reached = change.number
  }

  prove every number in 0..reached {
    every word: List<u8> {
      uses_in(closed, number, word) == 0
        and uses_in(open, number, word) == uses(@text(number), word)
    }
  }

  closed + open
}

// Returns the open pieces as they were before an edit, and those that it added.
fn undo(
  take open: List<Piece>,
  change: Edit,
  limits: ProofOnly<Ends>,
) -> (List<Piece>, List<Piece>) {
  proved require are_open(open, limits),
    can_undo(joined(open), change),
    change.number < limits.lowest <= limits.highest
  claim are_open(result.0, Ends { ..limits, lowest: change.number })
  claim joined(result.0) == undone(joined(open), change)
  claim every piece in result.1 {
    change.number == piece.first and piece.first < piece.end <= limits.highest
  }

  claim every number in change.number..limits.highest {
    every word: List<u8> {
      uses_in(result.0, number, word) + uses_in(result.1, number, word)
        == uses_in(open, number, word)
    }
  }

  (start, after) = split(open, change.at + change.added, limits)
  var (earlier, added) = split(start, change.at, limits)
  spec wider = Ends { ..limits, lowest: change.number }
  if not change.removed.is_empty() {
    restored = Piece { text: change.removed, end: change.number }
    proof joining_keeps_open(earlier, [restored], wider)
    earlier.push(restored)
  }

  proof joining_keeps_open(earlier, after, wider)
  (earlier + after, added.map(piece => Piece { ..piece, first: change.number }))
}
