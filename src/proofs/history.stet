// What a history's edits stand for, and why cutting its texts at them keeps their words.
part of history

// Whether cutting the text here leaves its words whole.
spec fn is_cut(text: [u8], at: Int) -> Bool {
  at == 0 or at == text.size or (0 < at < text.size and text[at - 1] == ' ')
}

spec fn can_undo(text: [u8], change: Edit) -> Bool {
  end = change.at + change.added
  end <= text.size
    and (change.at == 0 or text[change.at - 1] == ' ')
    and (end == text.size or (is_cut(text, end) and ends_in_space(change.removed)))
}

spec fn undone(text: [u8], change: Edit) -> [u8] {
  end = change.at + change.added
  if end <= text.size { text[..change.at] + change.removed + text[end..] } else { text }
}

// The edits lead to this text, and made texts whose numbers rise and are below `count`.
spec fn can_undo_all(text: [u8], edits: [Edit], count: Int) -> Bool {
  decreases edits.size

  last = edits.last() else return true
  0 < last.number < count
    and can_undo(text, last)
    and can_undo_all(undone(text, last), edits[..edits.size - 1], last.number)
}

spec fn text_before(text: [u8], edits: [Edit], number: Int) -> [u8] {
  decreases edits.size

  last = edits.last() else return text
  if number >= last.number { return text }
  text_before(undone(text, last), edits[..edits.size - 1], number)
}

spec fn joined(pieces: [Piece]) -> [u8] { pieces.flat_map(piece => piece.text) }

// The limits on some pieces' `end`s.
spec data Ends { lowest: Int, highest: Int }

// The pieces make up a text, with no word cut in two, and their first texts aren't known yet.
spec fn are_open(pieces: [Piece], limits: Ends) -> Bool {
  every at, piece in pieces {
    piece.first == 0
      and limits.lowest <= piece.end <= limits.highest
      and piece.text.size > 0
      and (at == pieces.size - 1 or ends_in_space(piece.text))
  }
}

proof fn open_pieces_have_the_words(pieces: [Piece], limits: Ends, number: Int, word: [u8]) {
  require are_open(pieces, limits), 0 <= number < limits.lowest
  claim uses_in(pieces, number, word) == uses(joined(pieces), word)

  if pieces.size > 0 {
    open_pieces_have_the_words(pieces[1..], limits, number, word)
    cutting_keeps_words(pieces[0].text, joined(pieces[1..]), word)
  }
}

proof fn joining_keeps_open(before: [Piece], after: [Piece], limits: Ends) {
  require are_open(before, limits), are_open(after, limits)
  require joined(before).is_empty() or joined(after).is_empty() or ends_in_space(joined(before))
  claim are_open(before + after, limits)
    and joined(before + after) == joined(before) + joined(after)
}

proof fn split_inside(
  pieces: [Piece],
  at: Int,
  size: Int,
  before: [Piece],
  after: [Piece],
  limits: Ends,
) {
  require are_open(pieces, limits), 0 <= at < pieces.size, 0 < size < pieces[at].text.size
  require is_cut(joined(pieces), joined(pieces[..at]).size + size)
  require before == pieces[..at] + [Piece { ..pieces[at], text: pieces[at].text[..size] }]
  require after == [Piece { ..pieces[at], text: pieces[at].text[size..] }] + pieces[at + 1..]
  claim are_open(before, limits) and are_open(after, limits)
  claim joined(before) + joined(after) == joined(pieces)
  claim joined(before).size == joined(pieces[..at]).size + size
  claim every number in 0..limits.highest {
    every word: List<u8> {
      uses_in(before, number, word) + uses_in(after, number, word) == uses_in(pieces, number, word)
    }
  }

  text = pieces[at].text
  prove pieces == pieces[..at] + [pieces[at]] + pieces[at + 1..]
  prove joined(pieces) == joined(pieces[..at]) + text + joined(pieces[at + 1..])
  prove text == text[..size] + text[size..] and ends_in_space(text[..size])
  prove every word: List<u8> {
    uses(text, word) == uses(text[..size], word) + uses(text[size..], word)
  } by {
    cutting_keeps_words(text[..size], text[size..], word)
  }
}
