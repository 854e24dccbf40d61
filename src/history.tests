table Letter | byte: u8 {
  a          | 'a'
  b          | 'b'
  space      | ' '
}

data Change { at: u8, removed: u8, added: List<Letter> }

// Each text is the one before, with a change.
fn texts_of(changes: [Change]) -> List<List<u8>> {
  var text = List<u8>()
  changes.map(change => {
    at = Int(change.at) % (text.size + 1)
    end = min(at + change.removed % 8, text.size)
    text.replace_range(at, end, change.added.map(letter => letter.byte))
    text
  })
}

fn history_of(texts: [List<u8>]) -> History {
  var history = History.new()
  for text in texts { history.add(text) }
  history
}

fn pieces_of(history: History) -> List<(Text, Int, Int)> {
  history.pieces().map(piece => (piece.text.utf8_lossy(), Int(piece.first), Int(piece.end)))
}

test "what the texts share is given once, and a word is never cut" {
  var history = History.new()
  for text in ["pay the fee at once", "pay the fee at once", "pay the fees at once"] {
    history.add(text)
  }

  expect pieces_of(history)
    == [("fees ", 2, 3), ("pay the ", 0, 3), ("fee ", 0, 2), ("at once", 0, 3)]
}

test "each text has the words of its pieces" (changes: List<Change>) {
  texts = texts_of(changes)
  pieces = pieces_of(history_of(texts))
  for number, text in texts {
    own = pieces.filter(piece => piece.1 <= number < piece.2).map(piece => piece.0).join(" ")
    expect own.bytes.words().list().sorted() == text.words().list().sorted()
  }
}

test "a history can be put in another order" (changes: List<Change>) {
  texts = texts_of(changes)
  backward = List.filled_by(texts.size, number => texts.size - 1 - number)
  expect history_of(texts).reordered(backward) == history_of(texts.reversed())
}
