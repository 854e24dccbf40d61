// What it means for some texts to have the same words, for the claims about cutting pages up.
//
// Here a word is whatever lies between spaces or line breaks. Python splits those further, but no
// word or accent of its own reaches across a gap, so it finds the same in any two such texts.

pub spec fn is_gap(byte: u8) -> Bool { byte == ' ' or byte == '\n' }

// How many times the text has the word.
pub spec fn uses(text: [u8], word: [u8]) -> Int {
  opaque

  claim if text.is_empty() { result == 0 }

  uses_after([], text, word)
}

// `started` is the part of a word that came just before the text.
spec fn uses_after(started: [u8], text: [u8], word: [u8]) -> Int {
  decreases text.size

  if_ended = Int(started == word and not word.is_empty())
  next = text.first() else return if_ended
  if is_gap(next) {
    if_ended + uses_after([], text[1..], word)
  } else {
    uses_after(started + [next], text[1..], word)
  }
}

pub spec fn ends_in_space(text: [u8]) -> Bool { text.size > 0 and text[text.size - 1] == ' ' }

pub spec fn on_one_line(text: [u8]) -> [u8] {
  text.map(byte => if byte == '\n' { ' ' } else { byte })
}

// With the next lemma, this shows that `uses` does count words.
pub proof fn a_word_is_used_once(text: [u8], word: [u8]) {
  require not text.is_empty(), every byte in text { not is_gap(byte) }
  claim uses(text, word) == Int(text == word)

  one_word_after([], text, word)
}

proof fn one_word_after(started: [u8], text: [u8], word: [u8]) {
  require every byte in text { not is_gap(byte) }
  decreases text.size
  claim uses_after(started, text, word) == Int(started + text == word and not word.is_empty())

  if text.size > 0 { one_word_after(started + [text[0]], text[1..], word) }
}

pub proof fn cutting_keeps_words(before: [u8], after: [u8], word: [u8]) {
  require before.is_empty() or after.is_empty() or ends_in_space(before)
  claim uses(before + after, word) == uses(before, word) + uses(after, word)

  if ends_in_space(before) { cutting_after([], before, after, word) }
}

proof fn cutting_after(started: [u8], before: [u8], after: [u8], word: [u8]) {
  require ends_in_space(before)
  decreases before.size
  claim uses_after(started, before + after, word)
    == uses_after(started, before, word) + uses_after([], after, word)

  if before.size > 1 {
    cutting_after([], before[1..], after, word)
    cutting_after(started + [before[0]], before[1..], after, word)
  }
}

pub proof fn joining_lines_keeps_words(text: [u8], word: [u8]) {
  claim uses(on_one_line(text) + " ".bytes, word) == uses(text, word)

  joining_lines_after([], text, word)
}

proof fn joining_lines_after(started: [u8], text: [u8], word: [u8]) {
  decreases text.size
  claim uses_after(started, on_one_line(text) + " ".bytes, word) == uses_after(started, text, word)

  if text.size > 0 {
    joining_lines_after([], text[1..], word)
    joining_lines_after(started + [text[0]], text[1..], word)
  }
}
