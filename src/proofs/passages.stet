// Why writing excerpts on a line keeps their words, and leaves the other lines alone.
part of passages

spec fn line_of(excerpts: [Excerpt]) -> [u8] {
  claim (result.is_empty() or ends_in_space(result)) and not result.has('\n')

  last = excerpts.last() else return []
  line_of(excerpts[..excerpts.size - 1]) + on_one_line(last.text) + " ".bytes
}

proof fn line_has_the_words(excerpts: [Excerpt], like: Excerpt, page: Int, word: PageWord) {
  require every excerpt in excerpts { are_alike(excerpt, like) }

  spec is_there = like.first <= page < like.end and like.is_title == word.is_in_title
  claim uses_on(excerpts, page, word)
    == if is_there { uses(line_of(excerpts), word.text) } else { 0 }

  if excerpts.last() is some(last) {
    earlier = excerpts[..excerpts.size - 1]
    line_has_the_words(earlier, like, page, word)
    joining_lines_keeps_words(last.text, word.text)
    cutting_keeps_words(line_of(earlier), on_one_line(last.text) + " ".bytes, word.text)
  }
}

proof fn one_more_line(bytes: [u8], line: [u8]) {
  spec lines = bytes.parts('\n')

  require lines.size > 0, lines[lines.size - 1].is_empty(), not line.has('\n')

  claim (bytes + line + "\n".bytes).parts('\n') == lines[..lines.size - 1] + [line] + [line[..0]]
}

proof fn earlier_lines_stay(
  before: Passages,
  after: Passages,
  count: Int,
  revision: Int,
  word: PageWord,
) {
  require every at in 0..count {
    before.spans.get(at) == after.spans.get(at)
      and before.are_titles.get(at) == after.are_titles.get(at)
      and before.lines.parts('\n').get(at) == after.lines.parts('\n').get(at)
  }

  claim before.uses_in_first(count, revision, word) == after.uses_in_first(count, revision, word)

  if count > 0 { earlier_lines_stay(before, after, count - 1, revision, word) }
}
