// Pages' titles and texts, as Python is given them: a line for each passage that some of them
// share.
import ./catalog { Span }
import ./wording {
  cutting_keeps_words, ends_in_space, joining_lines_keeps_words, on_one_line, uses,
}

part proofs/passages

// A word counts for more in a title, so it matters where it is.
pub data PageWord { text: List<u8>, is_in_title: Bool }

// Some bytes that are in each of an article's pages `first..end`.
pub data Excerpt { text: [u8], first: Size, end: Size, is_title: Bool }

pub spec fn uses_on(excerpts: [Excerpt], page: Int, word: PageWord) -> Int {
  excerpts.sum(excerpt => {
    is_there = excerpt.first <= page < excerpt.end and excerpt.is_title == word.is_in_title
    if is_there { uses(excerpt.text, word.text) } else { 0 }
  })
}

// The revisions count up with no gaps, and a new one begins wherever an excerpt starts or ends.
pub spec fn are_revisions_of(revisions: [u32], excerpts: [Excerpt]) -> Bool {
  count_up(revisions) and every excerpt in excerpts {
    excerpt.first < excerpt.end <= revisions.size
      and is_edge(revisions, excerpt.first)
      and is_edge(revisions, excerpt.end)
  }
}

spec fn count_up(revisions: [u32]) -> Bool {
  every page, revision in revisions {
    every earlier in 0..page { 0 <= revision - revisions[earlier] <= page - earlier }
  }
}

spec fn is_edge(revisions: [u32], page: Int) -> Bool {
  page <= 0 or page >= revisions.size or revisions[page - 1] < revisions[page]
}

// Returns the revision of each of an article's pages.
pub fn revisions_of(excerpts: [Excerpt], page_count: Size, first: u32) -> List<u32> {
  proved require every excerpt in excerpts { excerpt.first < excerpt.end <= page_count }
  claim result.size == page_count and are_revisions_of(result, excerpts)
  claim page_count == 0 or result[0] == first

  var edges = List.filled(page_count + 1, false)
  for at, excerpt in excerpts {
    invariant every i in 0..at { edges[excerpts[i].first] and edges[excerpts[i].end] }

    edges[excerpt.first] = true
    edges[excerpt.end] = true
  }

  var revisions = List<u32>()
  for page in 0..page_count {
    revisions.push(if page == 0 { first } else { revisions[page - 1] + u32(edges[page]) })
  }

  revisions
}

// A passage is some text that's in each of a span of revisions. They're in the order of their
// spans' starts, and each has a line in `lines` and an item in the other lists.
pub data Passages { lines: List<u8> = [], are_titles: List<Bool> = [], spans: List<Span> = [] }

pub spec fn Passages.has_a_line_each(self) -> Bool {
  lines = @lines.parts('\n')
  @are_titles.size == @spans.size
    and lines.size == @spans.size + 1
    and lines[@spans.size].is_empty()
}

// How many times a revision's passages have a word.
pub spec fn Passages.uses(self, revision: Int, word: PageWord) -> Int {
  opaque

  claim if @spans.is_empty() { result == 0 }

  @uses_in_first(@spans.size, revision, word)
}

spec fn Passages.uses_in_first(self, count: Int, revision: Int, word: PageWord) -> Int {
  if count <= 0 { return 0 }

  last = count - 1
  is_there = @spans.get(last) is some(span)
    and span.has(revision)
    and @are_titles.get(last) == word.is_in_title
  own = if is_there and @lines.parts('\n').get(last) is some(line) {
    uses(line, word.text)
  } else {
    0
  }

  @uses_in_first(last, revision, word) + own
}

// A passage has to fit on a line, and a space parts words just as a line break does.
fn add_on_one_line(edit lines: List<u8>, text: [u8]) {
  claim lines == old lines + on_one_line(text)

  start = lines.size
  lines.extend(text)
  for edit byte in lines[start..] {
    byte = if byte == '\n' { ' ' } else { byte }
  }
}

fn Passages.add(edit self, excerpts: [Excerpt], span: Span, is_title: Bool) {
  proved require @has_a_line_each()
  claim @has_a_line_each()
  claim every revision: u32 {
    every word: PageWord {
      is_there = span.has(revision) and is_title == word.is_in_title
      @uses(revision, word)
        == (old self).uses(revision, word)
          + if is_there { uses(line_of(excerpts), word.text) } else { 0 }
    }
  }

  for at, excerpt in excerpts {
    invariant @lines == old @lines + line_of(excerpts[..at])

    prove excerpts[..at + 1][..at] == excerpts[..at]
    add_on_one_line(edit @lines, excerpt.text)
    @lines.push(' ')
  }

  @lines.push('\n')
  @are_titles.push(is_title)
  @spans.push(span)
  proof one_more_line(old @lines, line_of(excerpts))
  prove every revision: u32 {
    every word: PageWord {
      @uses_in_first(old @spans.size, revision, word) == (old self).uses(revision, word)
    }
  } by {
    earlier_lines_stay(old self, self, old @spans.size, revision, word)
  }
}

// Gives each of an article's revisions the words that its pages have in the excerpts.
pub fn Passages.add_article(edit self, excerpts: [Excerpt], revisions: [u32]) {
  proved require @has_a_line_each(), are_revisions_of(revisions, excerpts)
  claim @has_a_line_each() and adds(old self, self, excerpts, revisions)

  var start: Size = 0
  for at, excerpt in excerpts {
    invariant start <= at
      and @has_a_line_each()
      and adds(old self, self, excerpts[..start], revisions)
    invariant at < excerpts.size or start == at

    if excerpts.get(at + 1) is some(next) and are_alike(excerpt, next) { continue }

    span = Span { first: revisions[excerpt.first], end: revisions[excerpt.end - 1] + 1 }
    alike = excerpts[start..at + 1]

    prove every page, revision in revisions {
      every word: PageWord {
        is_there = span.has(revision) and excerpt.is_title == word.is_in_title
        uses_on(excerpts[..at + 1], page, word)
          == uses_on(excerpts[..start], page, word)
            + if is_there { uses(line_of(alike), word.text) } else { 0 }
      }
    } by {
      line_has_the_words(alike, excerpt, page, word)
    }

    @add(alike, span, excerpt.is_title)
    start = at + 1
  }
}

fn are_alike(a: Excerpt, b: Excerpt) -> Bool {
  a.first == b.first and a.end == b.end and a.is_title == b.is_title
}

// These revisions have gained the excerpts' words, and no other revision has changed.
pub spec fn adds(before: Passages, after: Passages, excerpts: [Excerpt], revisions: [u32]) -> Bool {
  every word: PageWord {
    (every page, revision in revisions {
      after.uses(revision, word) == before.uses(revision, word) + uses_on(excerpts, page, word)
    })
      and every other: u32 {
        (revisions.size > 0 and revisions[0] <= other <= revisions[revisions.size - 1])
          or after.uses(other, word) == before.uses(other, word)
      }
  }
}
