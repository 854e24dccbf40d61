// Reads a portal's pages, from a file that has a JSON object on each line.
import json
import ./library { Builder, Library, Page }
import ./lines { cut_line }

pub type BadLine { number: Int, problem: Text }

pub BadLine is Shown {
  fn text(self) -> Text { "line {@number}: {@problem}" }
}

// How much of the file a core takes at a time.
pub const bundle_bytes = 128 * 1024

pub type Line = blank | page(Page) | bad(Text)

fn parse_line(line: [u8]) -> Line {
  if line.trim().is_empty() { return :blank }
  :page(json.decode<Page>(line) catch e { return :bad("{e}") })
}

pub fn parse(bundle: [u8]) -> List<Line> {
  var parsed = List<Line>(), unread = bundle
  while not unread.is_empty() {
    (line, rest) = cut_line(unread)
    parsed.push(parse_line(line))
    unread = rest
  }

  parsed
}

pub type Reader {
  builder: Builder = Builder.new(),
  line_number: Int = 0,

  // The line on which each version of each article was read, by their numbers in the two other
  // maps.
  lines: Map<(u32, u32), Int> = Map(),
  articles: Map<Text, u32> = Map(),
  versions: Map<List<Int>, u32> = Map(),
}
  claim is_numbering(@articles) and is_numbering(@versions)
  claim every key, number in @lines {
    key.0 < @articles.size and key.1 < @versions.size and number <= @line_number
  }

  claim every article: Text {
    every numbers: List<Int> {
      has_version(@builder.pages, article, numbers)
        == (@articles.get(article) is some(a)
          and @versions.get(numbers) is some(v)
          and @lines.has((a, v)))
    }
  }

spec fn is_numbering<K: Key>(numbers: Map<K, u32>) -> Bool {
  every key, number in numbers {
    number < numbers.size and every other, same in numbers { same != number or other == key }
  }
}

spec fn has_version(pages: [Page], article: Text, numbers: List<Int>) -> Bool {
  any page in pages { page.article == article and page.version.numbers == numbers }
}

// The pages that it has accepted.
pub spec fn Reader.pages(self) -> [Page] { @builder.pages }

pub fn Reader.new() -> Reader {
  claim result.pages().is_empty()

  Reader {}
}

pub fn Reader.add(edit self, line: Line) {
  // No good page is refused, and no version of an article is accepted twice.
  claim fails == match line {
    :blank => false
    :bad(_) => true
    :page(page) => has_version((old self).pages(), page.article, page.version.numbers)
  }

  claim @pages()
    == if succeeds and line is :page(page) {
      (old self).pages() + [page]
    } else {
      (old self).pages()
    }

  @line_number += 1
  if line is :bad(problem) { fail BadLine { number: @line_number, problem } }
  :page(page) = line else return

  article = @articles.get_or_insert(page.article, u32(@articles.size))
  version = @versions.get_or_insert(page.version.numbers, u32(@versions.size))
  first_line = @lines.get_or_insert((article, version), @line_number)
  if first_line != @line_number {
    fail BadLine {
      number: @line_number,
      problem: "version {page.version} of {page.article} is already on line {first_line}",
    }
  }

  @builder.add(page)
}

pub fn Reader.finish(take self) -> Library {
  claim is_permutation(result.pages, @pages())

  @lines = Map()  // The next step can use its memory.
  (take @builder).finish()
}
