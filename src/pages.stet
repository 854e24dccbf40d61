// Reads a portal's pages and removals, from a file that has a JSON object on each line.
import json { Json }
import ./catalog { Article }
import ./library { Builder, Library, Page, Removal }
import ./lines { cut_line }
import ./version { Version }

pub type BadLine { number: Int, problem: Text }

pub BadLine is Shown {
  fn text(self) -> Text { "line {@number}: {@problem}" }
}

// How much of the file a core takes at a time.
pub const bundle_bytes = 128 * 1024

pub type ParsedLine = blank | page(Page) | removal(Removal) | bad(Text)

data JsonLine {
  article: Article,
  version: Version,
  title: Text?,
  text: Text?,
  removed: Bool = false,
}

JsonLine is Json { null_is_none = false }

fn parse_line(line: [u8]) -> ParsedLine {
  if line.trim().is_empty() { return :blank }

  fields = json.decode<JsonLine>(line) catch e { return :bad("{e}") }
  JsonLine { article, version, title, text, removed } = take fields
  if removed {
    if title is none and text is none { return :removal(Removal { article, version }) }
    return :bad("a removal can't have a title or a text")
  }

  :page(Page {
    article,
    version,
    title: title else return :bad(`"title": is needed`),
    text: text else return :bad(`"text": is needed`),
  })
}

pub fn parse(bundle: [u8]) -> List<ParsedLine> {
  var parsed = List<ParsedLine>(), unread = bundle
  while not unread.is_empty() {
    (line, rest) = cut_line(unread)
    parsed.push(parse_line(line))
    unread = rest
  }

  parsed
}

// The line on which each version of each article was read, by their numbers in the two other maps.
data Seen {
  lines: Map<(u32, u32), Int> = Map(),
  articles: Map<Text, u32> = Map(),
  versions: Map<List<Int>, u32> = Map(),
}

fn Seen.add(edit self, article: Article, version: Version, line_number: Int) {
  article_number = @articles.get_or_insert(article, u32(@articles.size))
  version_number = @versions.get_or_insert(version.numbers, u32(@versions.size))
  first_line = @lines.get_or_insert((article_number, version_number), line_number)
  if first_line != line_number {
    fail BadLine {
      number: line_number,
      problem: "version {version} of {article} is already on line {first_line}",
    }
  }
}

fn Seen.line_of(self, removal: Removal) -> Int? {
  @lines.get((try @articles.get(removal.article), try @versions.get(removal.version.numbers)))
}

pub type Reader { builder: Builder = Builder.new(), line_number: Int = 0, seen: Seen = Seen {} }
  claim is_numbering(@seen.articles) and is_numbering(@seen.versions)
  claim every key, number in @seen.lines {
    key.0 < @seen.articles.size and key.1 < @seen.versions.size and number <= @line_number
  }

  claim every article: Text {
    every numbers: List<Int> {
      has_version(@builder, article, numbers)
        == (@seen.articles.get(article) is some(a)
          and @seen.versions.get(numbers) is some(v)
          and @seen.lines.has((a, v)))
    }
  }

spec fn is_numbering<K: Key>(numbers: Map<K, u32>) -> Bool {
  every key, number in numbers {
    number < numbers.size and every other, same in numbers { same != number or other == key }
  }
}

spec fn has_version(builder: Builder, article: Text, numbers: List<Int>) -> Bool {
  (any page in builder.pages { page.article == article and page.version.numbers == numbers })
    or any removal in builder.removals {
      removal.article == article and removal.version.numbers == numbers
    }
}

// The lines that it has accepted.
pub spec fn Reader.pages(self) -> [Page] { @builder.pages }
pub spec fn Reader.removals(self) -> [Removal] { @builder.removals }

pub fn Reader.new() -> Reader {
  claim result.pages().is_empty() and result.removals().is_empty()

  Reader {}
}

pub fn Reader.add(edit self, line: ParsedLine) {
  // No good line is refused, and no version of an article is accepted twice.
  claim fails == match line {
    :blank => false
    :bad(_) => true
    :page(page) => has_version(old @builder, page.article, page.version.numbers)
    :removal(removal) => has_version(old @builder, removal.article, removal.version.numbers)
  }

  claim @pages()
    == if succeeds and line is :page(page) {
      (old self).pages() + [page]
    } else {
      (old self).pages()
    }

  claim @removals()
    == if succeeds and line is :removal(removal) {
      (old self).removals() + [removal]
    } else {
      (old self).removals()
    }

  @line_number += 1
  match line {
    :blank => {}
    :bad(problem) => fail BadLine { number: @line_number, problem }
    :page(page) => {
      @seen.add(page.article, page.version, @line_number)
      @builder.add(page)
    }
    :removal(removal) => {
      @seen.add(removal.article, removal.version, @line_number)
      @builder.add_removal(removal)
    }
  }
}

// The articles that have a removal and no page, in the file's order, with the first line of each.
pub fn Reader.strays(self) -> Map<Text, Int> {
  claim every article: Text {
    result.has(article)
      == ((any removal in @removals() { removal.article == article })
        and every page in @pages() { page.article != article })
  }

  var strays = Map<Text, Int>()
  for removal in @builder.removals {
    if not @builder.has_page_of(removal.article) and not strays.has(removal.article) {
      strays[removal.article] = @seen.line_of(removal) else panic("it was seen as it was added")
    }
  }

  strays
}

pub fn Reader.finish(take self) -> Library {
  claim is_permutation(result.pages, @pages()) and result.removals == @removals()

  @seen = Seen {}  // The next step can use its memory.
  (take @builder).finish()
}
