// Reads a portal's pages, from a file that has a JSON object on each line.
import json { Json }
import ./catalog { Article }
import ./library { Builder, Library }
import ./version { Version }

pub data Page is Json { article: Article, version: Version, title: Text, text: Text }

pub type BadLine { number: Int, problem: Text }

pub BadLine is Shown {
  fn text(self) -> Text { "line {@number}: {@problem}" }
}

pub type Reader {
  builder: Builder = Builder.new(),
  line_number: Int = 0,

  // The line on which each version of each article was read.
  lines: Map<(Text, List<Int>), Int> = Map(),
}

pub fn Reader.new() -> Reader { Reader {} }

pub fn Reader.add_line(edit self, line: [u8]) {
  @line_number += 1
  if line.trim().is_empty() { return }
  page = json.decode<Page>(line) catch e { fail BadLine { number: @line_number, problem: "{e}" } }

  first_line = @lines.get_or_insert((page.article, page.version.numbers), @line_number)
  if first_line != @line_number {
    fail BadLine {
      number: @line_number,
      problem: "version {page.version} of {page.article} is already on line {first_line}",
    }
  }

  @builder.add(page.article, page.version, page.title, page.text)
}

pub fn Reader.finish(take self) -> Library { (take @builder).finish() }
