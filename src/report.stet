// Writes an answer for a person to read.
import unicode
import ./portal { Answer, Ranked, Savings }

fn results_table(results: [Ranked]) -> Text {
  if results.is_empty() { return "No page matches.\n" }

  var rows: List<List<Text>> = [["#", "Score", "Article", "Version", "Title"]]
  for at, ranked in results {
    heading = ranked.heading
    rows.push(["{at + 1}", "{ranked.score}", heading.article, "{heading.version}", heading.title])
  }

  unicode.format_table(rows, [:right, :right])
}

// This rounds down, so that it only says 100% if no page was scored.
fn percent_skipped(work: Savings) -> Text {
  if work.pages == 0 { return "0.0%" }
  tenths = (work.pages - work.pages_scored) * 1000 / work.pages
  "{tenths / 10}.{tenths % 10}%"
}

fn work_line(work: Savings) -> Text {
  pages = "{work.pages_scored.with_commas()} of {work.pages.with_noun("page", "pages")}"
  blocks = "{work.blocks_opened.with_commas()} of {work.blocks.with_noun("block", "blocks")}"
  "Work saved: {percent_skipped(work)}. Scored {pages}, and opened {blocks}.\n"
}

pub fn as_text(answer: Answer) -> Text {
  "{results_table(answer.results)}\n{work_line(answer.work)}"
}
