// Writes answers and warnings for a person to read.
import unicode
import ./catalog { Catalog }
import ./comparison { Ranked }
import ./portal { Answer, FullScan, Savings }
import ./quoting
import ./requests { Request }
import ./timelines { ArticleLine }

fn results_table(results: [Ranked], goes_on: Bool) -> Text {
  if results.is_empty() {
    return if goes_on { "No more results.\n" } else { "No page matches.\n" }
  }

  var rows: List<List<Text>> = [["#", "Score", "Article", "Version", "Title"]]
  for at, ranked in results {
    heading = ranked.heading
    article = quoting.shown(heading.article)
    rows.push(["{at + 1}", "{ranked.score}", article, "{heading.version}", heading.title])
  }

  unicode.format_table(rows, [:right, :right])
}

fn mark_lines(catalog: Catalog, marks: [ArticleLine?]) -> Text {
  var text = ""
  for at, mark in marks {
    last = mark else continue
    fate = if last.is_removal { "was removed in" } else { "is superseded by" }
    text.add("#{at + 1} {fate} version {catalog.versions[last.version]}.\n")
  }

  text
}

// This rounds down, so that it only says 100% if no page was scored.
fn percent_skipped(work: Savings) -> Text {
  if work.pages == 0 { return "0.0%" }
  tenths = (work.pages - work.pages_scored) * 1000 / work.pages
  "{tenths / 10}.{tenths % 10}%"
}

fn work_line(work: Savings) -> Text {
  pages = "{work.pages_scored.with_commas()} of {work.pages.with_noun("page", "pages")}"
  blocks = "{work.blocks_opened.with_commas()} of {work.blocks.with_noun("block", "blocks")}"
  "Work saved: {percent_skipped(work)}. Scored {pages}, and opened {blocks}.\n"
}

fn comparison_lines(full_scan: FullScan, search_took: Duration, goes_on: Bool) -> Text {
  times = "It took {full_scan.took}, and the search took {search_took}."
  match full_scan.verdict {
    :identical => "Full scan: same scores, same pages. {times}\n"
    :ties_differ => "Full scan: same scores, but tied articles differ. {times}\n"
    :mismatch =>
      "Full scan: MISMATCH. {times} It found:\n{results_table(full_scan.results, goes_on)}"
  }
}

const strays_listed = 10

// Takes the articles that have a removal and no page, with their first lines' numbers.
pub fn stray_warnings(strays: Map<Text, Int>) -> List<Text> {
  var warnings = List<Text>()
  for article, line_number in strays {
    if warnings.size == strays_listed {
      warnings.push("and {strays.size - strays_listed} more with a removal but no page")
      break
    }

    warnings.push("line {line_number}: {quoting.shown(article)} has a removal but no page")
  }

  warnings
}

pub fn as_text(catalog: Catalog, request: Request, results: [Ranked], answer: Answer) -> Text {
  goes_on = request.after is not none
  var text = results_table(results, goes_on)
  text.add("{mark_lines(catalog, answer.marks)}\n{work_line(answer.work)}")
  if answer.full_scan is some(full_scan) {
    text.add(comparison_lines(full_scan, answer.took, goes_on))
  }

  text
}
