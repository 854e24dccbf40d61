// Runs the real main, and the real Python, on a simulated machine. The tests that do so are in
// end_to_end/, in a file for each subject, and this has the pages and helpers that they share.
import json
import server/scenarios { CommandResult, run_command }

pub const two_articles = """
  \{"article":"fees","version":"1","title":"Fees","text":"Card fees"}
  \{"article":"fees","version":"2","title":"Fees","text":"Bank fees"}
  \{"article":"cards","version":"2","title":"Card","text":"No fees"}
  """

pub const card_and_bank = """
  \{"article":"a","version":"1","title":"","text":"card"}
  \{"article":"b","version":"1","title":"","text":"bank"}
  """

pub fn with_tool(scene: fn()) {
  scenarios.run(main, autostart: false, files: [("pages", two_articles), ("bad", "\n[]")], scene)
}

// These run a command on some pages, which they write to a file named "own".
pub fn search_own(lines: Str, arguments: Str) -> CommandResult {
  scenarios.write_file("own", lines)
  run_command("search own {arguments}")
}

pub fn batch_own(lines: Str, requests: [Str]) -> CommandResult {
  scenarios.write_file("own", lines)
  run_command("batch own", input: requests.join("\n"))
}

pub fn check_own(lines: Str, requests: [Str]) -> CommandResult {
  scenarios.write_file("own", lines)
  run_command("check own", input: requests.join("\n"))
}

pub fn refusal(message: Str) -> CommandResult {
  CommandResult { exit_code: 2, stderr: "top-results: {message}\n" }
}

// Returns each reply's articles and versions, or its error.
pub fn replies(stdout: Str) -> List<Text> {
  stdout.lines().map(line => {
    reply = json.parse(line)
    if reply.at("error").opt_text() is some(error) { return error }
    reply.at("results")
      .items()
      .map(hit => "{hit.at("article").text()} {hit.at("version").text()}")
      .join(", ")
  })
}

// The line for a request on whose scores the search and the original agree.
pub fn agreed(verdict: Str, scores: Str) -> Text {
  `{"verdict":"` + verdict + `","scores":[` + scores + `],"original_scores":[` + scores + "]}\n"
}

pub fn warning(message: Str) -> Text { "top-results: warning: own: {message}\n" }

pub fn no_page(line_number: Int, name: Str) -> Text {
  warning("line {line_number}: {name} has a removal but no page")
}

// There are enough articles for more than ten to have no page.
pub type ArticleNumber = u8 where it < 24
pub type FileLine = blank | page(ArticleNumber) | removal(ArticleNumber)

// Each line has a version of its own.
pub fn file_of(lines: [FileLine]) -> Text {
  List
    .filled_by(lines.size, at => {
      (number, fields) = match lines[at] {
        :blank => return "\n"
        :page(number) => (number, `"title":"","text":"card"}`)
        :removal(number) => (number, `"removed":true}`)
      }

      `{"article":"a` + "{number}\",\"version\":\"{at}\",{fields}\n"
    })
    .join("")
}
