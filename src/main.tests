// Runs the real main, and the real Python, on a simulated machine. The tests that do so are in
// end_to_end/, in a file for each subject, and this has the pages and helpers that they share.
import json
import server/scenarios { CommandResult, run_command, start_command }
import ./ranker { Hit, Scan, TunedPython, Vocabulary }

pub const two_articles = """
  \{"article":"fees","version":"1","title":"Fees","text":"Card fees"}
  \{"article":"fees","version":"2","title":"Fees","text":"Bank fees"}
  \{"article":"cards","version":"2","title":"Card","text":"No fees"}
  """

pub const card_and_bank = """
  \{"article":"a","version":"1","title":"","text":"card"}
  \{"article":"b","version":"1","title":"","text":"bank"}
  """

pub fn with_tool(scene: fn()) {
  scenarios.run(main, autostart: false, files: [("pages", two_articles), ("bad", "\n[]")], scene)
}

// These run a command on some pages, which they write to a file named "own".
pub fn search_own(lines: Str, arguments: Str) -> CommandResult {
  scenarios.write_file("own", lines)
  run_command("search own {arguments}")
}

pub fn batch_own(lines: Str, requests: [Str]) -> CommandResult {
  scenarios.write_file("own", lines)
  run_command("batch own", input: requests.join("\n"))
}

pub fn check_own(lines: Str, requests: [Str]) -> CommandResult {
  scenarios.write_file("own", lines)
  run_command("check own", input: requests.join("\n"))
}

pub fn refusal(message: Str) -> CommandResult {
  CommandResult { exit_code: 2, stderr: "top-results: {message}\n" }
}

// Returns each reply's articles and versions, or its error.
pub fn replies(stdout: Str) -> List<Text> {
  stdout.lines().map(line => {
    reply = json.parse(line)
    if reply.at("error").opt_text() is some(error) { return error }
    reply.at("results")
      .items()
      .map(hit => "{hit.at("article").text()} {hit.at("version").text()}")
      .join(", ")
  })
}

// The line for a request on whose scores the search and the original agree.
pub fn agreed(verdict: Str, scores: Str) -> Text {
  `{"verdict":"` + verdict + `","scores":[` + scores + `],"original_scores":[` + scores + "]}\n"
}

pub fn warning(message: Str) -> Text { "top-results: warning: own: {message}\n" }

pub fn no_page(line_number: Int, name: Str) -> Text {
  warning("line {line_number}: {name} has a removal but no page")
}

// There are enough articles for more than ten to have no page.
pub type ArticleNumber = u8 where it < 24
pub type FileLine = blank | page(ArticleNumber) | removal(ArticleNumber)

// Each line has a version of its own.
pub fn file_of(lines: [FileLine]) -> Text {
  List
    .filled_by(lines.size, at => {
      (number, fields) = match lines[at] {
        :blank => return "\n"
        :page(number) => (number, `"title":"","text":"card"}`)
        :removal(number) => (number, `"removed":true}`)
      }

      `{"article":"a` + "{number}\",\"version\":\"{at}\",{fields}\n"
    })
    .join("")
}

test "a search shows its results and the work saved" with scenarios {
  with_tool(() => {
    stdout = """
      #  Score  Article  Version  Title
      1     88  cards    2        Card
      2     71  fees     1        Fees
      #2 is superseded by version 2.

      Work saved: 0.0%. Scored 3 of 3 pages, and opened 1 of 1 block.

      """
    expect run_command("search pages card fees --no-compare") == CommandResult { stdout }
  })
}

test "it's compared with the full scan" with scenarios {
  with_tool(() => {
    result = run_command("search pages card fees")
    expect result.exit_code == 0
    expect result.stdout.lines()[6].starts_with("Full scan: same scores, same pages. It took ")
  })
}

test "a tie that the full scan breaks another way is reported, and isn't a failure" with scenarios {
  TunedPython.full_scan.answer_next(Scan {
    hits: [Hit { page: 2, score: 74 }],
    left_out: [Hit { page: 0, score: 74 }],
  })

  with_tool(() => {
    result = run_command("search pages card -n 1")
    expect result.exit_code == 0
    expect result.stdout.contains("Full scan: same scores, but tied articles differ.")
  })
}

test "a mismatch is shown, and has its own exit code" with scenarios {
  TunedPython.full_scan.answer_next(Scan { hits: [Hit { page: 0, score: 75 }] })
  with_tool(() => {
    result = run_command("search pages card -n 1")
    expect result.exit_code == 1 and result.stdout.contains("Full scan: MISMATCH.")
    expect result.stdout.lines().last() == "1     75  cards    2        Card"
    expect result.stderr == "top-results: the search and the full scan disagree\n"
  })
}

test "a failure in Python isn't taken for an answer" with scenarios {
  TunedPython.full_scan.answer_next(LibraryError { message: "MemoryError" })
  with_tool(() => {
    expect run_command("search pages card")
      == CommandResult { exit_code: 4, stderr: "top-results: the old ranker failed: MemoryError\n" }
  })
}

test "options choose the range and the number of results" with scenarios {
  with_tool(() => {
    expect run_command("search pages card --to 1").stdout.lines()[1..3]
      == ["1     48  fees     1        Fees", ""]
    expect run_command("search pages card --from 2").stdout.lines()[1..3]
      == ["1     74  cards    2        Card", ""]
    expect run_command("search pages card -n 1").stdout.lines()[1..3]
      == ["1     74  cards    2        Card", ""]
    expect run_command("search pages card --from 3").stdout.starts_with("No page matches.\n")
  })
}

test "a bad command line is refused" with scenarios {
  (options, message) = each(
    ("card --from 2.10 --to 2.9", "--from is after --to"),
    ("card --to latest", "must be a version"),
    ("card -n 0", "at least 1"),
    ("", "WORDS"),
  )
  with_tool(() => {
    result = run_command("search pages {options}")
    expect result.exit_code == 2 and result.stdout == "" and result.stderr.contains(message)
  })
}

test "output that's lost is reported" with scenarios {
  with_tool(() => {
    process = start_command("search pages card")
    process.close_output()
    expect process.wait_for_exit(1m) == 3
  })
}

test "a batch replies to every line, each with its own range, and goes on past a bad one"
    with scenarios {
  input = [`{"query":"fees","to":"1"}`, `{"query":"fees","top":0}`, `{"query":"fees"}`].join("\n")
  with_tool(() => {
    result = run_command("batch pages", input: input)
    expect replies(result.stdout) == ["fees 1", `"top": must be at least 1`, "fees 2, cards 2"]
    expect result.exit_code == 2 and result.stderr == "top-results: refused 1 request\n"
    expect run_command("batch pages", input: "") == CommandResult {}
  })
}

test "a mismatch anywhere in a batch decides its exit code" with scenarios {
  TunedPython.full_scan.answer_next(Scan { hits: [] })
  with_tool(() => {
    result =
      run_command("batch pages", input: [`{"query":"fees"}`, "?", `{"query":"fees"}`].join("\n"))
    expect result.exit_code == 1 and result.stdout.lines().size == 3
    expect result.stdout.count(`"mismatch"`) == 1 and result.stdout.count(`"identical"`) == 1
  })
}

test "a batch's mismatch has the full scan's scores, and not the search's" with scenarios {
  TunedPython.full_scan.answer_next(Scan { hits: [Hit { page: 0, score: 75 }] })
  with_tool(() => {
    result = run_command("batch pages", input: `{"query":"card"}`)
    expect result.stdout.contains(`"full_scan":{"verdict":"mismatch","scores":[75],`)
  })
}

test "a long batch is answered in order, by several cores at once" with scenarios {
  // The padding makes several bundles out of a few lines.
  lines = [`{"query":"bank"}`, `{"query":"no"}`, `{"query":"card","compare":false}`, `{}`]
  input = (lines.join("\n") + " ".repeat(5000) + "\r\n").repeat(30)
  expected: List<Text> = ["fees 2", "cards 2", "cards 2, fees 1", `"query": is needed`]
  with_tool(() => {
    result = run_command("batch pages", input: input)
    expect replies(result.stdout) == expected.repeat(30)
    expect result.stderr == "top-results: refused 30 requests\n"
  })
}

test "the replies before a failure in Python are still printed" with scenarios {
  TunedPython.full_scan.answer_next(LibraryError { message: "MemoryError" })
  input = [`{"query":"bank","compare":false}`, `{"query":"no"}`, `{"query":"no"}`].join("\n")
  with_tool(() => {
    result = run_command("batch pages", input: input)
    expect result.exit_code == 4 and replies(result.stdout) == ["fees 2"]
  })
}

test "a line is answered without waiting for the next, or for the rest of it" with scenarios {
  with_tool(() => {
    process = start_command("batch pages")
    process.type_text(`{"query":"bank"}` + "\n" + `{"query"`)
    expect scenarios.becomes_true(1s, () => replies(process.stdout()) == ["fees 2"])

    process.type_text(`:"no"}` + "\n")
    expect scenarios.becomes_true(1s, () => replies(process.stdout()) == ["fees 2", "cards 2"])

    process.close_input()
    expect process.wait_for_exit(1m) == 0
  })
}

test "a page that lacks the word isn't passed off as a tie" with scenarios {
  // The words are the wrong way round, so the index has each on the other's page.
  TunedPython.vocabulary.answer_next(Vocabulary {
    words: ["bank", "card"],
    uses: [1, 3],
    use_starts: [0, 1, 2],
    length_classes: [0, 0],
    class_count: 1,
  })

  with_tool(() => {
    result = search_own(card_and_bank, "card -n 1")
    expect result.stdout.lines()[1].starts_with("1     70  b ")
    expect result.stdout.contains("Full scan: MISMATCH.") and result.exit_code == 1
  })
}
