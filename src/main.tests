// Runs the real main, and the real Python, on a simulated machine. The tests that do so are in
// end_to_end/, in a file for each subject, and this has the pages and helpers that they share.
import io
import json
import sim
import server/scenarios { CommandResult, run_command, start_command }
import ./pages
import ./ranker { Hit, Scan, TunedPython, Vocabulary }

pub const two_articles = """
  \{"article":"fees","version":"1","title":"Fees","text":"Card fees"}
  \{"article":"fees","version":"2","title":"Fees","text":"Bank fees"}
  \{"article":"cards","version":"2","title":"Card","text":"No fees"}
  """

pub const card_and_bank = """
  \{"article":"a","version":"1","title":"","text":"card"}
  \{"article":"b","version":"1","title":"","text":"bank"}
  """

pub fn with_tool(scene: fn()) {
  scenarios.run(main, autostart: false, files: [("pages", two_articles), ("bad", "\n[]")], scene)
}

// These run a command on some pages, which they write to a file named "own".
pub fn search_own(lines: Str, arguments: Str) -> CommandResult {
  scenarios.write_file("own", lines)
  run_command("search own {arguments}")
}

pub fn batch_own(lines: Str, requests: [Str]) -> CommandResult {
  scenarios.write_file("own", lines)
  run_command("batch own", input: requests.join("\n"))
}

pub fn check_own(lines: Str, requests: [Str]) -> CommandResult {
  scenarios.write_file("own", lines)
  run_command("check own", input: requests.join("\n"))
}

pub fn refusal(message: Str) -> CommandResult {
  CommandResult { exit_code: 2, stderr: "top-results: {message}\n" }
}

// Returns each reply's articles and versions, or its error.
pub fn replies(stdout: Str) -> List<Text> {
  stdout.lines().map(line => {
    reply = json.parse(line)
    if reply.at("error").opt_text() is some(error) { return error }
    reply.at("results")
      .items()
      .map(hit => "{hit.at("article").text()} {hit.at("version").text()}")
      .join(", ")
  })
}

// The line for a request on whose scores the search and the original agree.
pub fn agreed(verdict: Str, scores: Str) -> Text {
  `{"verdict":"` + verdict + `","scores":[` + scores + `],"original_scores":[` + scores + "]}\n"
}

pub fn warning(message: Str) -> Text { "top-results: warning: own: {message}\n" }

pub fn no_page(line_number: Int, name: Str) -> Text {
  warning("line {line_number}: {name} has a removal but no page")
}

// There are enough articles for more than ten to have no page.
pub type ArticleNumber = u8 where it < 24
pub type FileLine = blank | page(ArticleNumber) | removal(ArticleNumber)

// Each line has a version of its own.
pub fn file_of(lines: [FileLine]) -> Text {
  List
    .filled_by(lines.size, at => {
      (number, fields) = match lines[at] {
        :blank => return "\n"
        :page(number) => (number, `"title":"","text":"card"}`)
        :removal(number) => (number, `"removed":true}`)
      }

      `{"article":"a` + "{number}\",\"version\":\"{at}\",{fields}\n"
    })
    .join("")
}

test "a search shows its results and the work saved" with scenarios {
  with_tool(() => {
    stdout = """
      #  Score  Article  Version  Title
      1     88  cards    2        Card
      2     71  fees     1        Fees
      #2 is superseded by version 2.

      Work saved: 0.0%. Scored 3 of 3 pages, and opened 1 of 1 block.

      """
    expect run_command("search pages card fees --no-compare") == CommandResult { stdout }
  })
}

test "it's compared with the full scan" with scenarios {
  with_tool(() => {
    result = run_command("search pages card fees")
    expect result.exit_code == 0
    expect result.stdout.lines()[6].starts_with("Full scan: same scores, same pages. It took ")
  })
}

test "a tie that the full scan breaks another way is reported, and isn't a failure" with scenarios {
  TunedPython.full_scan.answer_next(Scan {
    hits: [Hit { page: 2, score: 74 }],
    left_out: [Hit { page: 0, score: 74 }],
  })

  with_tool(() => {
    result = run_command("search pages card -n 1")
    expect result.exit_code == 0
    expect result.stdout.contains("Full scan: same scores, but tied articles differ.")
  })
}

test "a mismatch is shown, and has its own exit code" with scenarios {
  TunedPython.full_scan.answer_next(Scan { hits: [Hit { page: 0, score: 75 }] })
  with_tool(() => {
    result = run_command("search pages card -n 1")
    expect result.exit_code == 1 and result.stdout.contains("Full scan: MISMATCH.")
    expect result.stdout.lines().last() == "1     75  cards    2        Card"
    expect result.stderr == "top-results: the search and the full scan disagree\n"
  })
}

test "a failure in Python isn't taken for an answer" with scenarios {
  TunedPython.full_scan.answer_next(LibraryError { message: "MemoryError" })
  with_tool(() => {
    expect run_command("search pages card")
      == CommandResult { exit_code: 4, stderr: "top-results: the old ranker failed: MemoryError\n" }
  })
}

test "options choose the range and the number of results" with scenarios {
  with_tool(() => {
    expect run_command("search pages card --to 1").stdout.lines()[1..3]
      == ["1     48  fees     1        Fees", ""]
    expect run_command("search pages card --from 2").stdout.lines()[1..3]
      == ["1     74  cards    2        Card", ""]
    expect run_command("search pages card -n 1").stdout.lines()[1..3]
      == ["1     74  cards    2        Card", ""]
    expect run_command("search pages card --from 3").stdout.starts_with("No page matches.\n")
  })
}

test "bad input is refused" with scenarios {
  with_tool(() => {
    expect run_command("search nothing card") == refusal(`"nothing": no such file or folder`)
    expect run_command("search bad card") == refusal("bad: line 2: must be an object")
  })
}

test "the first bad page is the one that's reported, however many cores read them" with scenarios {
  gap = " ".repeat(pages.bundle_bytes) + "\n"
  with_tool(() => {
    expect search_own("{two_articles}\n{gap}{two_articles}\n{gap}[]", "card")
      == refusal("own: line 5: version 1 of fees is already on line 1")
  })
}

test "a bad command line is refused" with scenarios {
  (options, message) = each(
    ("card --from 2.10 --to 2.9", "--from is after --to"),
    ("card --to latest", "must be a version"),
    ("card -n 0", "at least 1"),
    ("", "WORDS"),
  )
  with_tool(() => {
    result = run_command("search pages {options}")
    expect result.exit_code == 2 and result.stdout == "" and result.stderr.contains(message)
  })
}

test "output that's lost is reported" with scenarios {
  with_tool(() => {
    process = start_command("search pages card")
    process.close_output()
    expect process.wait_for_exit(1m) == 3
  })
}

test "a batch replies to every line, each with its own range, and goes on past a bad one"
    with scenarios {
  input = [`{"query":"fees","to":"1"}`, `{"query":"fees","top":0}`, `{"query":"fees"}`].join("\n")
  with_tool(() => {
    result = run_command("batch pages", input: input)
    expect replies(result.stdout) == ["fees 1", `"top": must be at least 1`, "fees 2, cards 2"]
    expect result.exit_code == 2 and result.stderr == "top-results: refused 1 request\n"
    expect run_command("batch pages", input: "") == CommandResult {}
  })
}

test "a mismatch anywhere in a batch decides its exit code" with scenarios {
  TunedPython.full_scan.answer_next(Scan { hits: [] })
  with_tool(() => {
    result =
      run_command("batch pages", input: [`{"query":"fees"}`, "?", `{"query":"fees"}`].join("\n"))
    expect result.exit_code == 1 and result.stdout.lines().size == 3
    expect result.stdout.count(`"mismatch"`) == 1 and result.stdout.count(`"identical"`) == 1
  })
}

test "a batch's mismatch has the full scan's scores, and not the search's" with scenarios {
  TunedPython.full_scan.answer_next(Scan { hits: [Hit { page: 0, score: 75 }] })
  with_tool(() => {
    result = run_command("batch pages", input: `{"query":"card"}`)
    expect result.stdout.contains(`"full_scan":{"verdict":"mismatch","scores":[75],`)
  })
}

test "a long batch is answered in order, by several cores at once" with scenarios {
  // The padding makes several bundles out of a few lines.
  lines = [`{"query":"bank"}`, `{"query":"no"}`, `{"query":"card","compare":false}`, `{}`]
  input = (lines.join("\n") + " ".repeat(5000) + "\r\n").repeat(30)
  expected: List<Text> = ["fees 2", "cards 2", "cards 2, fees 1", `"query": is needed`]
  with_tool(() => {
    result = run_command("batch pages", input: input)
    expect replies(result.stdout) == expected.repeat(30)
    expect result.stderr == "top-results: refused 30 requests\n"
  })
}

test "the replies before a failure in Python are still printed" with scenarios {
  TunedPython.full_scan.answer_next(LibraryError { message: "MemoryError" })
  input = [`{"query":"bank","compare":false}`, `{"query":"no"}`, `{"query":"no"}`].join("\n")
  with_tool(() => {
    result = run_command("batch pages", input: input)
    expect result.exit_code == 4 and replies(result.stdout) == ["fees 2"]
  })
}

test "a line is answered without waiting for the next, or for the rest of it" with scenarios {
  with_tool(() => {
    process = start_command("batch pages")
    process.type_text(`{"query":"bank"}` + "\n" + `{"query"`)
    expect scenarios.becomes_true(1s, () => replies(process.stdout()) == ["fees 2"])

    process.type_text(`:"no"}` + "\n")
    expect scenarios.becomes_true(1s, () => replies(process.stdout()) == ["fees 2", "cards 2"])

    process.close_input()
    expect process.wait_for_exit(1m) == 0
  })
}

test "a page that lacks the word isn't passed off as a tie" with scenarios {
  // The words are the wrong way round, so the index has each on the other's page.
  TunedPython.vocabulary.answer_next(Vocabulary {
    words: ["bank", "card"],
    uses: [1, 3],
    use_starts: [0, 1, 2],
    length_classes: [0, 0],
    class_count: 1,
  })

  with_tool(() => {
    result = search_own(card_and_bank, "card -n 1")
    expect result.stdout.lines()[1].starts_with("1     70  b ")
    expect result.stdout.contains("Full scan: MISMATCH.") and result.exit_code == 1
  })
}

test "a bad removal stops the run" with scenarios {
  removal = `{"article":"fees","version":"v2","removed":true}`
  page = `{"article":"fees","version":"2.0","title":"Fees","text":"Card fees"}`
  both = `{"article":"fees","version":"2","title":"Fees","text":"Card fees","removed":true}`
  with_tool(() => {
    expect search_own("{removal}\n{page}", "card")
      == refusal("own: line 2: version 2.0 of fees is already on line 1")

    expect batch_own("{page.replace("2.0", "1")}\n{both}", [`{"query":"card"}`])
      == refusal("own: line 2: a removal can't have a title or a text")
  })
}

test "every command warns of a misspelled removal, and answers as it would without it"
    with scenarios {
  command = each("search own card --current --no-compare", "batch own", "check own")
  (name, shown) = each(("api/Charges", "api/Charges"), ("api/charges ", `"api/charges "`))
  page = `{"article":"api/charges","version":"1","title":"Charges","text":"charge a card"}`
  removal = `{"article":"` + name + `","version":"2","removed":true}`
  input = if command == "check own" { `{"query":"card","current":true}` } else { "" }
  with_tool(() => {
    scenarios.write_file("own", page)
    without = run_command(command, input: input)
    expect without.exit_code == 0 and without.stderr == ""

    scenarios.write_file("own", "{page}\n{removal}")
    expect run_command(command, input: input)
      == CommandResult { ..without, stderr: no_page(2, shown) }
  })
}

fn warnings_for(lines: [FileLine]) -> Text {
  var all = List<Text>()
  for at, line in lines {
    if line is :removal(number) and not lines.has(:page(number)) and not lines[..at].has(line) {
      all.push(no_page(at + 1, "a{number}"))
    }
  }

  if all.size <= 10 { return all.join("") }
  all[..10].join("") + warning("and {all.size - 10} more with a removal but no page")
}

test "every removal is of an article with a page, or is warned of before any answer" (
  drawn: List<FileLine>,
  more: ArticleNumber,
) with scenarios {
  lines = drawn + List.filled_by(more, at => FileLine.removal(u8(23 - at)))
  with_tool(() => {
    scenarios.write_file("own", file_of(lines))
    process = start_command("batch own")
    expect scenarios.becomes_true(1s, () => process.stderr() == warnings_for(lines))

    process.type_text(`{"query":"card"}`)
    process.close_input()
    expect process.wait_for_exit(1m) == 0 and process.stderr() == warnings_for(lines)
  })
}

// Two articles with this word, far enough apart to be read separately.
fn far_apart(word: Str) -> Text {
  [card_and_bank.lines()[0], " ".repeat(pages.bundle_bytes), card_and_bank.lines()[1]].join("\n")
    .replace("card", word)
    .replace("bank", word)
}

// Searches the old pages for their word, and makes a change just before this file operation.
fn search_during(operation: Int, change: concurrent fn()) -> CommandResult {
  scenarios.write_file("own", far_apart("old"))
  scenarios.wait(1s)  // So the change has a later time.
  (result, changed) = sim.pause_at_file_operation(
    operation,
    1m,
    () => run_command("search own old --no-compare"),
    _ => change(),
  )

  if operation == last_operation { expect changed is none }  // So no operation was left out.
  result
}

const last_operation = 20

test "a file that's overwritten while it's being read never gives a mixture" with scenarios {
  operation = each(1..=last_operation)
  rewritten =
    each(far_apart("new"), far_apart("newer"), far_apart("n"), far_apart("new").replace("}", "]"))
  with_tool(() => {
    result = search_during(operation, () => scenarios.write_file("own", rewritten))
    expect result == search_own(far_apart("old"), "old --no-compare")
      or result == search_own(rewritten, "old --no-compare")
      or result == refusal("own: changed while it was being read")
  })
}

test "a file that's renamed into place meanwhile gives the old pages or the new" with scenarios {
  operation = each(1..=last_operation)
  with_tool(() => {
    scenarios.write_file("next", far_apart("new"))
    result = search_during(operation, () => io.rename("next", "own"))
    expect result.exit_code == 0
    expect result == search_own(far_apart("old"), "old --no-compare")
      or result == search_own(far_apart("new"), "old --no-compare")
  })
}
