// The check command. Its current searches, bookmarks and limit on a query are tested with those
// subjects, in the files beside this one.
import glue { LibraryError }
import json
import server/scenarios { CommandResult, run_command }
import ../main {
  FileLine, agreed, card_and_bank, check_own, file_of, no_page, refusal, two_articles, with_tool,
}
import ../pages
import ../ranker { Hit, OriginalPython, Scan, TunedPython }

test "a check compares every request with the original, and not with the tuned ranker"
    with scenarios {
  requests = [
    `{"query":"card"}`,
    `{"query":"card fees","to":"1","compare":false}`,
    `{"query":"nothing"}`,
  ]
  with_tool(() => {
    stdout = agreed("identical", "74,48") + agreed("identical", "71") + agreed("identical", "")
    expect check_own(two_articles, requests) == CommandResult { stdout }
    expect check_own(card_and_bank, [`{"query":"card","top":1}`])
      == CommandResult { stdout: agreed("identical", "70") }
  })

  expect TunedPython.full_scan never called
}

test "a check passes true ties, which the original breaks by the file's order" with scenarios {
  lines = [
    `{"article":"b","version":"2","title":"Pay","text":"by card"}`,
    `{"article":"a","version":"1","title":"Pay","text":"by card"}`,
    `{"article":"d","version":"1","title":"Bank","text":"by wire"}`,
    `{"article":"c","version":"1","title":"Bank","text":"by wire"}`,
  ].join("\n")
  requests = [
    `{"query":"card","top":1}`,
    `{"query":"card"}`,
    `{"query":"card","top":1,"to":"1"}`,
    `{"query":"wire","top":1}`,
  ]
  stdout = agreed("ties_differ", "70")
    + agreed("ties_differ", "70,70")
    + agreed("identical", "70")
    + agreed("ties_differ", "70")
  with_tool(() => {
    expect check_own(lines, requests) == CommandResult { stdout }
  })
}

test "a check takes any text, and goes on past a bad request" with scenarios {
  lines = [
    `{"article":"api/refunds","version":"2.10","title":"Refunds",`
      + `"text":"Straße payment_intent refund refund"}`,
    `{"article":"api/refunds","version":"2.9","title":"Refunds",`
      + `"text":"Straße payment_intents refund"}`,
    `{"article":"guides/\ufb01les","version":"v3","title":"Upload a \ufb01le",`
      + `"text":"café\nreceipt for a refund"}`,
    `{"article":"empty","version":"1","title":"","text":""}`,
  ].join("\n")
  requests = [
    `{"query":"STRASSE intent"}`,
    `{"query":"intent","to":"2.9"}`,
    `{"query":"x","top":0}`,
    `{"query":"file cafe\u0301 refund","from":"2.10"}`,
  ]
  stdout = agreed("identical", "183")
    + agreed("identical", "")
    + `{"error":"\"top\": must be at least 1"}`
    + "\n"
    + agreed("identical", "272,48")
  with_tool(() => {
    expect check_own(lines, requests) == CommandResult { ..refusal("refused 1 request"), stdout }
  })
}

test "a check passes scores that don't fit in 16 bits" with scenarios {
  letters = "abcdefghijklmnopqrstuvwxyz".char_list()
  codes = letters.flat_map(first => letters.map(second => "{first}{second}")).join(" ")
  lines = """
    \{"article":"codes","version":"1","title":"{codes}","text":""}
    \{"article":"codes","version":"2","title":"Codes","text":"aa ab"}
    \{"article":"fees","version":"1","title":"Fees","text":"Card fees aa"}

    """
  other = `{"article":"other/#","version":"1","title":"Other","text":"Nothing here"}`
  others = List.filled_by(5, number => other.replace("#", "{number}")).join("\n")
  requests = ["", `,"current":true`, `,"after":{"score":76979,"article":"codes"}`]
    .map(options => "\{\"query\":\"{codes}\"{options}}")
    .join("\n")
  stdout = ["76979,158", "372,158", "158"].map(scores => agreed("identical", scores)).join("")
  with_tool(() => {
    expect check_own(lines + others, [requests]) == CommandResult { stdout }
  })
}

test "a check passes a changelog that gains a line in each version" with scenarios {
  changelog = List.filled_by(6, at => {
    text = List.filled_by(at + 1, item => "fixed added item{item}").join("\n")
    page = json.object().put("article", "changelog").put("version", "{at + 1}")
    page.put("title", "Changelog").put("text", text).finish()
  })

  others = """
    \{"article":"fees","version":"1","title":"Fees","text":"We added a fee"}
    \{"article":"keys","version":"1","title":"Keys","text":"Keep your key secret"}
    \{"article":"fees","version":"4","removed":true}
    """
  requests = [
    `{"query":"fixed added"}`,
    `{"query":"item2 added","to":"3","current":true}`,
    `{"query":"added","from":"2","to":"5"}`,
    `{"query":"added","current":true}`,
  ]
  stdout = ["86,22", "99,22", "31", "31"].map(scores => agreed("identical", scores)).join("")
  with_tool(() => {
    expect check_own("{changelog.join("\n")}\n{others}", requests) == CommandResult { stdout }
  })
}

test "a long check keeps the order of its pages and requests, on several cores" with scenarios {
  gap = " ".repeat(pages.bundle_bytes)
  (first, second) = (card_and_bank.lines()[0], card_and_bank.lines()[1])
  lines = [second, gap, gap, first].join("\n")
  requests = [`{"query":"card bank"}`, `{"query":"bank"}` + " ".repeat(5000)].join("\n")
  with_tool(() => {
    expect check_own(lines, List.filled(20, requests[..])) == CommandResult {
      stdout: (agreed("ties_differ", "70,70") + agreed("identical", "70")).repeat(20),
    }
  })
}

test "a check refuses bad pages as a batch does" with scenarios {
  file = each("nothing", "bad", "twice")
  with_tool(() => {
    scenarios.write_file("twice", "{two_articles}\n{two_articles}")
    result = run_command("check {file}")
    expect result.exit_code == 2 and result == run_command("batch {file}")
  })
}

test "a mismatch anywhere in a check decides its exit code" with scenarios {
  OriginalPython.full_scan.answer_next(Scan { hits: [Hit { page: 1, score: 98 }] })
  with_tool(() => {
    expect check_own(two_articles, [`{"query":"bank"}`, `{}`, `{"query":"bank"}`])
      == CommandResult {
        exit_code: 1,
        stdout: `{"verdict":"mismatch","scores":[99],"original_scores":[98]}`
          + "\n"
          + `{"error":"\"query\": is needed"}`
          + "\n"
          + agreed("identical", "99"),
        stderr: "top-results: the search and the full scan disagree\n",
      }
  })
}

test "a failure in the original isn't taken for a verdict" with scenarios {
  OriginalPython.full_scan.answer_next(LibraryError { message: "MemoryError" })
  with_tool(() => {
    expect check_own(two_articles, [`{"query":"bank"}`])
      == CommandResult { exit_code: 4, stderr: "top-results: the old ranker failed: MemoryError\n" }
  })
}

test "a check with no requests or no pages says which is missing, and doesn't pass" with scenarios {
  request = `{"query":"card"}`
  removal = `{"article":"a","version":"1","removed":true}`
  no_pages = refusal("nothing to check: there are no pages")
  with_tool(() => {
    expect check_own(two_articles, []) == refusal("nothing to check: there are no requests")
    expect check_own("", [request]) == no_pages
    expect check_own(removal, [request])
      == CommandResult { ..no_pages, stderr: no_page(1, "a") + no_pages.stderr }
    expect check_own("", []) == refusal("nothing to check: there are no pages and no requests")
  })
}

table LogPiece | text: Str {
  blank        | "\n"
  mark         | "\u{feff}"
  bad          | "\{}\n"
  good         | "\{\"query\":\"card\",\"compare\":false}\n"
}

test "a check passes just when it has compared all of some requests on some pages" (
  lines: List<FileLine>,
  log: List<LogPiece>,
) with scenarios {
  // Short files and logs are the likeliest to be left with nothing.
  (file, requests) = (lines.first_items(each(1, 3)), log.first_items(each(1, 3)))
  has_pages = file.any(line => line is :page(_))
  with_tool(() => {
    scenarios.write_file("own", file_of(file))
    result = run_command("check own", input: requests.map(line => line.text).join(""))
    compared = OriginalPython.full_scan.calls.size
    is_all_compared = has_pages and compared > 0 and compared == result.stdout.lines().size
    expect result.exit_code == if is_all_compared { 0 } else { 2 }
    expect (result.stdout == "") == (not has_pages or requests.is_empty())

    // The other commands take empty input.
    expect run_command("batch own").exit_code == 0 and run_command("search own card").exit_code == 0
  })
}
