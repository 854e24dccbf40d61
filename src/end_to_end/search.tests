// The search command, and its comparison with the full scan.
import glue { LibraryError }
import server/scenarios { CommandResult, run_command, start_command }
import ../main { card_and_bank, search_own, with_tool }
import ../ranker { Hit, Scan, TunedPython, Vocabulary }

test "a search shows its results and the work saved" with scenarios {
  with_tool(() => {
    stdout = """
      #  Score  Article  Version  Title
      1     88  cards    2        Card
      2     71  fees     1        Fees
      #2 is superseded by version 2.

      Work saved: 0.0%. Scored 3 of 3 pages, and opened 1 of 1 block.

      """
    expect run_command("search pages card fees --no-compare") == CommandResult { stdout }
  })
}

test "options choose the range and the number of results" with scenarios {
  with_tool(() => {
    expect run_command("search pages card --to 1").stdout.lines()[1..3]
      == ["1     48  fees     1        Fees", ""]
    expect run_command("search pages card --from 2").stdout.lines()[1..3]
      == ["1     74  cards    2        Card", ""]
    expect run_command("search pages card -n 1").stdout.lines()[1..3]
      == ["1     74  cards    2        Card", ""]
    expect run_command("search pages card --from 3").stdout.starts_with("No page matches.\n")
  })
}

test "a search skips the blocks that can't win, and the pages outside the range" with scenarios {
  one_version = """
    \{"article":"cards","version":"V","title":"Cards","text":"A refund goes back to the card"}
    \{"article":"keys","version":"V","title":"Keys","text":"Keep your key secret"}
    \{"article":"refunds","version":"V","title":"Refund a payment","text":"Refund all or part of a payment"}
    """
  lines = List.filled_by(16, minor => one_version.replace("V", "1.{minor}")).join("\n")
  stdout = """
    #  Score  Article  Version  Title
    1     65  refunds  1.11     Refund a payment

    Work saved: 93.7%. Scored 3 of 48 pages, and opened 1 of 3 blocks.

    """
  with_tool(() => {
    expect search_own(lines, "refund --from 1.9 --to 1.11 -n 1 --no-compare")
      == CommandResult { stdout }
  })
}

test "a word doesn't find its plural" with scenarios {
  lines = """
    \{"article":"refunds","version":"1","title":"Refunds","text":"Refunds take five days"}
    \{"article":"keys","version":"1","title":"Keys","text":"Keep your key secret"}
    """
  stdout = "No page matches.\n\nWork saved: 100.0%. Scored 0 of 2 pages, and opened 0 of 1 block.\n"
  with_tool(() => {
    expect search_own(lines, "refund --no-compare") == CommandResult { stdout }
  })
}

test "it's compared with the full scan" with scenarios {
  with_tool(() => {
    result = run_command("search pages card fees")
    expect result.exit_code == 0
    expect result.stdout.lines()[6].starts_with("Full scan: same scores, same pages. It took ")
  })
}

test "a tie that the full scan breaks another way is reported, and isn't a failure" with scenarios {
  TunedPython.full_scan.answer_next(Scan {
    hits: [Hit { page: 2, score: 74 }],
    left_out: [Hit { page: 0, score: 74 }],
  })

  with_tool(() => {
    result = run_command("search pages card -n 1")
    expect result.exit_code == 0
    expect result.stdout.contains("Full scan: same scores, but tied articles differ.")
  })
}

test "a mismatch is shown, and has its own exit code" with scenarios {
  TunedPython.full_scan.answer_next(Scan { hits: [Hit { page: 0, score: 75 }] })
  with_tool(() => {
    result = run_command("search pages card -n 1")
    expect result.exit_code == 1 and result.stdout.contains("Full scan: MISMATCH.")
    expect result.stdout.lines().last() == "1     75  cards    2        Card"
    expect result.stderr == "top-results: the search and the full scan disagree\n"
  })
}

test "a page that lacks the word isn't passed off as a tie" with scenarios {
  // The words are the wrong way round, so the index has each on the other's page.
  TunedPython.vocabulary.answer_next(Vocabulary {
    words: ["bank", "card"],
    uses: [1, 3],
    use_starts: [0, 1, 2],
    length_classes: [0, 0],
    class_count: 1,
  })

  with_tool(() => {
    result = search_own(card_and_bank, "card -n 1")
    expect result.stdout.lines()[1].starts_with("1     70  b ")
    expect result.stdout.contains("Full scan: MISMATCH.") and result.exit_code == 1
  })
}

test "a failure in Python isn't taken for an answer" with scenarios {
  TunedPython.full_scan.answer_next(LibraryError { message: "MemoryError" })
  with_tool(() => {
    expect run_command("search pages card")
      == CommandResult { exit_code: 4, stderr: "top-results: the old ranker failed: MemoryError\n" }
  })
}

test "a bad command line is refused" with scenarios {
  (options, message) = each(
    ("card --from 2.10 --to 2.9", "--from is after --to"),
    ("card --to latest", "must be a version"),
    ("card -n 0", "at least 1"),
    ("", "WORDS"),
  )
  with_tool(() => {
    result = run_command("search pages {options}")
    expect result.exit_code == 2 and result.stdout == "" and result.stderr.contains(message)
  })
}

test "output that's lost is reported" with scenarios {
  with_tool(() => {
    process = start_command("search pages card")
    process.close_output()
    expect process.wait_for_exit(1m) == 3
  })
}
