// The batch command.
import glue { LibraryError }
import server/scenarios { CommandResult, run_command, start_command }
import ../main { replies, with_tool }
import ../ranker { Hit, Scan, TunedPython }

test "a batch replies to every line, each with its own range, and goes on past a bad one"
    with scenarios {
  input = [`{"query":"fees","to":"1"}`, `{"query":"fees","top":0}`, `{"query":"fees"}`].join("\n")
  with_tool(() => {
    result = run_command("batch pages", input: input)
    expect replies(result.stdout) == ["fees 1", `"top": must be at least 1`, "fees 2, cards 2"]
    expect result.exit_code == 2 and result.stderr == "top-results: refused 1 request\n"
    expect run_command("batch pages", input: "") == CommandResult {}
  })
}

test "a long batch is answered in order, by several cores at once" with scenarios {
  // The padding makes several bundles out of a few lines.
  lines = [`{"query":"bank"}`, `{"query":"no"}`, `{"query":"card","compare":false}`, `{}`]
  input = (lines.join("\n") + " ".repeat(5000) + "\r\n").repeat(30)
  expected: List<Text> = ["fees 2", "cards 2", "cards 2, fees 1", `"query": is needed`]
  with_tool(() => {
    result = run_command("batch pages", input: input)
    expect replies(result.stdout) == expected.repeat(30)
    expect result.stderr == "top-results: refused 30 requests\n"
  })
}

test "a line is answered without waiting for the next, or for the rest of it" with scenarios {
  with_tool(() => {
    process = start_command("batch pages")
    process.type_text(`{"query":"bank"}` + "\n" + `{"query"`)
    expect scenarios.becomes_true(1s, () => replies(process.stdout()) == ["fees 2"])

    process.type_text(`:"no"}` + "\n")
    expect scenarios.becomes_true(1s, () => replies(process.stdout()) == ["fees 2", "cards 2"])

    process.close_input()
    expect process.wait_for_exit(1m) == 0
  })
}

test "a mismatch anywhere in a batch decides its exit code" with scenarios {
  TunedPython.full_scan.answer_next(Scan { hits: [] })
  with_tool(() => {
    result =
      run_command("batch pages", input: [`{"query":"fees"}`, "?", `{"query":"fees"}`].join("\n"))
    expect result.exit_code == 1 and result.stdout.lines().size == 3
    expect result.stdout.count(`"mismatch"`) == 1 and result.stdout.count(`"identical"`) == 1
  })
}

test "a batch's mismatch has the full scan's scores, and not the search's" with scenarios {
  TunedPython.full_scan.answer_next(Scan { hits: [Hit { page: 0, score: 75 }] })
  with_tool(() => {
    result = run_command("batch pages", input: `{"query":"card"}`)
    expect result.stdout.contains(`"full_scan":{"verdict":"mismatch","scores":[75],`)
  })
}

test "the replies before a failure in Python are still printed" with scenarios {
  TunedPython.full_scan.answer_next(LibraryError { message: "MemoryError" })
  input = [`{"query":"bank","compare":false}`, `{"query":"no"}`, `{"query":"no"}`].join("\n")
  with_tool(() => {
    result = run_command("batch pages", input: input)
    expect result.exit_code == 4 and replies(result.stdout) == ["fees 2"]
  })
}
