// Reading the file of pages: bad lines, removals with no page, and a file that changes meanwhile.
import io
import sim
import server/scenarios { CommandResult, run_command, start_command }
import ../main {
  ArticleNumber, FileLine, agreed, batch_own, card_and_bank, check_own, file_of, no_page, refusal,
  search_own, two_articles, warning, with_tool,
}
import ../pages

test "bad input is refused" with scenarios {
  with_tool(() => {
    expect run_command("search nothing card") == refusal(`"nothing": no such file or folder`)
    expect run_command("search bad card") == refusal("bad: line 2: must be an object")
  })
}

test "the first bad page is the one that's reported, however many cores read them" with scenarios {
  gap = " ".repeat(pages.bundle_bytes) + "\n"
  with_tool(() => {
    expect search_own("{two_articles}\n{gap}{two_articles}\n{gap}[]", "card")
      == refusal("own: line 5: version 1 of fees is already on line 1")
  })
}

test "a blank article name is refused" with scenarios {
  lines = """
    \{"article":"fees","version":"1","title":"Fees","text":"Card fees"}
    \{"article":" ","version":"1","title":"Fees","text":"Bank fees"}
    """
  with_tool(() => {
    expect batch_own(lines, [`{"query":"card"}`])
      == refusal(`own: line 2: "article": can't be blank`)
  })
}

test "a bad removal stops the run" with scenarios {
  removal = `{"article":"fees","version":"v2","removed":true}`
  page = `{"article":"fees","version":"2.0","title":"Fees","text":"Card fees"}`
  both = `{"article":"fees","version":"2","title":"Fees","text":"Card fees","removed":true}`
  with_tool(() => {
    expect search_own("{removal}\n{page}", "card")
      == refusal("own: line 2: version 2.0 of fees is already on line 1")

    expect batch_own("{page.replace("2.0", "1")}\n{both}", [`{"query":"card"}`])
      == refusal("own: line 2: a removal can't have a title or a text")
  })
}

test "every command warns of a misspelled removal, and answers as it would without it"
    with scenarios {
  command = each("search own card --current --no-compare", "batch own", "check own")
  (name, shown) = each(("api/Charges", "api/Charges"), ("api/charges ", `"api/charges "`))
  page = `{"article":"api/charges","version":"1","title":"Charges","text":"charge a card"}`
  removal = `{"article":"` + name + `","version":"2","removed":true}`
  input = if command == "check own" { `{"query":"card","current":true}` } else { "" }
  with_tool(() => {
    scenarios.write_file("own", page)
    without = run_command(command, input: input)
    expect without.exit_code == 0 and without.stderr == ""

    scenarios.write_file("own", "{page}\n{removal}")
    expect run_command(command, input: input)
      == CommandResult { ..without, stderr: no_page(2, shown) }
  })
}

test "past the tenth, it's articles that are counted, and not their removals" with scenarios {
  var lines = `{"article":"fees","version":"1","title":"Fees","text":"Card fees"}`, stderr = ""
  for number in 1..=12 {
    lines.add("\n" + `{"article":"gone/` + "{number}" + `","version":"2","removed":true}`)
    if number <= 10 { stderr.add(no_page(number + 1, "gone/{number}")) }
  }

  lines.add("\n" + `{"article":"gone/12","version":"3","removed":true}`)
  stderr.add(warning("and 2 more with a removal but no page"))
  with_tool(() => {
    expect check_own(lines, [`{"query":"card"}`])
      == CommandResult { stdout: agreed("identical", "29"), stderr }
  })
}

fn warnings_for(lines: [FileLine]) -> Text {
  var all = List<Text>()
  for at, line in lines {
    if line is :removal(number) and not lines.has(:page(number)) and not lines[..at].has(line) {
      all.push(no_page(at + 1, "a{number}"))
    }
  }

  if all.size <= 10 { return all.join("") }
  all[..10].join("") + warning("and {all.size - 10} more with a removal but no page")
}

test "every removal is of an article with a page, or is warned of before any answer" (
  drawn: List<FileLine>,
  more: ArticleNumber,
) with scenarios {
  lines = drawn + List.filled_by(more, at => FileLine.removal(u8(23 - at)))
  with_tool(() => {
    scenarios.write_file("own", file_of(lines))
    process = start_command("batch own")
    expect scenarios.becomes_true(1s, () => process.stderr() == warnings_for(lines))

    process.type_text(`{"query":"card"}`)
    process.close_input()
    expect process.wait_for_exit(1m) == 0 and process.stderr() == warnings_for(lines)
  })
}

const last_operation = 20

// Two articles with this word, far enough apart to be read separately.
fn far_apart(word: Str) -> Text {
  [card_and_bank.lines()[0], " ".repeat(pages.bundle_bytes), card_and_bank.lines()[1]].join("\n")
    .replace("card", word)
    .replace("bank", word)
}

// Searches the old pages for their word, and makes a change just before this file operation.
fn search_during(operation: Int, change: concurrent fn()) -> CommandResult {
  scenarios.write_file("own", far_apart("old"))
  scenarios.wait(1s)  // So the change has a later time.
  (result, changed) = sim.pause_at_file_operation(
    operation,
    1m,
    () => run_command("search own old --no-compare"),
    _ => change(),
  )

  if operation == last_operation { expect changed is none }  // So no operation was left out.
  result
}

test "a file that's overwritten while it's being read never gives a mixture" with scenarios {
  operation = each(1..=last_operation)
  rewritten =
    each(far_apart("new"), far_apart("newer"), far_apart("n"), far_apart("new").replace("}", "]"))
  with_tool(() => {
    result = search_during(operation, () => scenarios.write_file("own", rewritten))
    expect result == search_own(far_apart("old"), "old --no-compare")
      or result == search_own(rewritten, "old --no-compare")
      or result == refusal("own: changed while it was being read")
  })
}

test "a file that's renamed into place meanwhile gives the old pages or the new" with scenarios {
  operation = each(1..=last_operation)
  with_tool(() => {
    scenarios.write_file("next", far_apart("new"))
    result = search_during(operation, () => io.rename("next", "own"))
    expect result.exit_code == 0
    expect result == search_own(far_apart("old"), "old --no-compare")
      or result == search_own(far_apart("new"), "old --no-compare")
  })
}
