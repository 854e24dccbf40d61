// The limit on a query's size, in all three commands.
import server/scenarios { CommandResult, run_command }
import ../main { agreed, check_own, refusal, replies, two_articles, with_tool }

const too_long = `"query": must be at most 4096 bytes`

test "a batch refuses a query of 30,000 words, and carries on" with scenarios {
  words = List.filled_by(30_000, number => "w{number}").join(" ")
  input = [`{"query":"card ` + words + `"}`, `{"query":"bank"}`].join("\n")
  with_tool(() => {
    result = run_command("batch pages", input: input)
    expect replies(result.stdout) == [too_long, "fees 2"]
    expect result.exit_code == 2 and result.stderr == "top-results: refused 1 request\n"
  })
}

test "the limit is in bytes, once escapes are read, whether or not there's a comparison"
    with scenarios {
  accents = `\u00e9`.repeat(2045)
  input = [
    `{"query":"card  ` + accents + `"}`,
    `{"query":"card \u00e9` + accents + `"}`,
    `{"query":"card` + " ".repeat(4093) + `"}`,
    `{"query":"` + "x".repeat(4097) + `","compare":false}`,
  ].join("\n")
  with_tool(() => {
    result = run_command("batch pages", input: input)
    expect replies(result.stdout) == ["cards 2, fees 1", too_long, too_long, too_long]
    expect result.exit_code == 2 and result.stderr == "top-results: refused 3 requests\n"
  })
}

test "a search's words are counted with a space between each, before any page is read"
    with scenarios {
  with_tool(() => {
    expect run_command("search pages card {"x".repeat(4091)} --no-compare")
      == run_command("search pages card --no-compare")
    expect run_command("search {each("pages", "bad")} card {"x".repeat(4092)} --no-compare")
      == refusal("the query must be at most 4096 bytes")
  })
}

test "a check has the same limit on a query" with scenarios {
  accents = `\u00e9`.repeat(2045)
  requests = [
    `{"query":"card  ` + accents + `"}`,
    `{"query":"card \u00e9` + accents + `"}`,
    `{"query":"bank"}`,
  ].join("\n")
  stdout = agreed("identical", "74,48")
    + `{"error":"\"query\": must be at most 4096 bytes"}`
    + "\n"
    + agreed("identical", "99")
  with_tool(() => {
    expect check_own(two_articles, [requests])
      == CommandResult { ..refusal("refused 1 request"), stdout }
  })
}
