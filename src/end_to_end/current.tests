// Marks on results that aren't current, and current searches, in all three commands.
import server/scenarios { CommandResult, run_command }
import ../main { agreed, batch_own, check_own, no_page, search_own, with_tool }
import ../ranker { Hit, Scan, TunedPython }

const changing = """
  \{"article":"charges","version":"v3","removed":true}
  \{"article":"webhooks","version":"2.10","title":"Webhooks","text":"We retry a card event for three days"}
  \{"article":"webhooks","version":"1","title":"Webhooks","text":"Retry hourly"}
  \{"article":"webhooks","version":"2.9","title":"Webhooks","text":"We retry for a day"}
  \{"article":"charges","version":"1","title":"Charges","text":"Retry a card"}
  \{"article":"charges","version":"2","title":"Charges","text":"Deprecated so do not retry a card"}
  \{"article":"fees","version":"1","title":"Fees","text":"Card fees card"}
  \{"article":"fees","version":"2","title":"Fees","text":"Bank fees","removed":false}
  \{"article":"testing","version":"1","title":"Testing","text":"Use a test card in test mode"}
  \{"article":"ghost","version":"2","removed":true}
  """

const brought_back = """
  \{"article":"payouts","version":"4.0","title":"Payouts","text":"Paid to your bank each day"}
  \{"article":"payouts","version":"2","removed":true}
  \{"article":"payouts","version":"1","title":"Payouts","text":"Bank weekly"}
  \{"article":"payouts","version":"5","removed":true}
  \{"article":"payouts","version":"3","removed":true}
  \{"article":"fees","version":"1","title":"Fees","text":"Your bank may add fees"}
  """

test "results that aren't current are marked" with scenarios {
  stdout = """
    #  Score  Article   Version  Title
    1    108  charges   1        Charges
    2     84  webhooks  2.10     Webhooks
    3     73  fees      1        Fees
    4     44  testing   1        Testing
    #1 was removed in version v3.
    #3 is superseded by version 2.

    Work saved: 0.0%. Scored 8 of 8 pages, and opened 1 of 1 block.

    """
  with_tool(() => {
    expect search_own(changing, "retry card --no-compare")
      == CommandResult { stdout, stderr: no_page(10, "ghost") }
  })
}

test "a mark goes by the last line in the range" with scenarios {
  stdout = """
    #  Score  Article   Version  Title
    1    108  charges   1        Charges
    2     73  fees      1        Fees
    3     58  webhooks  1        Webhooks
    4     44  testing   1        Testing
    #1 is superseded by version 2.
    #2 is superseded by version 2.
    #3 is superseded by version 2.9.

    Work saved: 12.5%. Scored 7 of 8 pages, and opened 1 of 1 block.

    """
  with_tool(() => {
    expect search_own(changing, "retry card --to 2.9 --no-compare")
      == CommandResult { stdout, stderr: no_page(10, "ghost") }
  })
}

test "a page of an article that was brought back is superseded" with scenarios {
  stdout = """
    #  Score  Article  Version  Title
    1     16  payouts  1        Payouts
    2     13  fees     1        Fees
    #1 is superseded by version 4.0.

    Work saved: 0.0%. Scored 3 of 3 pages, and opened 1 of 1 block.

    """
  with_tool(() => {
    expect search_own(brought_back, "bank --to 4 --no-compare") == CommandResult { stdout }
  })
}

test "in a batch, a mark follows the score" with scenarios {
  results = [
    `{"article":"charges","version":"1","title":"Charges","score":108,"removed_in":"v3"}`,
    `{"article":"webhooks","version":"2.10","title":"Webhooks","score":84}`,
    `{"article":"fees","version":"1","title":"Fees","score":73,"superseded_by":"2"}`,
  ].join(",")
  with_tool(() => {
    result = batch_own(changing, [`{"query":"retry card","top":3}`])
    expect result.exit_code == 0 and result.stdout.starts_with(`{"results":[` + results + "],")
  })
}

test "a mismatch's table has no marks" with scenarios {
  TunedPython.full_scan.answer_next(Scan { hits: [Hit { page: 2, score: 75 }] })
  with_tool(() => {
    stdout = run_command("search pages card").stdout
    expect stdout.lines()[3] == "#2 is superseded by version 2."
    expect stdout.lines().last() == "1     75  fees     1        Fees"
  })
}

test "a current search leaves out what's removed, or no longer has the words" with scenarios {
  stdout = """
    #  Score  Article   Version  Title
    1     84  webhooks  2.10     Webhooks
    2     44  testing   1        Testing

    Work saved: 62.5%. Scored 3 of 8 pages, and opened 1 of 1 block.

    """
  with_tool(() => {
    expect search_own(changing, "retry card -n 2 --current --no-compare")
      == CommandResult { stdout, stderr: no_page(10, "ghost") }
  })
}

test "a check takes current searches, each in its own range" with scenarios {
  requests = [
    `{"query":"card","current":false}`,
    `{"query":"card","current":true}`,
    `{"query":"card","current":true,"to":"2.9"}`,
    `{"query":"card","current":true,"from":"2"}`,
    `{"query":"card","current":true,"to":"1"}`,
    `{"query":"hourly","current":true}`,
    `{"query":"ghost"}`,
  ]
  stdout = agreed("identical", "73,54,44,42")
    + agreed("identical", "44,42")
    + agreed("identical", "44,44")
    + agreed("identical", "42")
    + agreed("identical", "73,54,44")
    + agreed("identical", "")
    + agreed("identical", "")
  with_tool(() => {
    expect check_own(changing, requests) == CommandResult { stdout, stderr: no_page(10, "ghost") }
  })
}

test "a check follows an article that comes and goes, and passes ties of current pages"
    with scenarios {
  tied = [
    `{"article":"b","version":"2","title":"Pay","text":"by card"}`,
    `{"article":"a","version":"1","title":"Pay","text":"by card"}`,
    `{"article":"c","version":"3","title":"Pay","text":"by card"}`,
    `{"article":"c","version":"4","removed":true}`,
    `{"article":"a","version":"3","title":"Pay","text":"by wire"}`,
  ].join("\n")
  requests = [
    `{"query":"bank","current":true,"to":"1.9"}`,
    `{"query":"bank","current":true,"to":"2"}`,
    `{"query":"bank","current":true,"to":"4"}`,
    `{"query":"bank","current":true,"to":"5"}`,
    `{"query":"card","current":true,"top":1,"to":"2"}`,
    `{"query":"card","current":true,"top":1,"to":"3"}`,
    `{"query":"card","current":true,"top":1}`,
  ]
  stdout = agreed("identical", "89,73")
    + agreed("identical", "73")
    + agreed("identical", "73,69")
    + agreed("identical", "73")
    + agreed("ties_differ", "89")
    + agreed("ties_differ", "89")
    + agreed("identical", "89")
  with_tool(() => {
    expect check_own("{brought_back}\n{tied}", requests) == CommandResult { stdout }
  })
}
