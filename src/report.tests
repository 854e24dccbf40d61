import ./helpers { heading_of }

test "the share of work saved is rounded down" {
  expect work_line(Savings { pages: 100_000, pages_scored: 1, blocks: 6250, blocks_opened: 1 })
    == "Work saved: 99.9%. Scored 1 of 100,000 pages, and opened 1 of 6,250 blocks.\n"
  expect work_line(Savings { pages: 0, pages_scored: 0, blocks: 0, blocks_opened: 0 })
    == "Work saved: 0.0%. Scored 0 of 0 pages, and opened 0 of 0 blocks.\n"
}

test "a page can't add a row to the table, or send codes to the terminal" {
  table = results_table([Ranked { heading: heading_of("a\nb\u{1b}[2J", "1"), score: 5 }], false)
  expect table.lines().size == 2 and not table.contains("\u{1b}")
}
