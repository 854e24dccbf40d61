import json
import ./catalog { Heading }
import ./helpers { heading_of }

test "the share of work saved is rounded down" {
  expect work_line(Savings { pages: 100_000, pages_scored: 1, blocks: 6250, blocks_opened: 1 })
    == "Work saved: 99.9%. Scored 1 of 100,000 pages, and opened 1 of 6,250 blocks.\n"
  expect work_line(Savings { pages: 0, pages_scored: 0, blocks: 0, blocks_opened: 0 })
    == "Work saved: 0.0%. Scored 0 of 0 pages, and opened 0 of 0 blocks.\n"
}

test "a page can't add a row to the table, or send codes to the terminal" {
  heading = Heading { ..heading_of("a\nb\u{1b}[2J", "1"), title: "a\nb\u{1b}[2J" }
  table = results_table([Ranked { heading, score: 5 }], false)
  expect table.lines().size == 2 and not table.contains("\u{1b}")
}

// What a reader sees in the Article column.
fn article_cell(name: Str) -> Text {
  table = results_table([Ranked { heading: heading_of(name, "1"), score: 5 }], false)
  unicode.trim(table.lines()[1].trim_prefix("1      5").trim_end().trim_suffix("1"))
}

test "no character of a name is lost in the table" {
  plane = each(0..17)
  characters = List.filled_by(0x10000, at => u32(plane * 0x10000 + at)).filter_map(Char.of)
  name = characters.map(character => "{character}").join("").replace("\u{fffd}", "")
  cell = article_cell(name)
  is_exact = name == if cell.starts_with(`"`) { json.decode_strict<Text>(cell) } else { cell }
  expect is_exact
}
