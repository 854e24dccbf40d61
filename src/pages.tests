import ./helpers { library_of, page_of, removal_of }

const fees = `{"article":"fees","version":"2","title":"","text":"Card fees"}`

fn Reader.add_line(edit self, line: [u8]) { @add(parse_line(line)) }

fn read(lines: [Str]) -> Library {
  var reader = Reader.new()
  for line in lines { reader.add_line(line) }
  reader.finish()
}

fn problem(lines: [Str]) -> Text {
  _ = read(lines) catch e { return "{e}" }
  "none"
}

test "each line is a page, and blank lines and other fields are passed over" {
  expect read([fees, " ", fees.replace(`"2"`, `"3","author":"Ann"`)]).into_parts()
    == library_of([page_of("fees", "2", "Card fees"), page_of("fees", "3", "Card fees")])
      .into_parts()
}

test "a bad page is refused, with its line and the reason" {
  expect problem(["", fees.replace(`"2"`, `"latest"`)])
    == `line 2: "version": must be a version, such as 2.10 or 2024-06-20`
  expect problem([fees.replace(`"fees"`, `" "`)]) == `line 1: "article": can't be blank`
  expect read([fees.replace(`"version":"2",`, "")]) fails BadLine { number: 1, .. }
  expect read([fees, "\{"]) fails BadLine { number: 2, .. }
}

test "a version that's a JSON number is refused, since 2.10 may have been written as 2.1" {
  expect read([fees.replace(`"2"`, "2.1")]) fails BadLine { number: 1, .. }
}

test "an article can't have one version twice, however it's spelled" {
  expect problem([fees, fees.replace(`"2"`, `"v2.0"`)])
    == "line 2: version v2.0 of fees is already on line 1"
  expect read([fees, fees.replace(`"fees"`, `"taxes"`)]).catalog.entries.size == 2
}

const removal = `{"article":"fees","version":"3","removed":true}`

fn with_field(line: Str, field: Str) -> Text { line.replace("}", ",{field}}") }

test "`removed` makes a removal if it's true, and a page if it's false" {
  expect read([removal, with_field(fees, `"removed":false`)]).into_parts()
    == library_of([page_of("fees", "2", "Card fees")], [removal_of("fees", "3")]).into_parts()
}

test "it can't be anything else" {
  value = each("null", "1", `"true"`, "[]")
  reason = if value == "null" { "is null" } else { "must be true or false" }
  expect problem([each(removal.replace("true", value), with_field(fees, `"removed":` + value))])
    == `line 1: "removed": ` + reason
}

test "a removal can't have a title or a text" {
  name = each(`"title":`, `"text":`)
  expect problem([with_field(removal, name + each(`"Fees"`, `""`))])
    == "line 1: a removal can't have a title or a text"
  expect read([with_field(removal, name + "null")]) fails BadLine { number: 1, .. }
}

test "a page needs both" {
  expect problem([removal.replace("true", "false")]) == `line 1: "title": is needed`
  expect problem([fees.replace(`"text"`, `"body"`)]) == `line 1: "text": is needed`
}

test "a removal can't share its version with another line of the article" {
  same = removal.replace(`"3"`, `"v2.0"`)
  expect problem([each(fees, same[..]), same])
    == "line 2: version v2.0 of fees is already on line 1"
  expect problem([same, removal, fees]) == "line 3: version 2 of fees is already on line 1"
}

test "names that differ by half of a surrogate pair aren't taken for one article" {
  one = fees.replace(`"fees"`, `"fees\ud83d"`)
  other = fees.replace(`"fees"`, `"fees\ud83e"`).replace(`"2"`, `"3"`)
  expect problem([one, other]) == `line 1: "article": can't have a damaged character`
}

// Some escapes that are characters, and some that are only halves of one.
table Unit    | escape: Str {
  letter      | `\u0061`
  accented    | `\u00e9`
  high        | `\ud83d`
  other_high  | `\ud83e`
  low         | `\ude00`
  replacement | `\ufffd`
}

test "names that are written differently are two articles, or are refused" {
  names = [[each(Unit.all), each(Unit.all)], [each(Unit.all), each(Unit.all)]]
  lines = List.filled_by(2, at => {
    name = names[at].map(unit => unit.escape).join("")
    fees.replace(`"fees"`, `"` + name + `"`).replace(`"2"`, "\"{at}\"")
  })

  library = read([lines[0], lines[1]]) catch _ {
    expect names.any(
      name => name is not [:letter | :accented, :letter | :accented] | [:high | :other_high, :low]
    )
    return
  }

  expect library.catalog.articles.size == if names[0] == names[1] { 1 } else { 2 }
}

test "a title or a text that was cut inside an emoji is still read" {
  cut = fees.replace(`""`, `"Fees\ud83d"`).replace("Card fees", `Card\ud83d`)
  expect read([cut]).catalog.titles == ["Fees\u{fffd}"]
}

test "a damaged line is read or refused" (position: u8, new_byte: u8) {
  var line = copy fees.bytes, reader = Reader.new()
  line[Int(position) % line.size] = new_byte
  reader.add_line(line) catch e {
    expect e.number == 1 and reader.finish().catalog.entries.is_empty()
    return
  }

  expect reader.finish().catalog.entries.size == 1
}
