// Going on from a result, in all three commands, and the quoting of names that makes it exact.
import json
import shlex
import unicode
import server/scenarios { CommandResult, run_command }
import ../main { agreed, check_own, replies, search_own, with_tool }

const refunds = """
  \{"article":"refunds","version":"1","title":"Refund a payment","text":"Refund all or part of a payment"}
  \{"article":"disputes","version":"1","title":"Disputes","text":"A refund ends a dispute and a refund is final"}
  \{"article":"payouts","version":"1","title":"Payouts","text":"A refund comes out of your next payout"}
  \{"article":"webhooks","version":"1","title":"Webhooks","text":"We send an event for each payment and each refund that you make"}
  \{"article":"keys","version":"1","title":"Keys","text":"Keep your key secret"}
  """

const retries = """
  \{"article":"retries","version":"2","title":"Retry a request","text":"Retry with the same key"}
  \{"article":"charges","version":"1","title":"Charges","text":"Retry a failed charge"}
  \{"article":"charges","version":"3","removed":true}
  \{"article":"webhooks","version":"1","title":"Webhooks","text":"We retry for an hour"}
  \{"article":"webhooks","version":"2","title":"Webhooks","text":"We retry each event for three days"}
  \{"article":"payouts","version":"2","title":"Payouts","text":"If your bank sends the money back we retry on the next working day"}
  """

test "a search goes on from a result, numbers the next from 1, and says when none is left"
    with scenarios {
  table = """
    #  Score  Article   Version  Title
    1     40  disputes  1        Disputes
    2     31  payouts   1        Payouts
    """
  work = "\n\nWork saved: 0.0%. Scored 5 of 5 pages, and opened 1 of 1 block.\n"
  with_tool(() => {
    expect search_own(refunds, "refund --no-compare -n 2 --after 47:refunds")
      == CommandResult { stdout: table + work }
    expect search_own(refunds, "refund --no-compare --after 26:webhooks")
      == CommandResult { stdout: "No more results." + work }
    expect search_own(refunds, "refund --no-compare --after 9223372036854775807:gone")
      == search_own(refunds, "refund --no-compare")
  })
}

test "the article is everything after the first colon" with scenarios {
  lines = """
    \{"article":"sdk:go","version":"1","title":"Library","text":"Install the library"}
    \{"article":"sdk:java","version":"1","title":"Library","text":"Install the library"}
    \{"article":"sdk:ruby","version":"1","title":"Library","text":"Install the library"}
    \{"article":"start","version":"1","title":"Start here","text":"Get a key and then install a library of your choice"}
    """
  stdout = """
    #  Score  Article   Version  Title
    1     13  sdk:ruby  1        Library
    2      8  start     1        Start here

    Work saved: 0.0%. Scored 4 of 4 pages, and opened 1 of 1 block.

    """
  with_tool(() => {
    expect search_own(lines, "install --no-compare --after 13:sdk:java") == CommandResult { stdout }
  })
}

test "the next results have their marks" with scenarios {
  stdout = """
    #  Score  Article   Version  Title
    1     11  charges   1        Charges
    2     10  webhooks  2        Webhooks
    3      8  payouts   2        Payouts
    #1 was removed in version 3.

    Work saved: 0.0%. Scored 5 of 5 pages, and opened 1 of 1 block.

    """
  with_tool(() => {
    expect search_own(retries, "retry --no-compare --after 15:retries") == CommandResult { stdout }
  })
}

test "an article that's passed over stays so, though an older version scores less" with scenarios {
  // The file also has a byte order mark, CR LF, a blank line and a field that isn't used.
  lines = """
    \u{feff}\{"article":"refunds","version":"2024-06-20","title":"Refund a payment","text":"Refund all or part of a payment","author":"docs"}
    \{"article":"refunds","version":"2023-10-16","title":"Returns","text":"Ask us if you need to send a refund to one of your customers"}

    \{"article":"payouts","version":"2023-10-16","title":"Payouts","text":"A refund comes out of your next payout"}
    \{"article":"payouts","version":"2024-06-20","title":"Payouts","text":"Paid each day"}
    \{"article":"keys","version":"2024-06-20","title":"Keys","text":"Keep your key secret"}

    """
  stdout = """
    #  Score  Article  Version     Title
    1     55  payouts  2023-10-16  Payouts
    #1 is superseded by version 2024-06-20.

    Work saved: 0.0%. Scored 5 of 5 pages, and opened 1 of 1 block.

    """
  with_tool(() => {
    expect search_own(lines.replace("\n", "\r\n"), "refund --after 86:refunds --no-compare")
      == CommandResult { stdout }
  })
}

test "a batch remembers nothing of an `after`" with scenarios {
  input = [
    `{"query":"card","after":{"score":74,"article":"cards"}}`,
    `{"query":"card","after":{"score":48,"article":"fees"}}`,
    `{"query":"card"}`,
  ].join("\n")
  with_tool(() => {
    result = run_command("batch pages", input: input)
    expect result.exit_code == 0 and replies(result.stdout) == ["fees 1", "", "cards 2, fees 1"]
  })
}

test "a check goes on from any bookmark, whether or not it's a result" with scenarios {
  requests = [
    `{"query":"refund","top":2,"after":null}`,
    `{"query":"refund","top":2,"after":{"score":40,"article":"disputes"}}`,
    `{"query":"refund","top":2,"after":{"score":26,"article":"webhooks"}}`,
    `{"query":"refund","after":{"score":100000,"article":"gone"}}`,
    `{"query":"refund","after":{"score":31,"article":"gone"}}`,
  ]
  stdout = ["47,40", "31,26", "", "47,40,31,26", "31,26"]
    .map(scores => agreed("identical", scores))
    .join("")
  with_tool(() => {
    expect check_own(refunds, requests) == CommandResult { stdout }
  })
}

test "a check goes on in a current search, and in a range" with scenarios {
  requests = [
    `{"query":"retry","current":true,"after":{"score":15,"article":"retries"}}`,
    `{"query":"retry","current":true,"to":"2","after":{"score":15,"article":"retries"}}`,
    `{"query":"retry","to":"1","after":{"score":11,"article":"charges"}}`,
  ]
  stdout = ["10,8", "11,10,8", "10"].map(scores => agreed("identical", scores)).join("")
  with_tool(() => {
    expect check_own(retries, requests) == CommandResult { stdout }
  })
}

test "a bad --after is refused by name" with scenarios {
  after = each("40", "0:refunds", "40:", ":a", "-1:a", "+1:a", "1.0:a", "9223372036854775808:a")
  with_tool(() => {
    result = search_own(refunds, "refund --after {after}")
    expect result.exit_code == 2 and result.stdout == ""
    expect result.stderr.lines()[0].contains("--after")
  })
}

test "so is an article that begins with a quote, unless it's a JSON string with something in it"
    with scenarios {
  article = each(`"guides/cards`, `"`, `""`, `"a"b`, `"a""b"`, `"\x"`, `"\ud800"`, "\"a\tb\"")
  with_tool(() => {
    result = search_own(refunds, "refund --after {shlex.join(["31:{article}"])}")
    expect result.exit_code == 2 and result.stdout == ""
    expect result.stderr.lines()[0].contains("--after")
  })
}

// A file of pages that tie for "card". Each one's version is its position in `names`.
fn tied_pages(names: [Text]) -> Text {
  List
    .filled_by(names.size, at => {
      page = json.object().put("article", names[at]).put("version", "{at}")
      page.put("title", "Card").put("text", "card").finish()
    })
    .join("\n")
}

test "a name is in quotes if it couldn't be read from the table otherwise" with scenarios {
  names: List<Text> = [
    "guides/payouts",
    "guides/cards\u{200e}",
    "guides\tcards",
    "guides/cards ",
    `"new" c:\cards`,
    `c:\cards "old"`,
    "card fees",
  ]
  with_tool(() => {
    expect search_own(tied_pages(names), "card --no-compare").stdout.lines()[..8] == [
      `#  Score  Article               Version  Title`,
      `1     11  "\"new\" c:\\cards"   4        Card`,
      `2     11  c:\cards "old"        5        Card`,
      `3     11  card fees             6        Card`,
      `4     11  "guides\u0009cards"   2        Card`,
      `5     11  "guides/cards "       3        Card`,
      `6     11  "guides/cards\u200e"  1        Card`,
      `7     11  guides/payouts        0        Card`,
    ]
  })
}

// Goes on from each result as a reader sees it, one at a time, and returns their versions.
fn versions_reached(names: [Text]) -> List<Text> {
  var versions = List<Text>(), after = ""
  for _ in 0..=names.size {
    result = search_own(tied_pages(names), "card --no-compare -n 1 {after}")
    expect result.exit_code == 0
    if result.stdout.starts_with("No more results.") { break }

    row = result.stdout.lines()[1].trim_prefix("1").trim_suffix("Card").trim()
    (score, some(rest)) = row.cut(' ') else panic("a row has five cells")
    (article, some(version)) = rest.cut_last(' ') else panic("a row has five cells")
    versions.push(version)
    after = shlex.join(["--after", "{score}:{unicode.trim(article)}"])
  }

  versions
}

test "going on from the table doesn't repeat or miss an article with an odd name" with scenarios {
  name = each("guides/cards\u{200e}", "guides\tcards", "guides/cards ")
  with_tool(() => {
    expect versions_reached([name, "guides/payouts"]) == ["0", "1"]
  })
}

// Text that a table, a shell or a reader of JSON might change or overlook.
table NamePiece  | text: Str {
  letter         | "a"
  accented       | "é"
  emoji          | "\u{1f4b3}"
  space          | " "
  no_break_space | "\u{a0}"
  wide_space     | "\u{3000}"
  zero_width     | "\u{200b}"
  tab            | "\t"
  line_feed      | "\n"
  null           | "\u{0}"
  delete         | "\u{7f}"
  direction_mark | "\u{200f}"
  separator      | "\u{2028}"
  bad_byte       | "\u{10fee9}"
  quote          | `"`
  backslash      | `\`
  escape         | `\u0061`
  colon          | ":"
}

type NamePieces = List<NamePiece> where it.size <= 4
type Names = List<NamePieces> where it.size <= 6

test "going on from the table reaches every article once, whatever its name" (drawn: Names)
    with scenarios {
  // A blank name isn't an article's, and is refused.
  texts = drawn.map(pieces => pieces.map(piece => piece.text).join(""))
  names = Set.of(texts.filter(text => not text.is_blank())).keys().sorted()
  with_tool(() => {
    expect versions_reached(names + ["\u{10ffff}"]) == List.filled_by(names.size + 1, at => "{at}")
  })
}
