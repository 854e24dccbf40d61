import ./helpers { heading_of, range_of }
import ./portal { FullScan }

test "only a request's query is required" {
  expect read_request(`{"query":"fees"}`)
    == Request { query: "fees", range: Range {}, top: 10, compare: true }
  expect read_request(`{"query":"fees","from":"1","to":"2.5","top":3,"compare":false}`)
    == Request { query: "fees", range: range_of("1", "2.5"), top: 3, compare: false }
}

test "a range that can't be understood is refused, and not left open" {
  fields = each(
    `"form":"2"`,
    `"from":"new"`,
    `"from":""`,
    `"to":2.10`,
    `"from":"3","to":"2"`,
    `"to":"1","to":"2"`,
  )
  expect read_request(`{"query":"fees",` + fields + "}") fails json.Error { .. }
}

test "an answer is one line" {
  results: List<Ranked> = [Ranked { heading: heading_of("a\nb", "v2.0"), score: 7 }]
  answer = Answer {
    results,
    work: Savings { pages: 40, pages_scored: 9, blocks: 3, blocks_opened: 1 },
    took: 20us,
    full_scan: FullScan { verdict: :identical, results, took: 3ms },
  }

  expect answer_line(answer)
    == `{"results":[{"article":"a\nb","version":"v2.0","title":"","score":7}],`
      + `"work":{"pages":40,"pages_scored":9,"blocks":3,"blocks_opened":1},"microseconds":20,`
      + `"full_scan":{"verdict":"identical","scores":[7],"microseconds":3000}}`
      + "\n"
}
