import ./helpers { range_of }

test "only a request's query is required" {
  expect read_request(`{"query":"fees"}`)
    == Asked { request: Request { query: "fees", range: Range {}, top: 10 }, compare: true }
  expect read_request(`{"query":"fees","from":"1","to":"2.5","top":3,"compare":false}`) == Asked {
    request: Request { query: "fees", range: range_of("1", "2.5"), top: 3 },
    compare: false,
  }
}

test "`current` is true or false" {
  expect read_request(`{"query":"fees","current":true}`).request.current
  expect read_request(`{"query":"fees","current":false}`) == read_request(`{"query":"fees"}`)
  expect read_request(
    `{"query":"fees","current":` + each("null", "1", `"true"`) + "}"
  ) fails json.Error { .. }
}

test "a range that can't be understood is refused, and not left open" {
  fields = each(
    `"form":"2"`,
    `"from":"new"`,
    `"from":""`,
    `"to":2.10`,
    `"from":"3","to":"2"`,
    `"to":"1","to":"2"`,
  )
  expect read_request(`{"query":"fees",` + fields + "}") fails json.Error { .. }
}

fn with_after(after: Str) -> Asked { read_request(`{"query":"fees","after":` + after + "}") }

test "`after` is a score and an article, or null" {
  expect with_after(`{"article":" ","score":9223372036854775807}`).request.after
    == Bookmark { score: Int.max_value(), article: " " }
  expect with_after("null") == read_request(`{"query":"fees"}`)
}

test "any other `after` is refused by name" {
  after = each(
    `{"score":0,"article":"a"}`,
    `{"score":-1,"article":"a"}`,
    `{"score":1.0,"article":"a"}`,
    `{"score":"1","article":"a"}`,
    `{"score":null,"article":"a"}`,
    `{"score":9223372036854775808,"article":"a"}`,
    `{"score":1,"article":""}`,
    `{"score":1,"article":null}`,
    `{"score":1,"article":"\ud800"}`,
    `{"score":1}`,
    `{"article":"a"}`,
    `{"score":1,"article":"a","version":"1"}`,
    `{"score":1,"score":2,"article":"a"}`,
    `[1,"a"]`,
    `"1:a"`,
    `false`,
  )
  _ = with_after(after) catch e {
    expect error_line(e).contains("after")
    return
  }

  expect false
}
