import ./helpers { range_of }

test "only a request's query is required" {
  expect read_request(`{"query":"fees"}`)
    == Request { query: "fees", range: Range {}, top: 10, compare: true }
  expect read_request(`{"query":"fees","from":"1","to":"2.5","top":3,"compare":false}`)
    == Request { query: "fees", range: range_of("1", "2.5"), top: 3, compare: false }
}

test "`current` is true or false" {
  expect read_request(`{"query":"fees","current":true}`).current
  expect read_request(`{"query":"fees","current":false}`) == read_request(`{"query":"fees"}`)
  expect read_request(
    `{"query":"fees","current":` + each("null", "1", `"true"`) + "}"
  ) fails json.Error { .. }
}

test "a range that can't be understood is refused, and not left open" {
  fields = each(
    `"form":"2"`,
    `"from":"new"`,
    `"from":""`,
    `"to":2.10`,
    `"from":"3","to":"2"`,
    `"to":"1","to":"2"`,
  )
  expect read_request(`{"query":"fees",` + fields + "}") fails json.Error { .. }
}
