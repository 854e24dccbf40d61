test shown {
  "guides/cards"            => "guides/cards"
  `c:\cards "old"`          => `c:\cards "old"`
  "card\u{a0} fees\u{200b}" => "card\u{a0} fees\u{200b}"
  `"new" c:\cards`          => `"\"new\" c:\\cards"`
  " é"                      => `" é"`
  "cards\u{3000}"           => "\"cards\u{3000}\""
  "a\tb\n\u{7f}\u{202e}"    => `"a\u0009b\u000a\u007f\u202e"`
  "a\u{10fee9}\u{1f4b3}"    => "\"a\\udbff\\udee9\u{1f4b3}\""
}

test "any JSON string is read, and any other text is taken as it is" {
  expect read(`"\u0061\t\/\u00E9"`) == "a\t/é"
  expect read(` "a\t"`) == ` "a\t"`
}

test "what's shown is read back as the same name" (name: Text) { expect read(shown(name)) == name }
