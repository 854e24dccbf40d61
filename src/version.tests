import ./helpers { range_of, version_of }

test "a version is read as numbers, and shown as it was written" {
  expect version_of("2024-06-20").numbers == [2024, 6, 20]
  expect version_of("v2.0.10").numbers == [2, 0, 10]
  expect version_of("2.0.0").numbers == version_of("2").numbers
  expect version_of("0").numbers.is_empty()
  expect "{version_of("v2.0")}" == "v2.0"
}

test "anything else is refused" {
  text = each("", "v", "vv1", "1.", ".1", "1..2", "-1", "+1", " 1", "2.0-beta", "1_000", "٣")
  expect Version.read(text) is none
}

expect Version.read("9223372036854775808") is none

test "a range includes its ends, and compares numbers and not text" {
  range = range_of("2.9", "2.10")
  expect range.has(version_of(each("2.9", "2.9.1", "2.10", "2.10.0")))
  expect not range.has(version_of(each("2", "2.8.99", "2.10.1", "2.90", "3")))
}

test "a range may be open at either end" {
  expect range_of(none, none).has(version_of("0"))
  expect range_of("2", none).has(version_of("99"))
    and not range_of("2", none).has(version_of("1.9"))
  expect range_of(none, "2").has(version_of("0")) and not range_of(none, "2").has(version_of("2.1"))
}

test "a range is backwards if it starts after it ends" {
  expect range_of("2.10", "2.9").is_backwards()
  expect not range_of("2.0", "2").is_backwards() and not range_of("2", none).is_backwards()
}
