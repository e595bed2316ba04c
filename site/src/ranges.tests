import ./batches { range_of }

expect read_range("", "") == :blank

test "each end needs one to six digits, and To has to be the greater" {
  expect read_range("1", each("", "1000000", "x", "+9", "1,000", "9.0")) == :wrong(:bad_to)
  expect read_range(each("", "-1", "0000000", "1 2"), "9") == :wrong(:bad_from)
  expect read_range("x", "") == :wrong(:bad_from_and_to)
  expect read_range("5", each("5", "05", "3", "0003")) == :wrong(:not_rising)
  expect read_range("0009", "10") == :valid(Range { from: 9, to: 10, width: 4 })
  expect range_of("0", "999999").size() == 1_000_000
}

test "a range includes both ends, however they're written" {
  range = range_of("001", "120")
  expect range.has("1") and range.has("000120")
  expect not range.has("000") and not range.has("121")
}

test "it writes leading zeros up to From's length, whatever To's is" {
  expect [1, 38, 120].map(value => range_of("01", "000120").write(value)) == ["01", "38", "120"]
  expect range_of("1", "06") == range_of("1", "6") and range_of("01", "06") != range_of("1", "6")
}

test "blanks round a field's digits are skipped, and so are invisible marks" {
  expect read_fields(" 0\u{200b}1", "6\u{a0}") == :valid(range_of("01", "6"))
  expect read_fields(" ", "\u{200e}") == :blank
}
