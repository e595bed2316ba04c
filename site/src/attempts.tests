import ./batches { batch_of, range_of }

test "a try is saved with its range's ends, and one without a range is saved as it always was" {
  expect json.encode(Attempt(batch_of("1 2"), 5)) == `{"coins":["1","2"],"seed":5}`
  expect json.encode(Attempt(batch_of("1 2", range: range_of("01", "6")), 5))
    == `{"coins":["1","2"],"from":"01","to":"06","seed":5}`
}
