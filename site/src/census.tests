import ./batches { range_of }

test "the counts agree with sorting each of a range's numbers" (
  start: u32,
  length: u16,
  zeros: u8,
) {
  from = Int(start) % 999_000 / 10.pow(start % 7)
  range = range_of(from.zero_pad(zeros % 7), "{from + 1 + Int(length) % 1000}")
  numbers = List.filled_by(range.size(), at => range.write(from + at))
  for digit in 0..10 {
    expect count_endings(digit, range) == numbers.count(number => number.ends_with("{digit}"))
  }

  for kind in Repeat.all {
    expect count_repeats(kind, range) == numbers.count(number => repeat_in(number) == kind)
  }
}

fn repeats_of(from: Str, to: Str) -> List<Int> {
  Repeat.all.map(kind => count_repeats(kind, range_of(from, to)))
}

// These were counted one by one, apart from the page.
test "so do those of the largest ranges" {
  expect repeats_of("000000", "999999") == [151_200, 439_290, 372_600, 36_910]
  expect repeats_of("0", "999999") == [168_571, 429_300, 366_210, 35_919]
  expect repeats_of("98765", "876543") == [119_035, 345_157, 285_550, 28_037]
  expect repeats_of("0037", "123456") == [34_183, 40_460, 44_465, 4312]
}
