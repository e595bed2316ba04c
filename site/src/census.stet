// Counts how many of a range's numbers belong in a tray. A range can have a million, which is too
// many to sort one by one.
import ./coins { Coin }
import ./ranges { Range }
import ./sortings { Digit, Repeat, ends_of_size, repeat_in }

pub fn count_endings(digit: Digit, range: Range) -> Int {
  (range.to + 10 - digit) / 10 - (range.from + 9 - digit) / 10
}

pub fn count_sizes(size: Digit, range: Range) -> Int {
  (first, last) = ends_of_size(size, range)
  last - first + 1
}

// This takes the range in blocks such as 4700 to 4799, which is every way to add two digits to 47.
pub fn count_repeats(kind: Repeat, range: Range) -> Int {
  var count = 0, start = range.from
  while start <= range.to {
    first = range.write(start)
    var free = 0, block = 1
    while free < first.size and start % (block * 10) == 0 and start + block * 10 - 1 <= range.to {
      free += 1
      block *= 10
    }

    count += count_completions(kind, first[..first.size - free], free)
    start += block
  }

  count
}

// Counts the ways to add `free` digits to `stem` that make this kind of repeat.
fn count_completions(kind: Repeat, stem: Str, free: Int) -> Int {
  if free == 0 {
    coin = Coin.of(stem) else panic("a block's numbers are coins")
    return if repeat_in(coin) == kind { 1 } else { 0 }
  }

  // One digit that the stem doesn't have is as good as another, so only the first is tried.
  var count = 0, with_new_digit: Int? = none
  for digit in "0123456789".chars {
    if stem.contains("{digit}") {
      count += count_completions(kind, "{stem}{digit}", free - 1)
    } else {
      ways = with_new_digit else count_completions(kind, "{stem}{digit}", free - 1)
      with_new_digit = ways
      count += ways
    }
  }

  count
}
