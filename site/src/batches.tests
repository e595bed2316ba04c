// Batches for tests, whose counts are easy to work out by hand.
import ./coins { Batch, read_numbers }
import ./example
import ./ranges { Range, read_range }

pub fn range_of(from: Str, to: Str) -> Range {
  read_range(from, to).range() else panic("that isn't a range")
}

pub fn batch_of(text: Str, range: Range? = none) -> Batch {
  Batch { coins: read_numbers(text).coins, range }
}

pub fn example_numbers() -> List<Text> { example.numbers.words().list().map(word => "{word}") }

// A die's 36 pairs of rolls, from 1 1 to 6 6.
pub fn die_pairs() -> Text {
  List.filled_by(36, at => "{at / 6 + 1} {at % 6 + 1} ").join("")
}

// A hundred one-digit numbers that use each digit ten times, and each step nine or ten times.
pub fn even_digits() -> List<Text> {
  var digits = List<Text>()
  for low in 0..10 {
    digits.push("{low}")
    for high in low + 1..10 { digits.extend(["{low}", "{high}"]) }
  }

  digits
}

// Those digits as the ends of two-digit numbers, of which the first `doubles` are doubles. Chance
// allows from 2 to 20 doubles.
pub fn with_doubles(doubles: Int) -> Text {
  var numbers = List<Text>()
  for place, digit in even_digits() {
    other = if digit == "0" { "1" } else { "0" }
    numbers.push(if place < doubles { "{digit}{digit}" } else { "{other}{digit}" })
  }

  numbers.join(" ")
}

// These have 30 with no repeat, 45 splits, 16 doubles and 9 triples.
pub fn six_digit_numbers() -> Text {
  "123456 ".repeat(30) + "121345 ".repeat(45) + "112345 ".repeat(16) + "111234 ".repeat(9)
}

// A saved logbook that ends inside its first try.
pub const cut_short = `{"all":[{"coins":["654321"`
