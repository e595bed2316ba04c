// The range of numbers that a class was asked for.
import unicode
import ./coins { Coin, is_hidden_mark, max_digits, value_of }

// It includes both ends, and writes its numbers with leading zeros up to `width` digits. That's
// never less than From needs, so two ranges are equal just when they write the same numbers.
pub data Range { from: Int, to: Int, width: Int }
  where 0 <= from < to <= 999_999 and width <= max_digits and from.zero_pad(width).size == width

pub fn Range.size(self) -> Int { @to - @from + 1 }

// This goes by the coin's value, however it's written.
pub fn Range.has(self, coin: Coin) -> Bool { @from <= value_of(coin) <= @to }

pub fn Range.write(self, value: Int) -> Coin {
  require @from <= value <= @to
  claim result.to_int() == value
  claim result.size == max(@width, "{value}".size)

  value.zero_pad(@width)
}

pub fn Range.rewrite(self, coin: Coin) -> Coin {
  require @has(coin)

  @write(value_of(coin))
}

pub type Mistake = bad_from | bad_to | bad_from_and_to | not_rising

// What the fields From and To come to.
pub type Stated = blank | valid(Range) | wrong(Mistake)

pub fn Stated.range(self) -> Range? {
  if self is :valid(range) { range } else { none }
}

pub fn read_fields(from: Str, to: Str) -> Stated { read_range(as_seen(from), as_seen(to)) }

fn as_seen(field: Str) -> Text {
  var seen = ""
  for char in field.chars {
    if not is_hidden_mark(char) { seen.push_char(char) }
  }

  unicode.trim(seen)
}

pub fn read_range(from: Str, to: Str) -> Stated {
  claim (result == :blank) == (from == "" and to == "")
  claim (result is :valid(_))
    == (Coin.of(from) is some(low) and Coin.of(to) is some(high) and value_of(low) < value_of(high))
  claim if result is :valid(range) {
    from.to_int() == range.from and to.to_int() == range.to and range.width == from.size
  }

  if from.is_empty() and to.is_empty() { return :blank }
  match (Coin.of(from), Coin.of(to)) {
    (none, none) => :wrong(:bad_from_and_to)
    (none, _) => :wrong(:bad_from)
    (_, none) => :wrong(:bad_to)
    (some(first), some(last)) => {
      if value_of(last) <= value_of(first) { return :wrong(:not_rising) }
      :valid(Range { from: value_of(first), to: value_of(last), width: first.size })
    }
  }
}
