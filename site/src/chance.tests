import ./batches { batch_of, range_of }
import ./coins { Coin }
import ./sortings { Digit, Sorting, Step, Tray, sortings_for }

fn range_for(tray: OrdinaryTray, text: Str) -> (Int, Int) {
  chance = chance_for(tray, batch_of(text))
  (chance.low, chance.high)
}

// The figures in these tests were worked out apart from the page, in exact fractions.
test "the ranges for two hundred numbers of three digits" {
  text = "123 ".repeat(200)
  expect range_for(:ending(7), text) == (8, 34)
  expect range_for(:step(0), text) == (8, 34)
  expect Repeat.all.map(kind => range_for(:repeat(kind), text))
    == [(124, 163), (7, 32), (20, 54), (0, 8)]
}

test "the ranges for a small batch and for the largest" {
  expect range_for(:ending(0), "1 ".repeat(70)) == (1, 16)
  expect range_for(:ending(0), "1 ".repeat(1000)) == (72, 130)
}

test "the ranges for repeats follow the lengths that were typed" {
  expect range_for(:repeat(:no_repeat), "1 ".repeat(100)) == (100, 100)
  expect range_for(:repeat(:no_repeat), "01 ".repeat(100)) == (80, 98)
  expect range_for(:repeat(:triple), "01 ".repeat(100)) == (0, 0)
  mixed = "1 ".repeat(20) + "01 ".repeat(50) + "001 ".repeat(30)
  expect range_for(:repeat(:double), mixed) == (2, 21)
}

test "a hundred coins take ninety-nine steps" {
  expect chance_for(:step(1), batch_of("1 ".repeat(100))).expected.is_near(9.9, 1e-9)
}

test "rarity adds up the counts that are as far out or further" {
  chance = chance_for(:ending(7), batch_of("1 ".repeat(200)))
  expect chance.log_rarity(40).exp().is_near(1.7007333e-5, 1e-11)
  expect chance.log_rarity(5).exp().is_near(3.8711932e-5, 1e-11)
}

test "the sums for repeats agree with sorting every number of that length" {
  set_time_limit(2m)
  length = each(1..=6)
  var counts = Map<Tray, Int>()
  for value in 0..10.pow(length) {
    coin = Coin.of(value.zero_pad(length)) else panic("that isn't a coin")
    counts.get_or_insert(Sorting.repeats.tray_for(Batch { coins: [coin] }, 0), 0) += 1
  }

  for kind in Repeat.all {
    expect (counts.get(:repeat(kind)) else 0) == numbers_with(kind, length)
  }
}

test "over all the trays, chance falls outside the ranges less than 1 time in 20" (
  lengths: List<u8>,
) {
  batch = batch_of(lengths.map(length => "1".repeat(1 + length % 6)).join(" "))
  var outside = 0.0
  for tray in sortings_for(none).flat_map(sorting => sorting.ordinary_trays()) {
    chance = chance_for(tray, batch)
    :singly(_, odds) = chance.landing else panic("without a range, each coin lands by itself")
    outside += 1.0 - odds[chance.low..chance.high + 1].sum()
  }

  expect outside < 0.05
}

test "with a range, a step's chance range allows for consecutive steps sharing a coin" {
  (from, to, step, coins, low, high, expected): (Str, Str, Step, Int, Int, Int, F64) = each(
    ("1", "6", 5, 72, 0, 13, 71.0 / 18.0),
    ("1", "6", 5, 1000, 31, 84, 55.5),
    ("1", "6", 1, 1000, 104, 176, 138.75),
    ("0", "1", 1, 1000, 224, 276, 249.75),
    ("0", "1", 0, 1000, 448, 551, 499.5),
  )
  chance = chance_for(:step(step), batch_of("1 ".repeat(coins), range: range_of(from, to)))
  expect (chance.low, chance.high) == (low, high) and chance.expected.is_near(expected, 1e-9)
}

test "so does a jump's, and its odds hold however rare the count is" {
  (from, to, trays, coins, low, high, count, log_odds): (Str, Str, Digit, Int, Int, Int, Int, F64) =
    each(
      ("000", "999", 1, 200, 19, 55, 7, -21.20119091717561),
      ("0", "10", 0, 1000, 76, 141, 700, -863.6762524872893),
      ("0", "10", 0, 1000, 76, 141, 999, -1704.7480922384252),
      ("0", "10", 9, 1000, 15, 56, 999, -2050.628535337838),
      ("1", "999999", 4, 1000, 87, 155, 0, -125.43626799082267),
      ("1", "999999", 4, 1000, 87, 155, 998, -1946.5335250059525),
    )
  chance = chance_for(:jump(trays), batch_of("1 ".repeat(coins), range: range_of(from, to)))
  expect (chance.low, chance.high) == (low, high)
    and chance.log_rarity(count).is_near(log_odds, 1e-9)
}

test "chance has no say in a tray that gets none of the range's numbers, or all of them" {
  expect certainty_of(:ending(7), range_of("1", "6")) == :no_number
  expect certainty_of(:step(5), range_of("1", "5")) == :no_number
  expect certainty_of(:step(5), range_of("1", "6")) is none
  expect certainty_of(:repeat(:no_repeat), range_of("1", "10")) == :every_number
  expect certainty_of(:repeat(:no_repeat), range_of("1", "11")) is none
  expect certainty_of(:repeat(:double), range_of("001", "9")) == :every_number
  expect certainty_of(:repeat(:triple), none) is none
}

// Between two numbers, steps of 0 are like tosses of a coin.
test "a chance range is found even if it ends beyond the first guess" {
  :pairs(pairing) = ways_into(:step(0), range_of("0", "1")) else panic("a step takes two coins")
  (paired, single) =
    (chance_of_pairs(pairing, 1000, 1e-30), chance_of_singles(List.filled(999, 0.5), 1e-30))
  expect (paired.low, paired.high) == (single.low, single.high) and paired.high > 600
}
