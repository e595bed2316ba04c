// A slow, plain assay that's written from README.md, and shares no code with the real one.
import random
import ./assay { Assay }
import ./batches { batch_of, range_of }
import ./progress { progress_between }
import ./sortings { Repeat, Sorting, Tray }

// Of all the numbers with 1 to 6 digits, how many have no repeat, a split, a double and a triple.
// They were counted apart from the page.
const repeats_by_length = [
  [10, 0, 0, 0],
  [90, 0, 10, 0],
  [720, 90, 180, 10],
  [5040, 2250, 2520, 190],
  [30_240, 35_370, 31_590, 2800],
  [151_200, 439_290, 372_600, 36_910],
]

fn has_run(number: Str, length: Int) -> Bool {
  List.filled_by(10, digit => "{digit}".repeat(length)).any(run => number.contains(run))
}

fn kind_of(number: Str) -> Repeat {
  if has_run(number, 3) { return :triple }
  if has_run(number, 2) { return :double }
  if Set.of(number.bytes).size < number.size { :split } else { :no_repeat }
}

fn value_in(number: Str) -> Int { number.to_int() else panic("that isn't a number") }

// `asked` lists every number in the range, written its way. It's empty if there's no range.
fn size_of(value: Int, asked: [Text]) -> Int { 10 * (value - value_in(asked[0])) / asked.size }

fn count_in(tray: Tray, numbers: [Text], asked: [Text] = []) -> Int {
  values = numbers.map(number => value_in(number))
  gaps = List.filled_by(values.size - 1, at => values[at + 1] - values[at])
  match tray {
    :ending(digit) => values.count(value => value % 10 == digit)
    :repeat(kind) => numbers.count(number => kind_of(number) == kind)
    :step(step) => gaps.count(gap => (gap - step) % 10 == 0)
    :size(size) => values.count(value => size_of(value, asked) == size)
    :jump(trays) => List
      .filled_by(gaps.size, at => size_of(values[at + 1], asked) - size_of(values[at], asked))
      .count(move => move == trays or move == -trays)
    :first_coin(_) => 1
  }
}

// All the odds here are natural logarithms, so that the smallest don't round to 0.
fn total_of(odds: [F64]) -> F64 {
  var top = -F64.infinity()
  for log in odds { top = max(top, log) }

  if top.is_finite() { top + odds.sum(log => (log - top).exp()).ln() } else { top }
}

fn power(share: F64, times: Int) -> F64 {
  if times == 0 { 0.0 } else { F64(times) * share.ln() }
}

fn binomial(tries: Int, share: F64) -> List<F64> {
  var odds = List<F64>(), ways = 0.0
  for hits in 0..=tries {
    odds.push(ways + power(share, hits) + power(1.0 - share, tries - hits))
    ways += (F64(tries - hits) / F64(hits + 1)).ln()
  }

  odds
}

fn odds_of_sum(first: [F64], second: [F64]) -> List<F64> {
  var ways = List.filled(first.size + second.size - 1, List<F64>())
  for count, log in first {
    for more, other in second { ways[count + more].push(log + other) }
  }

  ways.map(odds => total_of(odds))
}

fn odds_in(tray: Tray, numbers: [Text]) -> List<F64> {
  if tray is :first_coin(_) { return binomial(1, 1.0) }
  if tray is :step(_) { return binomial(numbers.size - 1, 0.1) }
  :repeat(kind) = tray else return binomial(numbers.size, 0.1)
  var odds: List<F64> = [0.0]
  for at, row in repeats_by_length {
    tries = numbers.count(number => number.size == at + 1)
    odds = odds_of_sum(odds, binomial(tries, F64(row[Int(kind)]) / F64(row.sum())))
  }

  odds
}

fn rarity_of(count: Int, odds: [F64]) -> F64 {
  min(total_of(odds[..count + 1]), total_of(odds[count..]))
}

fn allowed_counts(odds: [F64]) -> List<Int> {
  List.filled_by(odds.size, count => count).filter(count => rarity_of(count, odds).exp() > 0.001)
}

// A class of 70 to 250 numbers, which may have a favorite digit and may like to count.
fn invent(seed: Int) -> List<Text> {
  var rng = random.new(seed), numbers = List<Text>(), digit = 0
  (favorite, stride, whims) = (rng.below(10), rng.below(10), 2 + rng.below(15))
  shortest = 1 + rng.below(6)
  lengths = 1 + rng.below(7 - shortest)
  for _ in 0..70 + rng.below(181) {
    var number = ""
    for _ in 0..shortest + rng.below(lengths) {
      digit = match rng.below(whims) {
        0 => favorite
        1 => (digit + stride) % 10
        else => rng.below(10)
      }

      number.add("{digit}")
    }

    numbers.push(number)
  }

  numbers
}

test "every tray's count and range agree with the plain assay" (seed: u32) {
  numbers = invent(seed)
  tallies = Assay(batch_of(numbers.join(" "))).tallies
  expect tallies.size == 25 and tallies.count(tally => tally.chance is not none) == 24
  for tally in tallies {
    expect tally.count() == count_in(tally.pile.tray, numbers)
    chance = tally.chance else continue
    odds = odds_in(tally.pile.tray, numbers)
    allowed = allowed_counts(odds)
    expect allowed.first() == chance.low and allowed.last() == chance.high
    mean = List.filled_by(odds.size, count => F64(count) * odds[count].exp()).sum()
    expect chance.expected.is_near(mean, 1e-6)
  }
}

fn expect_plain_habits(numbers: [Text]) {
  assay = Assay(batch_of(numbers.join(" ")))
  rarities = Map.of(
    assay.tallies.map(tally => tally.pile.tray),
    tray => (tray, rarity_of(count_in(tray, numbers), odds_in(tray, numbers))),
  )
  rarest_first =
    rarities.values().filter(rarity => rarity.exp() <= 0.001).sorted_by(rarity => rarity)
  expect assay.verdict() == if rarest_first.is_empty() { :passed } else { :flagged }
  expect assay.habits().size == rarest_first.size
  for at, habit in assay.habits() {
    own_rarity = rarities.get(habit.tray) else panic("there's no such tray")
    expect own_rarity.is_near(rarest_first[at], 1e-9)
    expect habit.log_rarity.is_near(own_rarity, 1e-9)
  }
}

test "the habits are the plain assay's, with its odds and the rarest first" (seed: u32) {
  expect_plain_habits(invent(seed))
}

test "so are those of a class that writes almost nothing but fours" {
  expect_plain_habits(invent(1_750_705_607))
}

test "so are those of a class that pads its list with one number, up to a full batch" {
  set_time_limit(2m)
  seed = each(0..30)
  numbers = invent(seed)
  expect_plain_habits(numbers + List.filled(1000 - 20 * seed - numbers.size, numbers[0]))
}

test "the invented classes include some that pass and some with several habits" {
  habits = List.filled_by(60, seed => Assay(batch_of(invent(seed).join(" "))).habits().size)
  expect habits.count(size => size == 0) >= 10 and habits.count(size => size >= 3) >= 10
}

// 1 for too many, -1 for too few, and 0 for a count that chance allows.
fn side_of(tray: Tray, numbers: [Text]) -> Int {
  (count, allowed) = (count_in(tray, numbers), allowed_counts(odds_in(tray, numbers)))
  if allowed.has(count) { 0 } else if count > allowed[0] { 1 } else { -1 }
}

// Whether the count that's furthest out on that side would tarnish the tray.
fn could_tarnish(tray: Tray, side: Int, numbers: [Text]) -> Bool {
  not allowed_counts(odds_in(tray, numbers)).has(if side == 1 { numbers.size } else { 0 })
}

fn expect_plain_progress(before: [Text], after: [Text]) {
  trays = [Sorting.last_digit, :repeats, :steps].flat_map(sorting => sorting.trays())
  habits = trays.filter(tray => side_of(tray, before) != 0)
  broken = habits.filter(tray => {
    side = side_of(tray, before)
    side_of(tray, after) != side and could_tarnish(tray, side, after)
  })

  found = progress_between(Assay(batch_of(before.join(" "))), Assay(batch_of(after.join(" "))))
  expect (found is none) == habits.is_empty()
  progress = found else return
  var needed = 0
  while 10 * needed < 9 * before.size { needed += 1 }

  expect (progress == :too_short(needed)) == (after.size < needed)
  :counted(total, listed) = progress else return
  expect after.size >= needed and total == habits.size and listed.size == broken.size
  expect broken.all(tray => listed.any(habit => habit.tray == tray))
  rarities =
    listed.map(habit => rarity_of(count_in(habit.tray, before), odds_in(habit.tray, before)))
  for at in 1..rarities.size { expect rarities[at - 1] <= rarities[at] + 1e-9 }
}

test "the broken habits are the plain assay's, with the rarest first" (seed: u32, other: u32) {
  // The next try begins as the first did, so that it keeps some habits.
  before = invent(seed)
  expect_plain_progress(before, before[..before.size * (other % 5) / 4] + invent(other)[..70])
}

test "so are they when the next try has as many numbers, but shorter" (seed: u32, other: u32) {
  before = invent(seed)
  after = (invent(other) + before)[..before.size]
  expect_plain_progress(before, after.map(number => number.first_chars(1 + other % 3)))
}

// The odds of each count of a step or a jump, by trying every kind of number after every other.
// `kinds` has one number of each kind, and the share of the range that's like it.
fn odds_of_pairs(tray: Tray, coins: Int, asked: [Text]) -> List<F64> {
  var alike = Map<Int, List<Text>>()
  for number in asked {
    kind = if tray is :step(_) { value_in(number) % 10 } else { size_of(value_in(number), asked) }
    alike.get_or_insert(kind, []).push(number)
  }

  kinds = alike.values().map(numbers => (numbers[0], F64(numbers.size) / F64(asked.size)))
  var odds = kinds.map(((_, share)) => [share] + List.filled(coins, 0.0))
  for done in 1..coins {
    var next = List.filled(kinds.size, List.filled(coins + 1, 0.0))
    for from, (before, _) in kinds {
      for to, (number, share) in kinds {
        landed = count_in(tray, [before, number], asked: asked)
        for count in 0..done { next[to][count + landed] += odds[from][count] * share }
      }
    }

    odds = next
  }

  List.filled_by(coins + 1, count => odds.sum(row => row[count]).ln())
}

fn odds_from_range(tray: Tray, coins: Int, asked: [Text]) -> List<F64> {
  match tray {
    :first_coin(_) => binomial(1, 1.0)
    :step(_) | :jump(_) => odds_of_pairs(tray, coins, asked)
    else => binomial(coins, F64(count_in(tray, asked, asked: asked)) / F64(asked.size))
  }
}

// A class of 70 to 150 numbers, which has a favorite, likes a stride, and may drop leading zeros.
fn invent_from(asked: [Text], seed: Int) -> List<Text> {
  var rng = random.new(seed), numbers = List<Text>(), at = 0
  (favorite, stride, whims) = (rng.below(asked.size), rng.below(asked.size), 2 + rng.below(8))
  for _ in 0..70 + rng.below(81) {
    at = match rng.below(whims) {
      0 => favorite
      1 => (at + stride) % asked.size
      else => rng.below(asked.size)
    }

    numbers.push(if rng.below(20) == 0 { "{value_in(asked[at])}" } else { asked[at] })
  }

  numbers
}

test "with a range, the counts, chance ranges, odds and verdict agree with the plain assay" {
  set_time_limit(2m)
  (from, size) =
    (each("0", "1", "007", "95", "099990", "998000"), each(2, 3, 6, 10, 11, 19, 25, 120, 1003))
  asked = List.filled_by(size, at => "{value_in(from) + at}".pad_start(from.size, fill: '0'))
  numbers = invent_from(asked, value_in(from) + size)
  assay = Assay(batch_of(numbers.join(" "), range: range_of(from, asked[size - 1])))
  expect assay.tallies.size == if size > 10 { 46 } else { 25 }

  var rarities = List<F64>(), false_alarms = 0.0
  for tally in assay.tallies {
    odds = odds_from_range(tally.pile.tray, numbers.size, asked)
    expect tally.count() == count_in(tally.pile.tray, numbers, asked: asked)
    expect (tally.chance is none) == (odds.count(log => log.is_finite()) == 1)
    chance = tally.chance else continue
    counts = List.filled_by(odds.size, count => count)
    allowed = counts.filter(count => rarity_of(count, odds).exp() > 0.0005)
    expect allowed.first() == chance.low and allowed.last() == chance.high
    expect chance.expected.is_near(counts.sum(count => F64(count) * odds[count].exp()), 1e-6)
    expect allowed.has(tally.count()) == (tally.lean() is none)
    if tally.lean() is not none { rarities.push(rarity_of(tally.count(), odds)) }
    false_alarms += 1.0 - total_of(odds[chance.low..chance.high + 1]).exp()
  }

  expect false_alarms < 0.05
  expect assay.verdict() == if rarities.is_empty() { :passed } else { :flagged }
  rarities.sort_by(rarity => rarity)
  for at, habit in assay.habits() { expect habit.log_rarity.is_near(rarities[at], 1e-9) }
}
