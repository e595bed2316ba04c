// What chance predicts for each tray, if each of the batch's range's numbers were equally likely.
// Without a range, every digit is taken for a roll of a fair ten-sided die.
import ./census { count_endings, count_repeats, count_sizes }
import ./coins { Batch, max_digits }
import ./neighbors { Pairing }
import ./ranges { Range }
import ./sortings { OrdinaryTray, Repeat, jump_between, step_between }

// Not far below this, a float begins to lose digits, and then rounds to 0.
const smallest_precise = 1e-290

// Chance leaves a tray below its chance range at most 1 time in this many, and likewise above it.
// Over both sides of 24 trays that adds up to 4.8%, and with a range's 44 at most, to 4.4%. So a
// random batch is accused less than 1 time in 20.
pub fn tail_odds(range: Range?) -> Int {
  if range is none { 1000 } else { 2000 }
}

// Where each coin lands by itself, `shares` has its probability of landing in the tray, and
// `odds[n]` is the probability that exactly n do.
pub type Landing =
  | singly(shares: List<F64>, odds: List<F64>)
  | in_pairs(pairing: Pairing, coins: Int)

// The chance range runs from `low` to `high`, and includes both.
pub data Chance { low: Int, high: Int, expected: F64, landing: Landing } where 0 <= low <= high

pub fn chance_for(tray: OrdinaryTray, batch: Batch) -> Chance {
  (coins, tail) = (batch.coins.size, 1.0 / F64(tail_odds(batch.range)))
  if batch.range is some(range) {
    return match ways_into(tray, range) {
      :numbers(count) => chance_of_singles(List.filled(coins, F64(count) / F64(range.size())), tail)
      :pairs(pairing) => chance_of_pairs(pairing, coins, tail)
    }
  }

  chance_of_singles(
    List.filled_by(coins, place => share_of(tray, place, batch.coins[place].size)),
    tail,
  )
}

fn chance_of_singles(take shares: List<F64>, tail: F64) -> Chance {
  odds = odds_of_counts(shares)
  (low, high) = between_tails(odds, tail)
  Chance { low, high, expected: shares.sum(), landing: :singly(shares, odds) }
}

fn chance_of_pairs(take pairing: Pairing, coins: Int, tail: F64) -> Chance {
  expected = F64(max(coins - 1, 0)) * pairing.share()

  // Each count takes time, so those from `most` up are lumped together. That loses nothing once the
  // whole lump is in the tail, which it nearly always is at the first guess.
  var most =
    (expected + 4.0 * expected.sqrt() + 5.0).ceil().to_int() else panic("that isn't a count")
  var logs = pairing.log_odds_up_to(most, coins)
  while logs[most].exp() > tail {
    most *= 2
    logs = pairing.log_odds_up_to(most, coins)
  }

  (low, high) = between_tails(logs.map(log => log.exp()), tail)
  Chance { low, high, expected, landing: :in_pairs(pairing, coins) }
}

// Which of a range's numbers land in a tray, or which pairs of them do.
type Ways = numbers(count: Int) | pairs(Pairing)

fn ways_into(tray: OrdinaryTray, range: Range) -> Ways {
  match tray {
    :ending(digit) => :numbers(count_endings(digit, range))
    :repeat(kind) => :numbers(count_repeats(kind, range))
    :step(step) => :pairs(
      Pairing(digit => count_endings(digit, range), (from, to) => step_between(from, to) == step)
    )
    :size(size) => :numbers(count_sizes(size, range))
    :jump(trays) => :pairs(
      Pairing(size => count_sizes(size, range), (from, to) => jump_between(from, to) == trays)
    )
    :first_coin(_) => panic("that isn't an ordinary tray")
  }
}

// Why chance has no say in a tray's count: none of the range's numbers land there, or all do.
pub type Certainty = no_number | every_number

pub fn certainty_of(tray: OrdinaryTray, range: Range?) -> Certainty? {
  claim if range is none { result is none }

  asked = try range
  (ways, all) = match ways_into(tray, asked) {
    :numbers(count) => (count, asked.size())
    :pairs(pairing) => (pairing.ways(), asked.size() * asked.size())
  }

  if ways == 0 { :no_number } else if ways == all { :every_number } else { none }
}

// A class can't move a chance range by its choice of digits.
pub proof fn digits_dont_matter(tray: OrdinaryTray, batch: Batch, twins: Batch) {
  require twins.is_twin_of(batch)
  claim if chance_for(tray, batch) returns chance and chance_for(tray, twins) returns twin {
    identical(chance, twin)
  }
}

// The logarithm of the probability of a count that's at least this far out, on the same side.
pub fn Chance.log_rarity(self, count: Int) -> F64 {
  is_low = F64(count) < @expected
  match @landing {
    :singly(shares, odds) => log_rarity_of_singles(count, is_low, shares, odds)
    :in_pairs(pairing, coins) => log_rarity_of_pairs(count, is_low, pairing, coins)
  }
}

fn log_rarity_of_pairs(count: Int, is_low: Bool, pairing: Pairing, coins: Int) -> F64 {
  if not is_low { return pairing.log_odds_up_to(count, coins)[count] }
  var total = -F64.infinity()
  for log in pairing.log_odds_up_to(count + 1, coins)[..count + 1] {
    total = log_of_sum(total, log)
  }

  total
}

fn log_rarity_of_singles(count: Int, is_low: Bool, shares: [F64], odds: [F64]) -> F64 {
  rarity = if is_low { odds[..count + 1].sum() } else { odds[count..].sum() }
  if rarity >= smallest_precise { return rarity.ln() }
  if is_low { return log_odds_of_at_most(count, shares) }

  // The tray gets at least `count` coins when no more than the rest miss it.
  log_odds_of_at_most(shares.size - count, shares.map(share => 1.0 - share))
}

// This is much slower than odds_of_counts, but its answer never rounds to 0.
fn log_odds_of_at_most(most: Int, shares: [F64]) -> F64 {
  // `logs[n]` is for at most n of the coins so far.
  var logs = List.filled(most + 1, 0.0)
  for share in shares {
    (hit, miss) = (share.ln(), (1.0 - share).ln())
    for count in reverse 1..=most {
      logs[count] = log_of_sum(logs[count] + miss, logs[count - 1] + hit)
    }

    logs[0] += miss
  }

  logs[most]
}

// Adds two probabilities that are given as logarithms, where 0 is minus infinity.
fn log_of_sum(first: F64, second: F64) -> F64 {
  (less, more) = (min(first, second), max(first, second))
  if less.is_finite() { more + (1.0 + (less - more).exp()).ln() } else { more }
}

// The probability that a random coin of `length` digits, at this place, lands in the tray.
fn share_of(tray: OrdinaryTray, place: Int, length: Int) -> F64 {
  match tray {
    :ending(_) => 0.1
    :repeat(kind) => F64(numbers_with(kind, length)) / F64(10.pow(length))
    :step(_) => if place == 0 { 0.0 } else { 0.1 }
    :first_coin(_) => panic("that isn't an ordinary tray")
    :size(_) | :jump(_) => panic("only a range has sizes")
  }
}

// Whether chance expects over half of the coins to have no repeat. This works in whole numbers, so
// that exactly half can't be rounded up.
pub fn expects_most_without_repeat(batch: Batch) -> Bool {
  if batch.range is some(range) { return 2 * count_repeats(:no_repeat, range) > range.size() }
  coins = batch.coins
  parts = coins.sum(coin => numbers_with(:no_repeat, coin.size) * 10.pow(max_digits - coin.size))
  2 * parts > coins.size * 10.pow(max_digits)
}

// Counts the strings of `length` digits that have this kind of repeat.
fn numbers_with(kind: Repeat, length: Int) -> Int {
  var all_different = 10, without_double = 10

  // These two count the strings that have no triple, by the run that they end in.
  var ending_alone = 10, ending_doubled = 0
  for used in 1..length {
    all_different *= 10 - used
    without_double *= 9
    (ending_alone, ending_doubled) = (9 * (ending_alone + ending_doubled), ending_alone)
  }

  without_triple = ending_alone + ending_doubled
  match kind {
    :no_repeat => all_different
    :split => without_double - all_different
    :double => without_triple - without_double
    :triple => 10.pow(length) - without_triple
  }
}

// Works out the odds of each count, one coin at a time. That needs the coins to land independently,
// which holds for steps too if there's no range: from any digit, each step round the dial is then
// as likely as any other.
fn odds_of_counts(shares: [F64]) -> List<F64> {
  var odds = List.filled(shares.size + 1, 0.0)
  odds[0] = 1.0
  for done, share in shares {
    for count in reverse 1..done + 2 {
      odds[count] = odds[count] * (1.0 - share) + odds[count - 1] * share
    }

    odds[0] *= 1.0 - share
  }

  odds
}

fn between_tails(odds: [F64], tail: F64) -> (Int, Int) {
  (counts_in_tail(odds, tail), odds.size - 1 - counts_in_tail(odds.reversed(), tail))
}

// How many counts can be cut from the front of `odds` while they add up to no more than `tail`.
fn counts_in_tail(odds: [F64], tail: F64) -> Int {
  var total = 0.0
  for count, probability in odds {
    total += probability
    if total > tail { return count }
  }

  panic("the odds don't add up to 1")
}
