// What chance predicts for each tray, if every digit were a roll of a fair ten-sided die.
import ./coins { Batch, max_digits }
import ./sortings { Repeat, Tray }

// Chance leaves a tray below its range at most this often, and likewise above it. Over both sides
// of 24 trays that adds up to 4.8%, so a random batch is accused less than 1 time in 20.
const tail = 0.001

// Not far below this, a float begins to lose digits, and then rounds to 0.
const smallest_precise = 1e-290

// `shares` has each coin's probability of landing in the tray, and `odds[n]` is the probability
// that exactly n do. The chance range runs from `low` to `high`, and includes both.
pub data Chance { low: Int, high: Int, expected: F64, shares: List<F64>, odds: List<F64> }
  where 0 <= low <= high

pub fn chance_for(tray: Tray, batch: Batch) -> Chance {
  coins = batch.coins
  shares = List.filled_by(coins.size, place => share_of(tray, place, coins[place].size))
  odds = odds_of_counts(shares)
  low = counts_in_tail(odds)
  high = coins.size - counts_in_tail(odds.reversed())
  Chance { low, high, expected: shares.sum(), shares, odds }
}

// A class can't move a chance range by its choice of digits.
pub proof fn digits_dont_matter(tray: Tray, batch: Batch, twins: Batch) {
  require twins.is_twin_of(batch)
  claim if chance_for(tray, batch) returns chance and chance_for(tray, twins) returns twin {
    identical(chance, twin)
  }
}

// The logarithm of the probability of a count that's at least this far out, on the same side.
pub fn Chance.log_rarity(self, count: Int) -> F64 {
  is_low = F64(count) < @expected
  rarity = if is_low { @odds[..count + 1].sum() } else { @odds[count..].sum() }
  if rarity >= smallest_precise { return rarity.ln() }
  if is_low { return log_odds_of_at_most(count, @shares) }

  // The tray gets at least `count` coins when no more than the rest miss it.
  log_odds_of_at_most(@shares.size - count, @shares.map(share => 1.0 - share))
}

// This is much slower than odds_of_counts, but its answer never rounds to 0.
fn log_odds_of_at_most(most: Int, shares: [F64]) -> F64 {
  // `logs[n]` is for at most n of the coins so far.
  var logs = List.filled(most + 1, 0.0)
  for share in shares {
    (hit, miss) = (share.ln(), (1.0 - share).ln())
    for count in reverse 1..=most {
      logs[count] = log_of_sum(logs[count] + miss, logs[count - 1] + hit)
    }

    logs[0] += miss
  }

  logs[most]
}

// Adds two probabilities that are given as logarithms, where 0 is minus infinity.
fn log_of_sum(first: F64, second: F64) -> F64 {
  (less, more) = (min(first, second), max(first, second))
  if less.is_finite() { more + (1.0 + (less - more).exp()).ln() } else { more }
}

// The probability that a random coin of `length` digits, at this place, lands in the tray.
fn share_of(tray: Tray, place: Int, length: Int) -> F64 {
  match tray {
    :ending(_) => 0.1
    :repeat(kind) => F64(numbers_with(kind, length)) / F64(10.pow(length))
    :step(_) => if place == 0 { 0.0 } else { 0.1 }
    :first_coin => if place == 0 { 1.0 } else { 0.0 }
  }
}

// Whether chance expects over half of the coins to have no repeat. This works in whole numbers, so
// that exactly half can't be rounded up.
pub fn expects_most_without_repeat(batch: Batch) -> Bool {
  coins = batch.coins
  parts = coins.sum(coin => numbers_with(:no_repeat, coin.size) * 10.pow(max_digits - coin.size))
  2 * parts > coins.size * 10.pow(max_digits)
}

// Counts the strings of `length` digits that have this kind of repeat.
fn numbers_with(kind: Repeat, length: Int) -> Int {
  var all_different = 10, without_double = 10

  // These two count the strings that have no triple, by the run that they end in.
  var ending_alone = 10, ending_doubled = 0
  for used in 1..length {
    all_different *= 10 - used
    without_double *= 9
    (ending_alone, ending_doubled) = (9 * (ending_alone + ending_doubled), ending_alone)
  }

  without_triple = ending_alone + ending_doubled
  match kind {
    :no_repeat => all_different
    :split => without_double - all_different
    :double => without_triple - without_double
    :triple => 10.pow(length) - without_triple
  }
}

// Works out the odds of each count, one coin at a time. That needs the coins to land independently,
// which holds for steps too: from any digit, each step round the dial is as likely as any other.
fn odds_of_counts(shares: [F64]) -> List<F64> {
  var odds = List.filled(shares.size + 1, 0.0)
  odds[0] = 1.0
  for done, share in shares {
    for count in reverse 1..done + 2 {
      odds[count] = odds[count] * (1.0 - share) + odds[count - 1] * share
    }

    odds[0] *= 1.0 - share
  }

  odds
}

// How many counts can be cut from the front of `odds` while they add up to no more than `tail`.
fn counts_in_tail(odds: [F64]) -> Int {
  var total = 0.0
  for count, probability in odds {
    total += probability
    if total > tail { return count }
  }

  panic("the odds don't add up to 1")
}
