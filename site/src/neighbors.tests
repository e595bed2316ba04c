// Each number from `from` to `to` is a group of its own.
fn stepping(step: Int, from: Int, to: Int) -> Pairing {
  Pairing(
    digit => if from <= digit <= to { 1 } else { 0 },
    (before, digit) => (before + step) % 10 == digit,
  )
}

test "the odds agree with trying every way to roll five dice" {
  step = each(0..10)
  var ways = [0; 5]
  for roll in 0..6.pow(5) {
    dice = List.filled_by(5, at => 1 + roll / 6.pow(at) % 6)
    ways[[1, 2, 3, 4].count(at => (dice[at - 1] + step) % 10 == dice[at])] += 1
  }

  for most in 0..5 {
    odds = stepping(step, 1, 6).log_odds_up_to(most, 5)
    expect odds.map(log => (log.exp() * 7776.0).round().to_int_clamped())
      == ways[..most] + [ways[most..].sum()]
  }
}

expect stepping(5, 1, 6).ways() == 2 and stepping(1, 1, 6).ways() == 5

// These were worked out apart from the page, in exact fractions.
test "a thousand coins' odds stay precise far below the smallest float" {
  (step, from, to, count, log_odds) = each(
    (5, 1, 6, 500, -528.5574137841825),
    (5, 1, 6, 999, -1791.066322047495),
    (1, 1, 6, 833, -1780.827344883813),
    (1, 0, 1, 499, -680.023815684208),
    (1, 0, 1, 500, -693.1471805599454),
  )
  expect stepping(step, from, to).log_odds_up_to(count, 1000)[count].is_near(log_odds, 1e-9)
}

expect stepping(0, 0, 1).log_odds_up_to(1, 1000)[0].is_near(-692.4540333793855, 1e-9)

test "a count that can't happen has no odds at all" {
  expect stepping(1, 0, 1).log_odds_up_to(501, 1000)[501] == -F64.infinity()
}
