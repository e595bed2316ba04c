// The odds for a tray that goes by a coin and the one before it. Consecutive pairs share a coin, so
// they aren't independent: on a die, 1 to 6 is a step of 5, and makes another one likelier.
import ./sortings { Digit }

// Over this many coins, no count's odds can shrink or grow beyond what a float holds.
const coins_between_rescales = 32

// A range's numbers fall into ten groups, such as by last digit, and `sizes` has how many are in
// each. A coin of some group lands in the tray if the one before it is of one of `leads[group]`.
pub type Pairing { sizes: List<Int>, leads: List<List<Digit>> }

pub fn Pairing.new(size_of: fn(Digit) -> Int, lands: fn(Digit, Digit) -> Bool) -> Pairing {
  groups: List<Digit> = [0, 1, 2, 3, 4, 5, 6, 7, 8, 9]
  Pairing {
    sizes: groups.map(group => size_of(group)),
    leads: groups.map(group => groups.filter(before => lands(before, group))),
  }
}

// How many ordered pairs of the range's numbers land in the tray.
pub fn Pairing.ways(self) -> Int {
  var ways = 0
  for group, size in @sizes { ways += size * @leads[group].sum(before => @sizes[before]) }

  ways
}

pub fn Pairing.share(self) -> F64 { F64(@ways()) / F64(@sizes.sum().pow(2)) }

// The odds of one count so far, split by the latest coin's group. The true odds are the weights
// times e to the `log_scale`, which may be far too small for a float. `scale_below` is the scale of
// the next lower count, as a multiple of this one's.
data Count { weights: [F64; 10] = [0.0; 10], log_scale: F64 = 0.0, scale_below: F64 = 1.0 }

// The logarithm of the probability of each count from 0 to `most`, among this many random coins.
// The last is for `most` or more.
pub fn Pairing.log_odds_up_to(self, most: Int, coins: Int) -> List<F64> {
  var shares = [0.0; 10]
  for group, size in @sizes { shares[group] = F64(size) / F64(@sizes.sum()) }

  var counts = List.filled(most + 1, Count {})
  counts[0].weights = shares
  for place in 1..coins {
    @add_coin(shares, edit counts[..min(place, most) + 1])
    if place % coins_between_rescales == 0 { rescale(edit counts) }
  }

  counts.map(count => count.log_scale + count.weights.sum().ln())
}

// A coin that lands moves its odds up to the next count, except from the last.
fn Pairing.add_coin(self, shares: [F64; 10], edit counts: [Count]) {
  last = counts.size - 1
  var landing = [0.0; 10], from_below = [0.0; 10]
  for at, edit count in counts {
    var total = 0.0
    for group in 0..10 {
      total += count.weights[group]
      from_below[group] = landing[group] * count.scale_below
      landing[group] = 0.0
      if at < last {
        for before in @leads[group] { landing[group] += count.weights[before] }
      }
    }

    for group in 0..10 {
      count.weights[group] = (total - landing[group] + from_below[group]) * shares[group]
    }
  }
}

fn rescale(edit counts: [Count]) {
  var log_below = -F64.infinity()
  for edit count in counts {
    total = count.weights.sum()
    if total > 0.0 {
      for edit weight in count.weights { weight /= total }
      count.log_scale += total.ln()
    } else {
      count.log_scale = log_below
    }

    count.scale_below = (log_below - count.log_scale).exp()
    log_below = count.log_scale
  }
}
