// The odds for a tray that goes by a coin and the one before it. Consecutive pairs share a coin, so
// they aren't independent: on a die, 1 to 6 is a step of 5, and makes another one likelier.
import ./sortings { Digit }

// Over this many coins, no count's odds can shrink or grow beyond what a float holds.
const coins_between_rescales = 32

// A range's numbers fall into ten groups, such as by last digit, and `sizes` has how many are in
// each. A coin of some group lands in the tray if the one before it is of one of `leads[group]`.
pub type Pairing { sizes: List<Int>, leads: List<Leads> }

// A step comes from one digit, and a jump from above or below.
type Leads = List<Digit> where it.size <= 2

pub fn Pairing.new(size_of: fn(Digit) -> Int, lands: fn(Digit, Digit) -> Bool) -> Pairing {
  groups: List<Digit> = [0, 1, 2, 3, 4, 5, 6, 7, 8, 9]
  Pairing {
    sizes: groups.map(group => size_of(group)),
    leads: groups.map(group => groups.filter(before => lands(before, group))),
  }
}

// How many ordered pairs of the range's numbers land in the tray.
pub fn Pairing.ways(self) -> Int {
  var ways = 0
  for group, size in @sizes { ways += size * @leads[group].sum(before => @sizes[before]) }

  ways
}

pub fn Pairing.share(self) -> F64 { F64(@ways()) / F64(@sizes.sum().pow(2)) }

// The odds of each count so far. `weights[group][count]` is for the latest coin being of that
// group, and `totals` adds up the groups. The true odds may be far too small for a float, so
// they're these times e to the count's `log_scales`. `scales_below` has the next lower count's
// scale, as a multiple of each one's own.
data Counts {
  weights: List<List<F64>>,
  totals: List<F64>,
  log_scales: List<F64>,
  scales_below: List<F64>,
}

// The logarithm of the probability of each count from 0 to `most`, among this many random coins.
// The last is for `most` or more.
pub fn Pairing.log_odds_up_to(self, most: Int, coins: Int) -> List<F64> {
  shares = @sizes.map(size => F64(size) / F64(@sizes.sum()))
  zeros = List.filled(most + 1, 0.0)
  var counts = Counts {
    weights: shares.map(share => [share] + zeros[1..]),
    totals: [1.0] + zeros[1..],
    log_scales: zeros,
    scales_below: List.filled(most + 1, 1.0),
  }

  var weights = List.filled(10, zeros), totals = copy zeros
  for place in 1..coins {
    totals.fill(0.0)
    for group, leads in @leads {
      first = if leads.size > 0 { counts.weights[leads[0]][..] } else { zeros[..] }
      second = if leads.size > 1 { counts.weights[leads[1]][..] } else { zeros[..] }
      counts.weigh_next_coin(
        shares[group],
        first,
        second,
        min(place, most),
        edit weights[group],
        edit totals,
      )
    }

    swap(edit counts.weights, edit weights)
    swap(edit counts.totals, edit totals)
    if place % coins_between_rescales == 0 { counts.rescale() }
  }

  List.filled_by(most + 1, count => counts.log_scales[count] + counts.totals[count].ln())
}

// Works out one group's next `weights` up to the count `last`, and adds them to `totals`. `first`
// and `second` are its leads' weights. A coin that lands moves up a count, except from the last.
fn Counts.weigh_next_coin(
  self,
  share: F64,
  first: [F64],
  second: [F64],
  last: Int,
  edit weights: [F64],
  edit totals: [F64],
) {
  // This loop is most of an assay's time, and these spare it its guards.
  require 0 <= last < first.size, last < second.size, last < weights.size, last < totals.size
  require last < @totals.size, last < @scales_below.size

  var from_below = 0.0
  for count in 0..last + 1 {
    landing = if count < last { first[count] + second[count] } else { 0.0 }
    weight = (@totals[count] - landing + from_below * @scales_below[count]) * share
    weights[count] = weight
    totals[count] += weight
    from_below = landing
  }
}

fn Counts.rescale(edit self) {
  var log_below = -F64.infinity()
  for count in 0..@totals.size {
    total = copy @totals[count]
    if total > 0.0 {
      for edit row in @weights { row[count] /= total }
      @totals[count] = @weights.sum(row => row[count])
      @log_scales[count] += total.ln()
    } else {
      @log_scales[count] = log_below
    }

    @scales_below[count] = (log_below - @log_scales[count]).exp()
    log_below = @log_scales[count]
  }
}
