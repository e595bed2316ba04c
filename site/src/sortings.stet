// The ways to sort a batch, and the tray that each coin belongs in.
import ./coins { Batch, Coin, value_of }
import ./ranges { Range }

pub type Digit = Int where 0 <= it <= 9

// A move round a dial of the ten digits, by the shorter way. Half a turn counts as 5.
pub type Step = Int where -4 <= it <= 5

// These are as in 472, 474, 447 and 444. A longer number goes by its longest run of one digit.
pub type Repeat = no_repeat | split | double | triple

pub type Sorting = last_digit | repeats | steps | size | jumps

pub fn Sorting.applies_to(self, range: Range?) -> Bool {
  claim result
    == (self is not :size | :jumps or (range is some(asked) and asked.to - asked.from >= 10))

  self is :last_digit | :repeats | :steps or (range is some(asked) and asked.size() > 10)
}

pub fn sortings_for(range: Range?) -> List<Sorting> {
  claim every sorting: Sorting { result.has(sorting) == sorting.applies_to(range) }

  Sorting.all.filter(sorting => sorting.applies_to(range))
}

// These go by a coin and the one before it. The first coin has none before it, so each of them
// gives it a tray to itself, which is never judged.
pub type NeighborSorting = Sorting where it is :steps | :jumps

pub type Tray =
  | ending(Digit)
  | repeat(Repeat)
  | step(Step)
  | size(Digit)
  | jump(Digit)
  | first_coin(NeighborSorting)

// A tray that a coin lands in for its digits, and not for its place. Only these have odds.
pub type OrdinaryTray = Tray where it is not :first_coin(_)

pub fn Sorting.trays(self) -> List<Tray> {
  claim every wanted: Tray {
    result.count(tray => tray == wanted) == if wanted.sorting() == self { 1 } else { 0 }
  }

  ordinary: List<Tray> = @ordinary_trays()
  if NeighborSorting.of(self) is some(sorting) {
    [Tray.first_coin(sorting)] + ordinary
  } else {
    ordinary
  }
}

pub fn Sorting.ordinary_trays(self) -> List<OrdinaryTray> {
  match self {
    :last_digit => List.filled_by(10, digit => Tray.ending(digit))
    :repeats => [:repeat(:no_repeat), :repeat(:split), :repeat(:double), :repeat(:triple)]
    :steps => List.filled_by(10, at => Tray.step(at - 4))
    :size => List.filled_by(10, size => Tray.size(size))
    :jumps => List.filled_by(10, trays => Tray.jump(trays))
  }
}

pub table Tray.sorting(self) -> Sorting {
  :ending(_)           => :last_digit
  :repeat(_)           => :repeats
  :step(_)             => :steps
  :size(_)             => :size
  :jump(_)             => :jumps
  :first_coin(sorting) => sorting
}

// What each tray is for, in terms of the digits that were typed. A coin's place is its position in
// the batch, counted from 0.
pub spec fn Tray.is_for(self, batch: Batch, place: Int) -> Bool {
  require 0 <= place < batch.coins.size

  coins = batch.coins
  coin = coins[place]
  match self {
    :ending(digit) => ending_of(coin) == digit
    :repeat(:no_repeat) => not has_repeat(coin)
    :repeat(:split) => has_repeat(coin) and not has_double(coin)
    :repeat(:double) => has_double(coin) and not has_triple(coin)
    :repeat(:triple) => has_triple(coin)
    :step(step) => place > 0 and (ending_of(coins[place - 1]) + step + 10) % 10 == ending_of(coin)
    :size(size) => batch.range is some(range) and tenth_of(coin, range) == size
    :jump(trays) => place > 0
      and batch.range is some(range)
      and (tenth_of(coin, range) - tenth_of(coins[place - 1], range)).abs() == trays
    :first_coin(_) => place == 0
  }
}

spec fn tenth_of(coin: Coin, range: Range) -> Int {
  10 * (value_of(coin) - range.from) / (range.to - range.from + 1)
}

spec fn ending_of(coin: Coin) -> Int { Int(coin.bytes.reversed()[0]) - Int('0') }

spec fn has_repeat(coin: Coin) -> Bool {
  any later in 0..coin.size {
    any earlier in 0..later { coin[earlier] == coin[later] }
  }
}

spec fn has_double(coin: Coin) -> Bool {
  any at in 1..coin.size { coin[at - 1] == coin[at] }
}

spec fn has_triple(coin: Coin) -> Bool {
  any at in 2..coin.size { coin[at - 2] == coin[at - 1] and coin[at - 1] == coin[at] }
}

pub fn Sorting.tray_for(self, batch: Batch, place: Int) -> Tray {
  require 0 <= place < batch.coins.size, @applies_to(batch.range)
  claim result.sorting() == self

  // It's the right tray for the coin, and no other in this sorting is.
  claim result.is_for(batch, place)
  claim every other: Tray {
    if other.sorting() == self and other.is_for(batch, place) { other == result }
  }

  coins = batch.coins
  match self {
    :last_digit => :ending(last_digit(coins[place]))
    :repeats => :repeat(repeat_in(coins[place]))
    :steps | :jumps if place == 0 => :first_coin(self)
    :steps => :step(step_between(last_digit(coins[place - 1]), last_digit(coins[place])))
    :size => :size(size_at(batch, place))
    :jumps => :jump(jump_between(size_at(batch, place - 1), size_at(batch, place)))
  }
}

fn size_at(batch: Batch, place: Int) -> Digit {
  range = batch.range else panic("only a range has sizes")
  10 * (value_of(batch.coins[place]) - range.from) / range.size()
}

// The first and last numbers that belong in this Size tray, which is named by them.
pub fn ends_of_size(size: Digit, range: Range) -> (Int, Int) {
  require range.size() > 10
  claim range.from <= result.0 <= result.1 <= range.to
  claim every value in range.from..=range.to {
    (result.0 <= value <= result.1)
      == (10 * (value - range.from) / (range.to - range.from + 1) == size)
  }

  (range.from + (size * range.size() + 9) / 10, range.from + ((size + 1) * range.size() - 1) / 10)
}

pub fn jump_between(from: Digit, to: Digit) -> Digit { (to - from).abs() }

fn last_digit(coin: Coin) -> Digit { Int(coin[coin.size - 1] - '0') }

// Steps go by last digits, because those are equally likely whether the class was asked for 1 to 50
// or for 100 to 999. The gap between whole numbers would depend on a range, which a batch may not
// have.
pub fn step_between(from: Digit, to: Digit) -> Step {
  claim (from + result + 10) % 10 == to

  (to - from + 14) % 10 - 4
}

pub fn repeat_in(coin: Coin) -> Repeat {
  claim (result == :no_repeat) == not has_repeat(coin)
  claim (result is :double | :triple) == has_double(coin)
  claim (result == :triple) == has_triple(coin)

  for at in 2..coin.size {
    if coin[at] == coin[at - 1] and coin[at] == coin[at - 2] { return :triple }
  }

  for at in 1..coin.size {
    if coin[at] == coin[at - 1] { return :double }
  }

  for at in 1..coin.size {
    if coin.bytes[..at].has(coin[at]) { return :split }
  }

  :no_repeat
}

// The places of the coins in one tray, in the order that they landed.
pub data Pile { tray: Tray, places: List<Int> }

// The pile has every coin that its tray is for, once each, and nothing else.
pub spec fn Pile.is_right_for(self, batch: Batch) -> Bool {
  are_distinct_places(@places, batch.coins.size)
    and (every place in 0..batch.coins.size { @places.has(place) == @tray.is_for(batch, place) })
}

pub fn Sorting.sort(self, batch: Batch) -> List<Pile> {
  require @applies_to(batch.range)
  claim result.map(pile => pile.tray) == @trays()
  claim lands_once(result, batch.coins.size)
  claim every pile in result { pile.is_right_for(batch) }
  claim every pile in result {
    every place in 0..batch.coins.size {
      pile.places.has(place) == (@tray_for(batch, place) == pile.tray)
    }
  }

  trays = @trays()
  var piles = List<Pile>()
  for at, tray in trays {
    invariant every place in 0..batch.coins.size {
      piles.count(pile => pile.places.has(place))
        == trays[..at].count(done => done == @tray_for(batch, place))
    }

    piles.push(Pile { tray, places: @places_in(tray, batch) })
  }

  piles
}

// Each of `count` coins is in exactly one pile, once, and the piles hold nothing else.
pub spec fn lands_once(piles: [Pile], count: Int) -> Bool {
  (every place in 0..count { piles.count(pile => pile.places.has(place)) == 1 })
    and (every pile in piles { are_distinct_places(pile.places, count) })
}

spec fn are_distinct_places(places: [Int], count: Int) -> Bool {
  (every place in places { 0 <= place < count })
    and (every at in 1..places.size { places[at - 1] < places[at] })
}

fn Sorting.places_in(self, tray: Tray, batch: Batch) -> List<Int> {
  require @applies_to(batch.range)
  claim are_distinct_places(result, batch.coins.size)
  claim every place in 0..batch.coins.size {
    result.has(place) == (@tray_for(batch, place) == tray)
  }

  var places = List<Int>()
  for place in 0..batch.coins.size {
    if @tray_for(batch, place) == tray { places.push(place) }
  }

  places
}
