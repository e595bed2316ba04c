// Holds each tray's count against chance, and gives a batch its verdict.
import ./chance { Chance, certainty_of, chance_for, digits_dont_matter }
import ./coins { Batch, draw_like }
import ./ranges { Range }
import ./sortings { Pile, Sorting, Tray, lands_once }

part lemmas/assay

// With many fewer coins, even an empty tray for a digit would be within chance, and a pass would
// mean nothing. A range's stricter odds can take a few more than this to catch one.
pub const min_coins = 70

pub type Lean = too_few | too_many
pub type Verdict = passed | flagged

// A tray's coins and its chance range. It has no chance range if it isn't judged.
pub data Tally { pile: Pile, chance: Chance? }

pub fn Tally.count(self) -> Int { @pile.places.size }

// A tray tarnishes if it has a lean. That comes from the same range that the page displays.
pub fn Tally.lean(self) -> Lean? {
  claim (result is not none) == @is_beyond_range()
  claim (result == :too_many) == (@chance is some(range) and @pile.places.size > range.high)

  chance = try @chance
  if @count() < chance.low { return :too_few }
  if @count() > chance.high { return :too_many }
  none
}

spec fn Tally.is_beyond_range(self) -> Bool {
  @chance is some(chance) and not (chance.low <= @pile.places.size <= chance.high)
}

// The tally has its own tray's coins from this batch, and the range for that tray and this batch.
// From 70 coins on, only the first coin's trays and those that chance has no say in go without one.
spec fn Tally.is_right_for(self, batch: Batch) -> Bool {
  @pile.is_right_for(batch)
    and (@chance is none)
      == (batch.coins.size < 70
        or @pile.tray is :first_coin(_)
        or certainty_of(@pile.tray, batch.range) is not none)
    and if @chance is some(chance) {
      chance_for(@pile.tray, batch) returns _ and identical(chance, chance_for(@pile.tray, batch))
    }
}

// Whether the tray is judged, given enough coins.
pub fn can_be_judged(tray: Tray, range: Range?) -> Bool {
  tray is not :first_coin(_) and certainty_of(tray, range) is none
}

spec fn piles_in(sorting: Sorting, batch: Batch) -> List<Pile> {
  if sorting.applies_to(batch.range) { sorting.sort(batch) } else { [] }
}

fn tally_up(sorting: Sorting, batch: Batch) -> List<Tally> {
  claim result.map(tally => tally.pile) == piles_in(sorting, batch)
  claim every tally in result { tally.is_right_for(batch) }

  if not sorting.applies_to(batch.range) { return [] }
  sorting.sort(batch).map(pile => {
    is_judged = batch.coins.size >= min_coins and can_be_judged(pile.tray, batch.range)
    Tally { pile, chance: if is_judged { chance_for(pile.tray, batch) } else { none } }
  })
}

// A flagged tray. `log_rarity` is the logarithm of the probability that chance would lean as far.
pub data Habit { tray: Tray, lean: Lean, count: Int, low: Int, high: Int, log_rarity: F64 }

fn Tally.habit(self) -> Habit? {
  claim (result is not none) == @is_beyond_range()
  claim if result is some(habit) and @chance is some(chance) {
    (habit.tray, habit.count, habit.low, habit.high)
        == (@pile.tray, @pile.places.size, chance.low, chance.high)
      and habit.lean == (if habit.count < habit.low { :too_few } else { :too_many })
      and identical(habit.log_rarity, chance.log_rarity(habit.count))
  }

  lean = try @lean()
  chance = try @chance
  count = @count()
  Habit {
    tray: @pile.tray,
    lean,
    count,
    low: chance.low,
    high: chance.high,
    log_rarity: chance.log_rarity(count),
  }
}

fn Habit.overshoot(self) -> Int { max(@low - @count, @count - @high) }

// A rarer habit is stronger. Of two that are as rare, so is the one that's further from its range.
spec fn Habit.is_stronger_than(self, other: Habit) -> Bool {
  @log_rarity < other.log_rarity
    or (identical(@log_rarity, other.log_rarity)
      and @coins_beyond_range() > other.coins_beyond_range())
}

spec fn Habit.coins_beyond_range(self) -> Int {
  if @lean == :too_many { @count - @high } else { @low - @count }
}

// A batch, and its tallies for each sorting that it has.
pub type Assay { pub readonly batch: Batch, pub readonly tallies: List<Tally> }
  claim @tallies.map(tally => tally.pile)
    == piles_in(:last_digit, @batch)
      + piles_in(:repeats, @batch)
      + piles_in(:steps, @batch)
      + piles_in(:size, @batch)
      + piles_in(:jumps, @batch)
  claim every tally in @tallies { tally.is_right_for(@batch) }
  claim if @batch.coins.size < 70 {
    every tally in @tallies { tally.chance is none }
  }

pub fn Assay.new(batch: Batch) -> Assay {
  claim result.batch == batch

  Assay {
    batch,
    tallies: tally_up(:last_digit, batch)
      + tally_up(:repeats, batch)
      + tally_up(:steps, batch)
      + tally_up(:size, batch)
      + tally_up(:jumps, batch),
  }
}

pub fn Assay.tallies_for(self, sorting: Sorting) -> List<Tally> {
  require sorting.applies_to(@batch.range)
  claim result.map(tally => tally.pile) == sorting.sort(@batch)
  claim lands_once(result.map(tally => tally.pile), @batch.coins.size)
  claim every tally in result { tally.is_right_for(@batch) }

  proof filter_goes_by_piles(@tallies, sorting)
  proof filter_picks_one_sorting(@batch, sorting)
  @tallies.filter(tally => tally.pile.tray.sorting() == sorting)
}

// The ledger and the cabinet pair the two batches' tallies by position, and the ledger displays one
// range for both.
pub proof fn twins_share_their_ranges(invented: Assay, drawn: Assay, seed: Int, sorting: Sorting) {
  require drawn.batch == draw_like(invented.batch, seed), sorting.applies_to(invented.batch.range)

  spec ours = invented.tallies_for(sorting)
  spec theirs = drawn.tallies_for(sorting)
  claim ours.size == theirs.size and every at in 0..ours.size {
    ours[at].pile.tray == theirs[at].pile.tray and identical(ours[at].chance, theirs[at].chance)
  }

  prove ours.size == sorting.trays().size and theirs.size == sorting.trays().size

  prove every at in 0..ours.size { identical(ours[at].chance, theirs[at].chance) } by {
    digits_dont_matter(ours[at].pile.tray, invented.batch, drawn.batch)
  }
}

// This is much quicker than listing the habits, which need their odds worked out.
pub fn Assay.tarnished_trays(self) -> List<Tray> {
  claim result == @tallies.filter(tally => tally.is_beyond_range()).map(tally => tally.pile.tray)

  @tallies.filter(tally => tally.lean() is not none).map(tally => tally.pile.tray)
}

// The strongest come first.
pub fn Assay.habits(self) -> List<Habit> {
  claim is_permutation(result, @tallies.filter_map(tally => tally.habit()))
  claim if @batch.coins.size < 70 { result.is_empty() }
  claim is_strongest_first(result)

  // An accused class is always given a reason, and no reason is a count that chance allows.
  claim (@verdict() == :flagged) == not result.is_empty()
  claim every habit in result {
    habit.low <= habit.high
      and if habit.lean == :too_many { habit.count > habit.high } else { habit.count < habit.low }
  }

  claim every habit in result {
    any tally in @tallies { tally.pile.tray == habit.tray and tally.lean() == habit.lean }
  }

  // The card has no name for such a tray.
  claim every habit in result { habit.tray is not :first_coin(_) }

  @tallies
    .filter_map(tally => tally.habit())
    .sorted_by(habit => (habit.log_rarity.ordered_bits(), -habit.overshoot()))
}

// So counting an assay's habits counts no tray twice.
pub proof fn a_tray_has_one_habit_at_most(assay: Assay, tray: Tray) {
  claim assay.habits().count(habit => habit.tray == tray) <= 1

  piles_have_a_tray_once_at_most(assay.batch, :last_digit, tray)
  piles_have_a_tray_once_at_most(assay.batch, :repeats, tray)
  piles_have_a_tray_once_at_most(assay.batch, :steps, tray)
  piles_have_a_tray_once_at_most(assay.batch, :size, tray)
  piles_have_a_tray_once_at_most(assay.batch, :jumps, tray)
  habits_need_piles(assay.tallies, tray)
}

// The card's two lists of habits.
pub data HabitLists { in_full: List<Habit>, folded: List<Habit> }

// One liking can tarnish several of a sorting's trays, so only the strongest is shown in full.
pub fn Assay.habit_lists(self) -> HabitLists {
  // Every tarnished tray's habit is on the card exactly once.
  claim is_permutation(result.in_full + result.folded, @tallies.filter_map(tally => tally.habit()))
  claim is_strongest_first(result.in_full) and is_strongest_first(result.folded)
  claim has_one_of_each_sorting_at_most(result.in_full) and result.in_full.size <= 5
  claim every habit in result.folded { habit.is_outranked_in(result.in_full) }

  fold_habits(@habits())
}

fn fold_habits(habits: [Habit]) -> HabitLists {
  proved require is_strongest_first(habits)
  claim is_permutation(result.in_full + result.folded, habits)
  claim is_strongest_first(result.in_full) and is_strongest_first(result.folded)
  claim has_one_of_each_sorting_at_most(result.in_full) and result.in_full.size <= 5
  claim every habit in result.folded { habit.is_outranked_in(result.in_full) }

  var in_full = List<Habit>(), folded = List<Habit>()
  for habit in habits {
    if in_full.any(shown => shown.tray.sorting() == habit.tray.sorting()) {
      folded.push(habit)
    } else {
      in_full.push(habit)
    }
  }

  proof five_sortings_allow_five(in_full)
  HabitLists { in_full, folded }
}

pub spec fn is_strongest_first(habits: [Habit]) -> Bool {
  every later in 0..habits.size {
    every earlier in 0..later { not habits[later].is_stronger_than(habits[earlier]) }
  }
}

spec fn has_one_of_each_sorting_at_most(habits: [Habit]) -> Bool {
  every later in 0..habits.size {
    every earlier in 0..later {
      habits[later].tray.sorting() != habits[earlier].tray.sorting()
    }
  }
}

// One of `others` is from the same sorting, and is at least as strong.
spec fn Habit.is_outranked_in(self, others: [Habit]) -> Bool {
  any other in others {
    other.tray.sorting() == @tray.sorting() and not @is_stronger_than(other)
  }
}

pub fn Assay.verdict(self) -> Verdict? {
  claim (result is none) == (@batch.coins.size < 70)

  // Nobody is accused unless one of their trays is outside its range.
  claim (result == :flagged) == any tally in @tallies { tally.is_beyond_range() }

  if @batch.coins.size < min_coins { return none }
  if @tallies.any(tally => tally.lean() is not none) { :flagged } else { :passed }
}
