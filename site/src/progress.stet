// Compares a try with an earlier one, to find which habits the class has broken.
import ./assay { Assay, Habit, Lean, Tally, is_strongest_first, min_coins }
import ./attempts { Attempt }
import ./coins { Batch }
import ./example { is_example }
import ./logbook { Logbook }

// The number of the try to compare `shown` with, which is the nearest earlier one that has a
// verdict. Minting never records the example, but a logbook that's read from storage could still
// have it.
pub fn number_to_compare_with(shown: Batch, logbook: Logbook) -> Int? {
  claim (result is not none)
    == (logbook.number_of(shown) is some(own) and not is_example(shown) and any at in 0..own - 1 {
      is_nearest_judged(at, own - 1, logbook.all)
        and logbook.all[at].range() == shown.range
        and not is_example(logbook.all[at].batch())
    })

  claim if result is some(number) {
    logbook.number_of(shown) is some(own) and is_nearest_judged(number - 1, own - 1, logbook.all)
  }

  // No try is held against itself, the example, or trays that mean something else.
  claim if result is some(number) {
    earlier = logbook.batch_of(number)
    earlier != shown and not is_example(earlier) and earlier.range == shown.range
  }

  before = logbook.all[..(try logbook.number_of(shown)) - 1]
  nearest = try before.find_last_where(attempt => attempt.coins.size >= min_coins)
  batch = before[nearest].batch()
  if batch.range != shown.range or is_example(batch) or is_example(shown) { return none }
  nearest + 1
}

// The try at `at` has a verdict, and none has from there up to the one at `own`.
spec fn is_nearest_judged(at: Int, own: Int, all: [Attempt]) -> Bool {
  0 <= at < own <= all.size
    and all[at].coins.size >= 70
    and every between in at + 1..own { all[between].coins.size < 70 }
}

// Of the earlier try's `habits`, those that are `broken`, with the strongest first. A much shorter
// try gets no count, since the same habits would fit inside its chance ranges.
pub type Progress = counted(habits: Int, broken: List<Habit>) | too_short(coins_needed: Int)

// All that the card needs for its line.
pub data ProgressReport { earlier_number: Int, earlier_coins: Int, progress: Progress }

pub fn report_progress(earlier_number: Int, earlier: Batch, later: Assay) -> ProgressReport? {
  progress = try progress_between(Assay(earlier), later)
  ProgressReport { earlier_number, earlier_coins: earlier.coins.size, progress }
}

// A batch that's too small to judge tarnishes no tray, but that doesn't show that it broke a habit.
pub fn progress_between(earlier: Assay, later: Assay) -> Progress? {
  require earlier.batch.range == later.batch.range
  claim (result is not none) == (earlier.verdict() == :flagged and later.batch.coins.size >= 70)

  // It counts each habit on the earlier card once, and takes the broken ones from that card.
  spec card = earlier.habit_lists().in_full + earlier.habit_lists().folded
  claim if result is some(:counted(total, broken)) {
    total == card.size
      and is_permutation(broken, card.filter(habit => has_gone(habit, later)))
      and is_strongest_first(broken)
  }

  // No habit is called broken unless its tray could have shown it again.
  claim if result is some(:counted(_, broken)) {
    every habit in broken { could_show_again(habit, later) }
  }

  // Habits are never counted on much less evidence than found them.
  spec had = earlier.batch.coins.size
  claim if result is some(:counted(_, _)) { 10 * later.batch.coins.size >= 9 * had }

  // A short try is asked for more coins than it has, and for the fewest that would do.
  claim if result is some(:too_short(least)) {
    least > later.batch.coins.size and 10 * (least - 1) < 9 * had <= 10 * least
  }

  // A class gets no credit for standing still. A pass breaks every habit that could have shown.
  claim if result is some(:counted(_, broken)) and identical(earlier, later) { broken.is_empty() }
  claim if result is some(:counted(_, broken)) and later.verdict() == :passed {
    broken.size == card.count(habit => could_show_again(habit, later))
  }

  if earlier.verdict() != :flagged or later.verdict() is none { return none }
  needed = (9 * earlier.batch.coins.size).ceil_div(10)
  if later.batch.coins.size < needed { return :too_short(needed) }

  habits = earlier.habits()
  prove is_permutation(habits, card)
  proof permutation_filter(habits, card, habit => has_gone(habit, later))
  prove if identical(earlier, later) {
    every habit in habits { shows_again(habit, later) }
  }

  prove if later.verdict() == :passed {
    card.count(habit => has_gone(habit, later))
      == card.count(habit => could_show_again(habit, later))
  } by {
    if later.verdict() == :passed {
      count_same(card, habit => has_gone(habit, later), habit => could_show_again(habit, later))
    }
  }

  :counted(habits.size, habits.filter(habit => is_broken(habit, later)))
}

fn is_broken(habit: Habit, later: Assay) -> Bool {
  claim result == has_gone(habit, later)

  coins = later.batch.coins.size
  later.tallies.any(tally => tally.pile.tray == habit.tray and can_lean(tally, habit.lean, coins))
    and not later.tallies.any(tally => tally.pile.tray == habit.tray and tally.lean() == habit.lean)
}

// Few coins or short numbers can give a tray a chance range with no count beyond it on one side.
fn can_lean(tally: Tally, lean: Lean, coins: Int) -> Bool {
  chance = tally.chance else return false
  match lean {
    :too_few => chance.low > 0
    :too_many => chance.high < coins
  }
}

spec fn has_gone(habit: Habit, later: Assay) -> Bool {
  could_show_again(habit, later) and not shows_again(habit, later)
}

// The habit's tray is beyond its chance range again, on the same side.
spec fn shows_again(habit: Habit, later: Assay) -> Bool {
  any tally in later.tallies {
    tally.pile.tray == habit.tray and tally.chance is some(chance) and match habit.lean {
      :too_many => tally.pile.places.size > chance.high
      :too_few => tally.pile.places.size < chance.low
    }
  }
}

// Some count of the later try's coins would put the habit's tray beyond its range, on that side.
spec fn could_show_again(habit: Habit, later: Assay) -> Bool {
  any tally in later.tallies {
    tally.pile.tray == habit.tray
      and tally.chance is some(chance)
      and any count in 0..=later.batch.coins.size {
        if habit.lean == :too_many { count > chance.high } else { count < chance.low }
      }
  }
}
