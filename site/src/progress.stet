// Compares a try with the one before it, to find which habits the class has broken.
import ./assay { Assay, Habit }
import ./attempts { Attempts }
import ./coins { Batch }

pub data NumberedTry { number: Int, batch: Batch }

// The try to compare `shown` with. Minting never records the example, but a logbook that's read
// from storage could still have it.
pub fn try_before(shown: Batch, attempts: Attempts, example: Batch) -> NumberedTry? {
  number = (try attempts.number_of(shown)) - 1
  if number == 0 { return none }
  batch = attempts.all[number - 1].batch()
  if batch.range != shown.range or batch == example or shown == example { return none }
  NumberedTry { number, batch }
}

// Of the earlier try's `habits`, those that are `broken`, with the strongest first.
pub data Progress { habits: Int, broken: List<Habit> }

// A batch that's too small to judge tarnishes no tray, but that doesn't show that it broke a habit.
pub fn progress_between(earlier: Assay, later: Assay) -> Progress? {
  require earlier.batch.range == later.batch.range

  if earlier.verdict() != :flagged or later.verdict() is none { return none }
  habits = earlier.habits()
  Progress { habits: habits.size, broken: habits.filter(habit => not is_kept(habit, later)) }
}

fn is_kept(habit: Habit, later: Assay) -> Bool {
  later.tallies.any(tally => tally.pile.tray == habit.tray and tally.lean() == habit.lean)
}
