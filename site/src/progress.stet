// Compares a try with the one before it, to find which habits the class has broken.
import ./assay { Assay, Habit }

// Of the earlier try's `habits`, those that are `broken`, with the strongest first.
pub data Progress { habits: Int, broken: List<Habit> }

// A batch that's too small to judge tarnishes no tray, but that doesn't show that it broke a habit.
pub fn progress_between(earlier: Assay, later: Assay) -> Progress? {
  require earlier.batch.range == later.batch.range

  if earlier.verdict() != :flagged or later.verdict() is none { return none }
  habits = earlier.habits()
  Progress { habits: habits.size, broken: habits.filter(habit => not is_kept(habit, later)) }
}

fn is_kept(habit: Habit, later: Assay) -> Bool {
  later.tallies.any(tally => tally.pile.tray == habit.tray and tally.lean() == habit.lean)
}
