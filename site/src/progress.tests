import ./assay { Lean }
import ./batches { batch_of, with_doubles }
import ./sortings { Tray }

fn progress_from(earlier: Str, later: Str) -> Progress? {
  progress_between(Assay(batch_of(earlier)), Assay(batch_of(later)))
}

fn broken_between(earlier: Str, later: Str) -> List<(Tray, Lean)>? {
  progress_from(earlier, later)?.broken.map(habit => (habit.tray, habit.lean))
}

test "a habit is broken once its tray is back in range, or has gone too far the other way" {
  both: List<(Tray, Lean)> = [(:repeat(:no_repeat), :too_many), (:repeat(:double), :too_few)]
  expect broken_between(with_doubles(0), with_doubles(each(2, 20, 21))) == both
}

test "a habit that's only grown weaker isn't broken" {
  expect progress_from(with_doubles(60), with_doubles(21)) == Progress { habits: 2, broken: [] }
}

test "new habits don't come into it" {
  expect progress_from(with_doubles(21), "77 ".repeat(100)) == Progress { habits: 2, broken: [] }
}

test "there's nothing to break after a try that passed, or that was too small to judge" {
  expect progress_from(each(with_doubles(10), "777 ".repeat(69)), with_doubles(0)) is none
}

test "sixty-nine coins break no habit, and seventy can" {
  expect progress_from(with_doubles(0), "77 ".repeat(each(1, 69))) is none
  expect progress_from(with_doubles(0), "77 ".repeat(70))?.broken.size == 2
}
