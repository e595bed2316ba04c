import ./batches { batch_of, range_of, with_doubles }
import ./ranges { Range }
import ./sortings { Tray }

// Just enough coins for a verdict.
fn seventy(number: Str, range: Range? = none) -> Batch {
  batch_of("{number} ".repeat(70), range: range)
}

// The number of the try that each one is compared with.
fn numbers_before(batches: [Batch]) -> List<Int?> {
  logbook = Logbook { all: batches.map(batch => Attempt(batch, 1)) }
  batches.map(batch => number_to_compare_with(batch, logbook))
}

test "a try is compared with the nearest one before it, and one that isn't in the logbook with none" {
  logbook = Logbook { all: ["1", "2", "3"].map(text => Attempt(seventy(text), 1)) }
  expect number_to_compare_with(seventy("1"), logbook) is none
  expect number_to_compare_with(seventy("2"), logbook) == 1
  expect number_to_compare_with(seventy("3"), logbook) == 2
  expect [1, 2].map(number => logbook.batch_of(number)) == [seventy("1"), seventy("2")]
  expect number_to_compare_with(seventy("4"), each(logbook, Logbook {})) is none
}

test "the two need the same range, written the same way" {
  expect numbers_before([
    seventy("1", range: range_of("1", "6")),
    seventy("2", range: range_of("1", "06")),
    seventy("3", range: range_of("01", "06")),
    seventy("4", range: range_of("01", "07")),
    seventy("5"),
    seventy("6", range: range_of("01", "07")),
  ]) == [none, 1, none, none, none, none]
}

test "the example is never compared, even if it's in the logbook" {
  var batches = ["1", "2", "3", "4"].map(text => seventy(text, range: range_of("000", "999")))
  batches[1] = example.attempt.batch()
  expect numbers_before(batches) == [none, none, none, 3]
}

test "tries of under seventy coins are passed over, and the other conditions go by the next" {
  (small, die) = (batch_of("7 ".repeat(69)), range_of("1", "6"))
  batches = [
    batch_of("8"),
    seventy("1"),
    small,
    batch_of("2", range: die),
    seventy("3"),
    seventy("4", range: die),
    batch_of("5"),
    seventy("6"),
  ]
  expect numbers_before(batches) == [none, none, 2, none, 2, none, none, none]
}

test "the example isn't passed over, or compared, when it's the nearest that has a verdict" {
  range = range_of("000", "999")
  batches = [
    seventy("1", range: range),
    example.attempt.batch(),
    batch_of("7 ".repeat(69), range: range),
    seventy("3", range: range),
  ]
  expect numbers_before(batches).all(number => number is none)
}

fn batch_before(shown: Batch, logbook: Logbook) -> Batch? {
  logbook.batch_of(try number_to_compare_with(shown, logbook))
}

type Coins = Int where 1 <= it <= 140

test "tries that are too small to judge change no other's comparison, wherever they are" (
  drawn: List<(Coins, Bool)>,
) {
  var all = List<Attempt>()
  for at, (coins, has_range) in drawn.first_items(8) {
    range = if has_range { some(range_of("0", "9")) } else { none }
    all.push(Attempt(batch_of("{at} ".repeat(coins), range: range), 1))
  }

  (whole, judged) =
    (Logbook { all }, Logbook { all: all.filter(attempt => attempt.coins.size >= 70) })
  for attempt in judged.all {
    expect batch_before(attempt.batch(), whole) == batch_before(attempt.batch(), judged)
  }
}

fn progress_from(earlier: Str, later: Str) -> Progress? {
  progress_between(Assay(batch_of(earlier)), Assay(batch_of(later)))
}

fn broken_between(earlier: Str, later: Str) -> List<(Tray, Lean)>? {
  :counted(_, broken) = try progress_from(earlier, later) else return none
  broken.map(habit => (habit.tray, habit.lean))
}

test "a habit is broken once its tray is back in range, or has gone too far the other way" {
  both: List<(Tray, Lean)> = [(:repeat(:no_repeat), :too_many), (:repeat(:double), :too_few)]
  expect broken_between(with_doubles(0), with_doubles(each(2, 20, 21))) == both
}

test "a habit that's only grown weaker isn't broken" {
  expect progress_from(with_doubles(60), with_doubles(21)) == :counted(2, [])
}

test "a habit isn't broken where no count could be too few, or too many, but it's still counted" {
  // One digit is sure to have no repeat, and can't be a double.
  expect progress_from(with_doubles(0), "7 ".repeat(100)) == :counted(2, [])

  // Of ten numbers that could be doubles, chance allows none to be, but not all ten.
  expect progress_from(with_doubles(0), "7 ".repeat(90) + "77 ".repeat(10)) == :counted(2, [])
}

test "only the habit's own side of the chance range needs room" {
  expect broken_between(with_doubles(21), "7 ".repeat(100))
    == [(:repeat(:no_repeat), :too_few), (:repeat(:double), :too_many)]
}

test "new habits don't come into it" {
  expect progress_from(with_doubles(21), "77 ".repeat(100)) == :counted(2, [])
}

test "there's nothing to break after a try that passed, or that was too small to judge" {
  expect progress_from(each(with_doubles(10), "777 ".repeat(69)), with_doubles(0)) is none
  expect progress_from(with_doubles(10), "77 ".repeat(70)) is none
}

test "sixty-nine coins break no habit, and seventy can" {
  expect progress_from(each(with_doubles(0), "17 ".repeat(70)), "77 ".repeat(each(1, 69))) is none
  expect broken_between("17 ".repeat(70), "77 ".repeat(70))
    == [(:repeat(:no_repeat), :too_many), (:repeat(:double), :too_few)]
}

test "a try needs nine tenths as many coins as the earlier one, rounded up" {
  (had, needed) = each((78, 71), (100, 90), (101, 91), (109, 99), (1000, 900))
  earlier = "17 ".repeat(had)
  expect progress_from(earlier, "77 ".repeat(each(70, needed - 1))) == :too_short(needed)
  expect broken_between(earlier, "77 ".repeat(needed))?.size == 2
}
