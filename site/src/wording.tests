import ./batches { range_of }

expect how_often(1.0 / 37_648.0) == "about 1 time in 38,000"
expect how_often(0.001) == "about 1 time in 1,000"
expect how_often(1.0 / 940_000.0) == "about 1 time in 940,000"
expect how_often(1.0 / 1_100_000.0) == "less than 1 time in a million"
expect how_often(0.0) == "less than 1 time in a million"

fn all_trays() -> List<Tray> { Sorting.all.flat_map(sorting => sorting.trays()) }

const habit_names: List<(Tray, Text)> = [
  (:ending(0), "ending on 0"),
  (:ending(1), "ending on 1"),
  (:ending(2), "ending on 2"),
  (:ending(3), "ending on 3"),
  (:ending(4), "ending on 4"),
  (:ending(5), "ending on 5"),
  (:ending(6), "ending on 6"),
  (:ending(7), "ending on 7"),
  (:ending(8), "ending on 8"),
  (:ending(9), "ending on 9"),
  (:repeat(:no_repeat), "all-different digits"),
  (:repeat(:split), "split repeats, like 474"),
  (:repeat(:double), "doubled digits, like 44"),
  (:repeat(:triple), "triples, like 444"),
  (:step(-4), "stepping down by 4"),
  (:step(-3), "stepping down by 3"),
  (:step(-2), "stepping down by 2"),
  (:step(-1), "stepping down by 1"),
  (:step(0), "the same ending twice in a row"),
  (:step(1), "stepping up by 1"),
  (:step(2), "stepping up by 2"),
  (:step(3), "stepping up by 3"),
  (:step(4), "stepping up by 4"),
  (:step(5), "stepping by 5"),
  (:size(0), "01 to 02"),
  (:size(1), "03"),
  (:size(2), "04 to 05"),
  (:size(3), "06"),
  (:size(4), "07 to 08"),
  (:size(5), "09"),
  (:size(6), "10 to 11"),
  (:size(7), "12"),
  (:size(8), "13 to 14"),
  (:size(9), "15"),
  (:jump(0), "staying the same size"),
  (:jump(1), "jumping 1 tray"),
  (:jump(2), "jumping 2 trays"),
  (:jump(3), "jumping 3 trays"),
  (:jump(4), "jumping 4 trays"),
  (:jump(5), "jumping 5 trays"),
  (:jump(6), "jumping 6 trays"),
  (:jump(7), "jumping 7 trays"),
  (:jump(8), "jumping 8 trays"),
  (:jump(9), "jumping 9 trays"),
]

test "every habit that there can be has the right name" {
  expect habit_names.map(row => row.0) == all_trays().filter(tray => tray is not :first_coin(_))
  (lean, verb, count) = each((Lean.too_many, "Favors", 40), (Lean.too_few, "Avoids", 2))
  for (tray, name) in habit_names {
    habit = Habit { tray, lean, count, low: 8, high: 34, log_rarity: -11.5 }
    expect name_of_habit(habit, range_of("01", "15")) == "{verb} {name}"
  }
}

test "every tray has the right name in the ledger and under the loupe" {
  expect all_trays().map(tray => name_of_tray(tray, range_of("01", "15"))) == [
    "Ends on 0", "Ends on 1", "Ends on 2", "Ends on 3", "Ends on 4", "Ends on 5", "Ends on 6",
    "Ends on 7", "Ends on 8", "Ends on 9", "No repeat", "Split", "Double", "Triple", "First coin",
    "Step of −4", "Step of −3", "Step of −2", "Step of −1", "Step of 0", "Step of +1", "Step of +2",
    "Step of +3", "Step of +4", "Step of +5", "01 to 02", "03", "04 to 05", "06", "07 to 08", "09",
    "10 to 11", "12", "13 to 14", "15", "First coin", "Jump of 0", "Jump of 1", "Jump of 2",
    "Jump of 3", "Jump of 4", "Jump of 5", "Jump of 6", "Jump of 7", "Jump of 8", "Jump of 9",
  ]
}

test "the page says why chance has no say in a tray" {
  expect why_unjudged(:last_digit, range_of("1", "6")) == [
    "Not judged, since no number from 1 to 6 can land there: Ends on 0, Ends on 7, Ends on 8, Ends on 9.",
  ]
  expect why_unjudged(:steps, range_of("1", "5"))
    == ["Not judged, since no two numbers from 1 to 5 make such a step: Step of +5."]
  expect why_unjudged(:steps, range_of("1", "6")).is_empty()
    and why_unjudged(:repeats, none).is_empty()
}
