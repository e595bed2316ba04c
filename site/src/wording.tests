import ./assay { Assay }
import ./batches { batch_of }

expect how_often(1.0 / 37_648.0) == "about 1 time in 38,000"
expect how_often(0.001) == "about 1 time in 1,000"
expect how_often(1.0 / 940_000.0) == "about 1 time in 940,000"
expect how_often(1.0 / 1_100_000.0) == "less than 1 time in a million"
expect how_often(0.0) == "less than 1 time in a million"

test "a plate counts the coins as they land, and shows the range that it's judged by" {
  steps = Assay(batch_of("7 ".repeat(200))).tallies_for(:steps)
  expect plate_for(steps[5], 50, false) == Plate { name: "0", count: "50", range: "8–34" }
  expect plate_for(steps[5], 199, true) == Plate { name: "0", count: "▲199", range: "8–34" }
  expect plate_for(steps[1], 0, true) == Plate { name: "−4", count: "▼0", range: "8–34" }
  expect plate_for(steps[0], 1, true) == Plate { name: "1st", count: "1", range: "" }
}

fn all_trays() -> List<Tray> { Sorting.all.flat_map(sorting => sorting.trays()) }

const habit_names: List<(Tray, Text)> = [
  (:ending(0), "ending on 0"),
  (:ending(1), "ending on 1"),
  (:ending(2), "ending on 2"),
  (:ending(3), "ending on 3"),
  (:ending(4), "ending on 4"),
  (:ending(5), "ending on 5"),
  (:ending(6), "ending on 6"),
  (:ending(7), "ending on 7"),
  (:ending(8), "ending on 8"),
  (:ending(9), "ending on 9"),
  (:repeat(:no_repeat), "all-different digits"),
  (:repeat(:split), "split repeats, like 474"),
  (:repeat(:double), "doubled digits, like 44"),
  (:repeat(:triple), "triples, like 444"),
  (:step(-4), "stepping down by 4"),
  (:step(-3), "stepping down by 3"),
  (:step(-2), "stepping down by 2"),
  (:step(-1), "stepping down by 1"),
  (:step(0), "the same ending twice in a row"),
  (:step(1), "stepping up by 1"),
  (:step(2), "stepping up by 2"),
  (:step(3), "stepping up by 3"),
  (:step(4), "stepping up by 4"),
  (:step(5), "stepping by 5"),
]

test "every habit that there can be has the right name" {
  expect habit_names.map(row => row.0) == all_trays().filter(tray => tray != :first_coin)
  (lean, verb, count) = each((Lean.too_many, "Favors", 40), (Lean.too_few, "Avoids", 2))
  for (tray, name) in habit_names {
    habit = Habit { tray, lean, count, low: 8, high: 34, log_rarity: -11.5 }
    expect name_of_habit(habit) == "{verb} {name}"
  }
}

test "every tray has the right name in the ledger and under the loupe" {
  expect all_trays().map(name_of_tray) == [
    "Ends on 0", "Ends on 1", "Ends on 2", "Ends on 3", "Ends on 4", "Ends on 5", "Ends on 6",
    "Ends on 7", "Ends on 8", "Ends on 9", "No repeat", "Split", "Double", "Triple", "First coin",
    "Step of −4", "Step of −3", "Step of −2", "Step of −1", "Step of 0", "Step of +1", "Step of +2",
    "Step of +3", "Step of +4", "Step of +5",
  ]
}
