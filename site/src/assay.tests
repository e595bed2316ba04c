import random
import ./batches { batch_of, range_of, with_doubles }
import ./coins { draw_from, draw_like }

fn assay_of(text: Str) -> Assay { Assay(batch_of(text)) }

fn lean_of_doubles(count: Int) -> Lean? {
  assay_of(with_doubles(count)).tallies_for(:repeats)[2].lean()
}

test "a count on the edge of its range isn't flagged, and the next one is" {
  expect lean_of_doubles(1) == :too_few
  expect lean_of_doubles(2) is none and lean_of_doubles(20) is none
  expect lean_of_doubles(21) == :too_many
  expect assay_of(with_doubles(20)).verdict() == :passed
  expect assay_of(with_doubles(21)).verdict() == :flagged
}

test "a small batch gets no verdict, however blatant it is" {
  assay = assay_of("777 ".repeat(each(0, 1, 69)))
  expect assay.verdict() is none and assay.habits().is_empty()
  expect assay_of("777 ".repeat(70)).verdict() == :flagged
}

test "the first coin is alone in its tray of Steps and of Jumps, and isn't judged there" {
  sorting = each(Sorting.steps, Sorting.jumps)
  tally = Assay(batch_of("123 ".repeat(200), range: range_of("000", "999"))).tallies_for(sorting)[0]
  expect tally.pile == Pile { tray: :first_coin(sorting), places: [0] } and tally.chance is none
}

test "the rarest habit comes first, even when the odds are too small for a float" {
  habits = assay_of("777 ".repeat(each(70, 1000))).habits()
  expect habits.first_items(3).map(habit => habit.tray) == [:repeat(:triple), :ending(7), :step(0)]
}

// In exact fractions, the last three have odds of about 1 in 10^578, 10^577 and 10^553.
test "a rarer habit comes before one that's further from its range, however rare both are" {
  habits = assay_of("777 ".repeat(790) + "110 111 112 113 114 115 116 ".repeat(30)).habits()
  expect habits.first_items(4).map(habit => habit.tray)
    == [:repeat(:triple), :ending(7), :step(0), :repeat(:no_repeat)]
}

test "counting upward is caught by its steps alone" {
  habits = assay_of(List.filled_by(100, n => n.zero_pad(2)).join(" ")).habits()
  expect habits[0] is Habit { tray: :step(1), lean: :too_many, count: 99, low: 2, high: 20, .. }
  expect habits.size == 10 and habits.all(habit => habit.tray.sorting() == :steps)
}

test "the page's own batches are accused less than 1 time in 20" {
  batch = batch_of("123 ".repeat(200))
  verdicts = List.filled_by(1000, seed => Assay(draw_like(batch, seed)).verdict())
  expect 10 < verdicts.count(verdict => verdict == :flagged) < 50
}

test "so are honest numbers from the ranges that teachers ask for, with no leading zeros" {
  (least, most) = each((1, 10), (1, 50), (1, 100), (10, 99), (100, 999), (1, 1000))
  var rng = random.new(1), accused = 0
  for _ in 0..1000 {
    text = List.filled_by(200, _ => "{least + rng.below(most - least + 1)}").join(" ")
    if assay_of(text).verdict() == :flagged { accused += 1 }
  }

  expect accused < 50
}

test "so are numbers drawn from a stated range, however uneven it is" {
  set_time_limit(2m)
  (from, to) = each(("0", "1"), ("1", "6"), ("1", "25"), ("001", "120"), ("1", "99999"))
  range = range_of(from, to)
  verdicts = List.filled_by(
    300,
    seed => Assay(Batch { coins: draw_from(range, 100, seed), range }).verdict(),
  )
  expect verdicts.count(verdict => verdict == :flagged) < 15
}
