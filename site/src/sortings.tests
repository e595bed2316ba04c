import ./batches { batch_of, range_of }

fn trays_for(sorting: Sorting, text: Str, range: Range? = none) -> List<Tray> {
  batch = batch_of(text, range: range)
  List.filled_by(batch.coins.size, place => sorting.tray_for(batch, place))
}

test "the last digit is the last one typed" {
  expect trays_for(:last_digit, "7 070 123459") == [:ending(7), :ending(0), :ending(9)]
}

test "a number goes by its longest run, and leading zeros count" {
  (kind, text) = each(
    (Repeat.no_repeat, "7 07 472 012345"),
    (Repeat.split, "070 474 1212 123451"),
    (Repeat.double, "00 007 447 744 1122 11211"),
    (Repeat.triple, "000 0007 112221 999999"),
  )
  expect trays_for(:repeats, text).all(tray => tray == :repeat(kind))
}

test "a step goes the shorter way round the dial, from one last digit to the next" {
  expect trays_for(:steps, "47 18 8 39 100 9 04 19 25") == [
    :first_coin(:steps), :step(1), :step(0), :step(1), :step(1), :step(-1), :step(5), :step(5),
    :step(-4),
  ]
}

test "equal numbers are separate coins" {
  piles = Sorting.last_digit.sort(batch_of("17 2 17"))
  expect piles[7] == Pile { tray: :ending(7), places: [0, 2] }
  expect piles.sum(pile => pile.places.size) == 3
}

test "an empty batch leaves every tray empty" {
  expect Sorting.all.map(
    sorting => sorting.sort(batch_of("", range: range_of("0", "10")))
      .count(pile => pile.places.is_empty())
  ) == [10, 4, 11, 10, 11]
}

test "only a range of over ten numbers has Size and Jumps" {
  expect sortings_for(none) == [:last_digit, :repeats, :steps]
  expect sortings_for(range_of("1", "10")) == [:last_digit, :repeats, :steps]
  expect sortings_for(range_of("0", "10")) == [:last_digit, :repeats, :steps, :size, :jumps]
}

test "size goes by value, and a jump by how far apart two sizes are" {
  (text, range) = ("007 38 120 0099 97", range_of("001", "120"))
  expect trays_for(:size, text, range: range) == [:size(0), :size(3), :size(9), :size(8), :size(8)]
  expect trays_for(:jumps, text, range: range)
    == [:first_coin(:jumps), :jump(3), :jump(6), :jump(1), :jump(0)]
}
