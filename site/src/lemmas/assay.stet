// Lemmas for picking one sorting's tallies out of an assay, and one habit from each sorting.
part of assay

proof fn filter_goes_by_piles(tallies: [Tally], sorting: Sorting) {
  claim tallies.filter(tally => tally.pile.tray.sorting() == sorting).map(tally => tally.pile)
    == tallies.map(tally => tally.pile).filter(pile => pile.tray.sorting() == sorting)

  if tallies.size > 0 { filter_goes_by_piles(tallies[..tallies.size - 1], sorting) }
}

proof fn filter_picks_one_sorting(
  endings: [Pile],
  repeats: [Pile],
  steps: [Pile],
  sorting: Sorting,
) {
  require endings.map(pile => pile.tray) == Sorting.last_digit.trays()
  require repeats.map(pile => pile.tray) == Sorting.repeats.trays()
  require steps.map(pile => pile.tray) == Sorting.steps.trays()
  claim (endings + repeats + steps).filter(pile => pile.tray.sorting() == sorting)
    == match sorting {
      :last_digit => endings
      :repeats => repeats
      :steps => steps
    }

  // The filter keeps one of the three lists whole, and nothing of the other two.
  filter_keeps_all_or_none(endings, :last_digit, sorting)
  filter_keeps_all_or_none(repeats, :repeats, sorting)
  filter_keeps_all_or_none(steps, :steps, sorting)
}

proof fn filter_keeps_all_or_none(piles: [Pile], own: Sorting, wanted: Sorting) {
  require piles.map(pile => pile.tray) == own.trays()
  claim piles.filter(pile => pile.tray.sorting() == wanted)
    == if own == wanted { piles } else { [] }
}

proof fn three_sortings_allow_three(habits: [Habit]) {
  require has_one_of_each_sorting_at_most(habits)
  claim habits.size <= 3

  if habits.size > 3 {
    fourth = habits[3].tray.sorting()
    prove fourth == habits[0].tray.sorting()
      or fourth == habits[1].tray.sorting()
      or fourth == habits[2].tray.sorting()
  }
}
