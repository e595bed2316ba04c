// Lemmas for picking one sorting's tallies out of an assay, and one habit from each sorting or
// tray.
part of assay

proof fn filter_goes_by_piles(tallies: [Tally], sorting: Sorting) {
  claim tallies.filter(tally => tally.pile.tray.sorting() == sorting).map(tally => tally.pile)
    == tallies.map(tally => tally.pile).filter(pile => pile.tray.sorting() == sorting)

  if tallies.size > 0 { filter_goes_by_piles(tallies[..tallies.size - 1], sorting) }
}

proof fn filter_picks_one_sorting(batch: Batch, sorting: Sorting) {
  spec all = piles_in(:last_digit, batch)
    + piles_in(:repeats, batch)
    + piles_in(:steps, batch)
    + piles_in(:size, batch)
    + piles_in(:jumps, batch)
  claim all.filter(pile => pile.tray.sorting() == sorting) == piles_in(sorting, batch)

  // The filter keeps one of the five lists whole, and nothing of the other four.
  filter_keeps_all_or_none(batch, :last_digit, sorting)
  filter_keeps_all_or_none(batch, :repeats, sorting)
  filter_keeps_all_or_none(batch, :steps, sorting)
  filter_keeps_all_or_none(batch, :size, sorting)
  filter_keeps_all_or_none(batch, :jumps, sorting)
}

proof fn filter_keeps_all_or_none(batch: Batch, own: Sorting, wanted: Sorting) {
  claim piles_in(own, batch).filter(pile => pile.tray.sorting() == wanted)
    == if own == wanted { piles_in(own, batch) } else { [] }
}

proof fn five_sortings_allow_five(habits: [Habit]) {
  require has_one_of_each_sorting_at_most(habits)
  claim habits.size <= 5
}

proof fn piles_have_a_tray_once_at_most(batch: Batch, sorting: Sorting, tray: Tray) {
  claim piles_in(sorting, batch).count(pile => pile.tray == tray)
    <= if tray.sorting() == sorting { 1 } else { 0 }
}

proof fn habits_need_piles(tallies: [Tally], tray: Tray) {
  claim tallies.filter_map(tally => tally.habit()).count(habit => habit.tray == tray)
    <= tallies.map(tally => tally.pile).count(pile => pile.tray == tray)

  if tallies.size > 0 { habits_need_piles(tallies[..tallies.size - 1], tray) }
}
