import ./batches { batch_of }

fn try_of(numbers: Str, seed: Int = 1) -> Attempt { Attempt(batch_of(numbers), seed) }

test "unsaved tries follow the stored ones, until they're stored themselves" {
  var tab = TabLogbook(Logbook { all: [try_of("1")] })
  for numbers in ["2", "3", "4"] { tab.record(try_of(numbers)) }

  tab.catch_up(Logbook { all: [try_of("1"), try_of("5"), try_of("3", seed: 9)] })
  expect tab.logbook.all
    == [try_of("1"), try_of("5"), try_of("3", seed: 9), try_of("2"), try_of("4")]
  tab.catch_up(Logbook {})
  expect tab.logbook.all == [try_of("2"), try_of("4")] and tab.has_unsaved()
  tab.catch_up(copy tab.logbook)
  expect tab.logbook.all == [try_of("2"), try_of("4")] and not tab.has_unsaved()
}

test "a stored try's unsaved seed lasts until another tab redraws or erases that try" {
  (stored, redrawn) = (try_of("1"), try_of("1", seed: 2))
  (now, listed): (List<Attempt>, List<Attempt>) = each(
    ([try_of("5"), stored], [try_of("5"), redrawn]),
    ([try_of("1", seed: 3)], [try_of("1", seed: 3)]),
    ([], []),
  )

  var tab = TabLogbook(Logbook { all: [stored] })
  if each(false, true) { tab.record(redrawn) } else { tab.redraw(redrawn) }
  expect tab.has_unsaved()
  tab.catch_up(Logbook { all: now })
  expect tab.logbook.all == listed and tab.has_unsaved() == listed.has(redrawn)
}
