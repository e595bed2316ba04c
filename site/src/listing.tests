import ./batches { batch_of }

fn try_of(numbers: Str, seed: Int = 1) -> Attempt { Attempt(batch_of(numbers), seed) }

test "unsaved tries follow the stored ones, until they're stored themselves" {
  var listing = Listing(Attempts { all: [try_of("1")] })
  for numbers in ["2", "3", "4"] { listing.record(try_of(numbers)) }

  listing.catch_up(Attempts { all: [try_of("1"), try_of("5"), try_of("3", seed: 9)] })
  expect listing.attempts.all
    == [try_of("1"), try_of("5"), try_of("3", seed: 9), try_of("2"), try_of("4")]
  listing.catch_up(Attempts {})
  expect listing.attempts.all == [try_of("2"), try_of("4")] and listing.has_unsaved()
  listing.catch_up(copy listing.attempts)
  expect listing.attempts.all == [try_of("2"), try_of("4")] and not listing.has_unsaved()
}

test "a stored try's unsaved seed lasts until another tab redraws or erases that try" {
  (stored, redrawn) = (try_of("1"), try_of("1", seed: 2))
  (now, listed): (List<Attempt>, List<Attempt>) = each(
    ([try_of("5"), stored], [try_of("5"), redrawn]),
    ([try_of("1", seed: 3)], [try_of("1", seed: 3)]),
    ([], []),
  )

  var listing = Listing(Attempts { all: [stored] })
  if each(false, true) { listing.record(redrawn) } else { listing.redraw(redrawn) }
  expect listing.has_unsaved()
  listing.catch_up(Attempts { all: now })
  expect listing.attempts.all == listed and listing.has_unsaved() == listed.has(redrawn)
}
