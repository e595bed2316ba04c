import ./batches { batch_of, range_of }

// Those with an odd seed have a range.
fn attempts_of(drawn: [(List<u16>, u32)]) -> List<Attempt> {
  drawn.first_items(4).map(((values, seed)) => {
    numbers = values.first_items(4).map(value => Int(value).zero_pad(3))
    range = if seed % 2 == 1 { some(range_of("000", "65535")) } else { none }
    Attempt(batch_of(numbers.join(" "), range: range), seed)
  })
}

// Where each try begins and ends in the saved text.
fn spans_of(all: [Attempt]) -> List<(Int, Int)> {
  var spans = List<(Int, Int)>(), start = `{"all":[`.size
  for attempt in all {
    end = start + json.encode(attempt).size
    spans.push((start, end))
    start = end + 1
  }

  spans
}

test "an undamaged logbook reads back as it was saved" (drawn: List<(List<u16>, u32)>) {
  saved = Logbook { all: attempts_of(drawn) }
  expect read_logbook(json.encode(saved)) == saved
}

expect json.encode(Logbook { damage: :everything }) == `{"all":[]}`

test "wherever it's cut short, just the tries before the cut are kept" (
  drawn: List<(List<u16>, u32)>,
) {
  all = attempts_of(drawn)
  (text, spans) = (json.encode(Logbook { all }), spans_of(all))
  for cut in 0..text.size {
    found = read_logbook(text.first_bytes(cut))
    expect found.all == all[..spans.count(((_, end)) => end <= cut)]
    expect found.damage is not none and (found.damage == :everything) == found.all.is_empty()
  }
}

test "a spoiled character costs just the try that it's in, and is reported" (
  drawn: List<(List<u16>, u32)>,
) {
  all = attempts_of(drawn)
  (text, spans) = (json.encode(Logbook { all }), spans_of(all))
  for at in 0..text.size {
    var others = copy all
    if spans.find_where(((start, end)) => start <= at < end) is some(hit) { _ = others.remove(hit) }
    found = read_logbook("{text[..at]}x{text[at + 1..]}")
    expect found.all == others

    // An empty logbook has no try to lose.
    expect found.damage is not none or all.is_empty()
  }
}

test "a text that isn't a logbook can't be read at all" {
  text = each("", "null", "[1]", "654321", `{"all":7}`, "[".repeat(10_000))
  expect read_logbook(text) == Logbook { damage: :everything }
}

expect read_logbook(`{"all":[{"coins":["x"],"seed":1},7]}`) == Logbook { damage: :tries(2) }

test "a try with an invalid range, or a coin outside it, is damaged" {
  ends = each(
    `"from":"1"`,
    `"to":"6"`,
    `"from":"","to":""`,
    `"from":"5","to":"5"`,
    `"from":"9","to":"3"`,
    `"from":"-1","to":"9"`,
    `"from":"0","to":"1000000"`,
    `"from":1,"to":6`,
    `"from":"1","to":"4"`,
    `"from":"6","to":"9"`,
  )
  expect read_logbook(`{"all":[{"coins":["5"],"seed":1,` + ends + `},{"coins":["7"],"seed":2}]}`)
    == Logbook { all: [Attempt(batch_of("7"), 2)], damage: :tries(1) }
}

test "recording or redrawing changes only the try that has the same range" {
  (plain, die) = (batch_of("1 2"), batch_of("1 2", range: range_of("1", "6")))
  var logbook = Logbook {}
  logbook.record(Attempt(plain, 1))
  logbook.record(Attempt(die, 2))
  logbook.redraw(Attempt(die, 3))
  expect logbook.all == [Attempt(plain, 1), Attempt(die, 3)]
}

test "a stray brace never parts a try from its range" {
  kept = Attempt(batch_of("1 2", range: range_of("1", "6")), 5)
  text = json.encode(Logbook { all: [kept] })
  brace = each("\{", "}")
  for at in 0..text.size {
    expect read_logbook("{text[..at]}{brace}{text[at + 1..]}").all.all(found => found == kept)
  }
}
