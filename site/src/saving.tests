// These tests look at the browser's storage, and at what the logbook makes of it when it's damaged.
// Those that fill it are in full_storage.tests.
import test_tabs { BrowserTab, css, wait }
import ./batches { cut_short, example_numbers }
import ./visits {
  choose_sorting, choose_try, erase, fields_of, is_stored, mint_numbers, notices, open_logbook,
  open_quick_page, open_rolling_page, paste_numbers, state_range, tries, tries_of,
}

with test_tabs

const one_damaged = `{"all":[{"coins":["1","2","3"],"seed":1},{"coins":["4","x"],"seed":2},{"coins":["007","8"],"seed":3}]}`

test "a damaged try is left out and reported, and the others are kept" {
  tab = open_logbook(one_damaged)
  expect tries(tab) == tries_of([3, 2])
  expect notices(tab) == ["1 try couldn't be read."]
  tab.click("Add more numbers")
  expect tab.value("The class's numbers") == "007 8"

  mint_numbers(tab, "9 9")
  expect tab.texts(css(".subject")) == ["Try 3, 2 coins"]
  tab.reload()
  expect tries(tab) == tries_of([3, 2, 2])
}

const whole_tries: List<Text> = [`{"coins":["1","2","3"],"seed":11}`, `{"coins":["007"],"seed":22}`]

const damaged_tries: List<Text> = [
  `{"coins":["654321","x"],"seed":5}`,
  `{"coins":["654321","1234567"],"seed":5}`,
  `{"coins":[654321],"seed":5}`,
  `{"coins":["654321"],"seed":"five"}`,
  `{"coins":["654321"]}`,
  `"654321"`,
  `null`,
  `{"coins":["654321],"seed":5}`,
  `{"coins":["654321"],"seed":5`,
]

fn logbook_of(saved_tries: [Text]) -> Text { `{"all":[` + saved_tries.join(",") + "]}" }

test "whatever is wrong with a try, and wherever it is, the others keep their coins and seeds" {
  set_time_limit(2m)
  tab = open_quick_page()
  place = each(0..=whole_tries.size)
  tab.type("The class's numbers", "9 9")
  for damaged in damaged_tries {
    tab.store(
      :local,
      "attempts",
      logbook_of(whole_tries[..place] + [damaged] + whole_tries[place..]),
    )
    expect tries(tab) == tries_of([3, 1])
    expect notices(tab) == ["1 try couldn't be read."]
    tab.click("Mint the coins")
    saved = tab.stored(:local, "attempts") else panic("nothing was saved")
    expect saved.starts_with(`{"all":[` + whole_tries.join(",") + `,{"coins":["9","9"]`)
  }
}

test "the logbook counts the tries that it couldn't read, and says nothing if there are none" {
  tab = open_logbook(logbook_of(whole_tries + damaged_tries[..3]))
  expect notices(tab) == ["3 tries couldn't be read."]
  tab.store(:local, "attempts", logbook_of(whole_tries))
  expect notices(tab).is_empty()
}

test "a logbook that's cut short keeps the tries before the cut, and says that it's damaged" {
  (kept, notice): (Str, Text) = each(
    (`,{"coins":["007"],"seed":2`, "1 try couldn't be read."),
    (",", "Part of the logbook couldn't be read."),
  )
  tab = open_logbook(`{"all":[` + whole_tries[0] + kept)
  expect tries(tab) == tries_of([3]) and notices(tab) == [notice]
}

test "an erase leaves nothing of a logbook that was damaged" {
  tab = open_logbook(one_damaged)
  mint_numbers(tab, "9 9")
  expect is_stored(tab, "007")
  erase(tab)
  expect tries(tab).is_empty() and notices(tab).is_empty()
  expect not is_stored(tab, "007")
}

test "a logbook that can't be read at all says so, and stays until it's erased" {
  tab = open_logbook(cut_short)
  expect tries(tab).is_empty() and notices(tab) == ["The logbook couldn't be read."]
  tab.click("Start a new class")
  tab.click("Cancel")
  expect notices(tab).size == 1 and tab.stored(:local, "attempts") == cut_short
  erase(tab)
  tab.reload()
  expect notices(tab).is_empty() and not is_stored(tab, "654321")
}

test "the offer to erase follows what another tab leaves and removes" {
  (first, second) = (open_quick_page(), open_quick_page())
  first.store(:local, "attempts.unread", cut_short)
  expect first.is_visible("Start a new class")
  second.reload()
  erase(second)
  expect not first.is_visible("Start a new class")
}

test "rolling again and redrawing keep every try" {
  set_time_limit(2m)
  tab = open_rolling_page()
  mint_numbers(tab, "1 2 3")
  mint_numbers(tab, "4 5")
  wait(4s)
  tab.click(each("Roll again", "Redraw the page's batch"))
  tab.reload()
  expect tries(tab) == tries_of([3, 2])
}

test "nor does any other control remove a stored try" {
  set_time_limit(3m)
  tab = open_quick_page()
  state_range(tab, "000", "999")
  mint_numbers(tab, example_numbers()[..70].join(" "))
  saved = tab.stored(:local, "attempts") else panic("nothing was saved")
  for title in ["Repeated digits", "Steps between neighbors", "Size", "Jumps", "Last digit"] {
    choose_sorting(tab, title)
  }

  tab.press_in(css(".invented canvas"), "right")
  tab.click(css(".habit:first-child button"))
  for button in ["Try to fool it", "Edit these numbers", "Start a new class", "Cancel"] {
    tab.click(button)
  }

  for name in ["Example class", "Try 1"] { choose_try(tab, name) }

  state_range(tab, "1", "6")
  paste_numbers(tab, "1 2")
  tab.click("Assay 100 random batches")
  expect tab.stored(:local, "attempts") == saved
  expect tries(tab) == ["Try 1, 70 coins, 000 to 999"]
}

// Opens a try of three coins, and gives the card's subject and then the page's coins.
fn open_try(tab: BrowserTab, number: Int) -> List<Text> {
  choose_try(tab, "Try {number}")
  var seen = tab.texts(css(".subject"))
  for _ in 0..3 {
    tab.press_in(css(".drawn canvas"), "right")
    seen.append(tab.texts(css(".loupe .coin")))
  }

  seen
}

test "each try keeps its range and its page's batch, and an old one opens without a range" {
  set_time_limit(3m)
  tab = open_logbook(`{"all":[{"coins":["1","2","3"],"seed":1}]}`)
  expect open_try(tab, 1) == ["Try 1, 3 coins", "7", "5", "5"]
  for (from, to, name) in [("1", "6", "Try 2"), ("1", "06", "Try 2"), ("01", "06", "Try 3")] {
    state_range(tab, from, to)
    mint_numbers(tab, "1 2 3")
    expect tab.has_text(css(".subject"), name)
  }

  before = [1, 2, 3].map(number => open_try(tab, number))
  tab.type("To", "50")
  expect tab.texts(css(".subject")) == ["Try 3, 3 coins from 01 to 06"]
  tab.reload()
  expect tab.browser_messages() == ["Leave site?"] and fields_of(tab) == ["01", "50"]
  expect tries(tab) == ["Try 1, 3 coins", "Try 2, 3 coins, 1 to 6", "Try 3, 3 coins, 01 to 06"]
  expect [1, 2, 3].map(number => open_try(tab, number)) == before

  saved = tab.stored(:local, "attempts") else panic("nothing was saved")
  tab.store(:local, "attempts", saved.cut_text(`,"from":"01"`).0)
  tab.reload()
  expect notices(tab) == ["1 try couldn't be read."] and tries(tab).size == 2
  expect [1, 2].map(number => open_try(tab, number)) == before[..2]
}

test "numbers confined to the 700s are caught, and a saved coin outside the range damages its try" {
  set_time_limit(2m)
  tab = open_quick_page()
  state_range(tab, "000", "999")
  mint_numbers(tab, example_numbers().map(number => "7{number[1..]}").join(" "))
  expect tab.texts(css("[aria-current=true] .result > *")) == ["Counterfeit", "28 tarnished"]
  expect tab.texts(css(".habit h3"))[..2] == ["Favors 700 to 799", "Favors staying the same size"]

  saved = tab.stored(:local, "attempts") else panic("nothing was saved")
  tab.store(:local, "attempts", saved.replace(`["772"`, `["1000"`))
  tab.reload()
  expect tries(tab).is_empty() and notices(tab) == ["1 try couldn't be read."]
}
