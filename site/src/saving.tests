// These tests look at the browser's storage, and at what the logbook makes of it.
import test_tabs { BrowserTab, TabStorageArea, css }
import ./visits { mint_numbers, open_still_page }

with test_tabs

const one_damaged = `{"all":[{"coins":["1","2","3"],"seed":1},{"coins":["4","x"],"seed":2},{"coins":["007","8"],"seed":3}]}`

fn open_logbook(saved: Str) -> BrowserTab {
  tab = open_still_page(width: 320)
  tab.store(:local, "attempts", saved)
  tab.reload()
  tab
}

// The names and sizes of the tries that are listed after the example.
fn tries(tab: BrowserTab) -> List<Text> { tab.texts(css("li + li .entry .name > *")) }

fn notices(tab: BrowserTab) -> List<Text> { tab.texts(css("[aria-label=Logbook] .warning")) }

test "a damaged try is left out and reported, and the others are kept" {
  tab = open_logbook(one_damaged)
  expect tries(tab) == ["Try 1", "3 coins", "Try 2", "2 coins"]
  expect notices(tab) == ["1 try couldn't be read."]
  tab.click("Add more numbers")
  expect tab.value("The class's numbers") == "007 8"

  mint_numbers(tab, "9 9")
  expect tab.texts(css(".subject")) == ["Try 3, 2 coins"]
  tab.reload()
  expect tries(tab) == ["Try 1", "3 coins", "Try 2", "2 coins", "Try 3", "2 coins"]
}

const whole_tries: List<Text> = [`{"coins":["1","2","3"],"seed":11}`, `{"coins":["007"],"seed":22}`]

const damaged_tries: List<Text> = [
  `{"coins":["654321","x"],"seed":5}`,
  `{"coins":["654321","1234567"],"seed":5}`,
  `{"coins":[654321],"seed":5}`,
  `{"coins":["654321"],"seed":"five"}`,
  `{"coins":["654321"]}`,
  `"654321"`,
  `null`,
  `{"coins":["654321],"seed":5}`,
  `{"coins":["654321"],"seed":5`,
]

fn logbook_of(saved_tries: [Text]) -> Text { `{"all":[` + saved_tries.join(",") + "]}" }

test "whatever is wrong with a try, and wherever it is, the others keep their coins and seeds" {
  set_time_limit(2m)
  tab = open_still_page(width: 320)
  place = each(0..=whole_tries.size)
  tab.type("The class's numbers", "9 9")
  for damaged in damaged_tries {
    tab.store(
      :local,
      "attempts",
      logbook_of(whole_tries[..place] + [damaged] + whole_tries[place..]),
    )
    expect tries(tab) == ["Try 1", "3 coins", "Try 2", "1 coin"]
    expect notices(tab) == ["1 try couldn't be read."]
    tab.click("Mint the coins")
    saved = tab.stored(:local, "attempts") else panic("nothing was saved")
    expect saved.starts_with(`{"all":[` + whole_tries.join(",") + `,{"coins":["9","9"]`)
  }
}

test "the logbook counts the tries that it couldn't read, and says nothing if there are none" {
  tab = open_logbook(logbook_of(whole_tries + damaged_tries[..3]))
  expect notices(tab) == ["3 tries couldn't be read."]
  tab.store(:local, "attempts", logbook_of(whole_tries))
  expect notices(tab).is_empty()
}

test "a logbook that's cut short keeps the tries before the cut, and says that it's damaged" {
  (kept, notice): (Str, Text) = each(
    (`,{"coins":["007"],"seed":2`, "1 try couldn't be read."),
    (",", "Part of the logbook couldn't be read."),
  )
  tab = open_logbook(`{"all":[` + whole_tries[0] + kept)
  expect tries(tab) == ["Try 1", "3 coins"] and notices(tab) == [notice]
}

fn erase(tab: BrowserTab) {
  tab.click("Start a new class")
  tab.click("Erase")
}

// Whether the text is anywhere in the storage that outlasts the tab.
fn is_stored(tab: BrowserTab, text: Str) -> Bool {
  lasting: List<TabStorageArea> = [:local, :device, :unsent]
  lasting.any(
    area => tab.stored_keys(area).any(key => tab.stored(area, key)?.contains(text) == true)
  )
}

test "an erase leaves nothing of a logbook that was damaged" {
  tab = open_logbook(one_damaged)
  mint_numbers(tab, "9 9")
  expect is_stored(tab, "007")
  erase(tab)
  expect tries(tab).is_empty() and notices(tab).is_empty()
  expect not is_stored(tab, "007")
}
