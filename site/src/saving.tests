// These tests look at the browser's storage, and at what the logbook makes of it.
import test_tabs { BrowserTab, css }
import ./visits { mint_numbers, open_still_page }

with test_tabs

const one_damaged = `{"all":[{"coins":["1","2","3"],"seed":1},{"coins":["4","x"],"seed":2},{"coins":["007","8"],"seed":3}]}`

fn open_logbook(saved: Str) -> BrowserTab {
  tab = open_still_page(width: 320)
  tab.store(:local, "attempts", saved)
  tab.reload()
  tab
}

// The names and sizes of the tries that are listed after the example.
fn tries(tab: BrowserTab) -> List<Text> { tab.texts(css("li + li .entry .name > *")) }

fn notices(tab: BrowserTab) -> List<Text> { tab.texts(css("[aria-label=Logbook] .warning")) }

test "a damaged try is left out and reported, and the others are kept" {
  tab = open_logbook(one_damaged)
  expect tries(tab) == ["Try 1", "3 coins", "Try 2", "2 coins"]
  expect notices(tab) == ["1 try couldn't be read."]
  tab.click("Add more numbers")
  expect tab.value("The class's numbers") == "007 8"

  mint_numbers(tab, "9 9")
  expect tab.texts(css(".subject")) == ["Try 3, 2 coins"]
  tab.reload()
  expect tries(tab) == ["Try 1", "3 coins", "Try 2", "2 coins", "Try 3", "2 coins"]
}
