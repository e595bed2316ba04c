import test_tabs { css }
import ./batches { with_doubles }
import ./visits {
  choose_sorting, choose_try, erase, fields_of, mint_numbers, open_quick_page, open_rolling_page,
  open_still_page, paste_numbers, state_range, tries, tries_of,
}

with test_tabs

test "a class tries again, and the logbook keeps every try through a reload" {
  tab = open_still_page()
  mint_numbers(tab, with_doubles(0))
  tab.click("Try to fool it")
  expect tab.value("The class's numbers") == "" and tab.is_focused("The class's numbers")
  mint_numbers(tab, with_doubles(10))
  tab.reload()
  expect tab.texts(css(".subject")) == ["Try 2, 100 coins"]
  expect tries(tab) == tries_of([100, 100])
  expect tab.texts(css(".entry .result > *"))
    == ["Counterfeit", "15 tarnished", "Counterfeit", "2 tarnished", "Passed", "0 tarnished"]
  expect tab.count(css(".squares .crossed")) == 17

  choose_try(tab, "Try 1")
  expect tab.texts(css(".subject, .stamp")) == ["Try 1, 100 coins", "Counterfeit"]
  tab.click("Edit these numbers")
  expect tab.value("The class's numbers") == with_doubles(0)
}

test "the logbook doesn't give the verdict away while the coins roll" {
  tab = open_rolling_page()
  tab.click("Skip to the end")
  mint_numbers(tab, with_doubles(0))
  expect tab.texts(css(".entry .result strong")) == ["Counterfeit", "Rolling…"]
}

test "a small try has no verdict or squares in the logbook, and a judged one has 24 squares" {
  tab = open_still_page()
  mint_numbers(tab, "777 ".repeat(69))
  expect tab.texts(css(".entry[aria-current=true] .result > *")) == ["No verdict"]
  expect tab.count(css(".entry[aria-current=true] .squares span")) == 0
  mint_numbers(tab, "777 ".repeat(70))
  expect tab.count(css(".entry[aria-current=true] .squares span")) == 24
}

test "just the tarnished trays' squares have a cross drawn in them" {
  tab = open_still_page()
  crossed = List
    .filled_by(44, at => at + 1)
    .filter(place => { tab.count(css(".squares > :nth-child({place}) svg")) == 1 })

  expect crossed == [1, 6, 8, 11, 13, 17, 18, 19, 20, 22, 25, 35, 36, 38, 39]
}

test "minting the same numbers twice makes one try, and minting the example makes none" {
  tab = open_still_page()
  tab.click("Edit these numbers")
  tab.click("Mint the coins")
  mint_numbers(tab, "07 7")
  mint_numbers(tab, "07, 7")
  expect tries(tab) == ["Try 1, 2 coins, 000 to 999"]
  mint_numbers(tab, "7 7")
  expect tries(tab) == ["Try 1, 2 coins, 000 to 999", "Try 2, 2 coins, 000 to 999"]
}

test "a small batch can be added to" {
  tab = open_still_page()
  mint_numbers(tab, "007,12")
  tab.click("Add more numbers")
  expect tab.value("The class's numbers") == "007,12" and tab.is_focused("The class's numbers")
}

test "starting a new class asks first, and goes back to the example" {
  tab = open_still_page()
  mint_numbers(tab, "1 2 3")
  tab.click("Start a new class")
  tab.click("Cancel")
  expect tries(tab) == tries_of([3])
  erase(tab)
  expect tries(tab).is_empty() and tab.value("The class's numbers") == ""
  expect tab.texts(css(".subject")) == ["Example class, 200 coins from 000 to 999"]
}

test "two tabs share a logbook, and each keeps its own batch on the counter" {
  (first, second) = (open_still_page(), open_still_page())
  paste_numbers(first, "1 2 3")
  mint_numbers(second, "4 5")
  first.click("Mint the coins")
  expect tries(second) == tries_of([2, 3])
  expect first.texts(css(".subject")) == ["Try 2, 3 coins"]
  erase(first)
  expect second.texts(css(".subject")) == ["Unsaved try, 2 coins"]
}

test "redrawing in another tab doesn't bring an erased try back" {
  (first, second) = (open_still_page(), open_still_page())
  mint_numbers(second, "4 5")
  erase(first)
  second.click("Redraw the page's batch")
  expect tries(first).is_empty()
  expect second.texts(css(".subject")) == ["Unsaved try, 2 coins"]
}

test "the example's numbers without its range are a try, which shows Last digit in place of Size" {
  set_time_limit(2m)
  tab = open_quick_page()
  choose_sorting(tab, "Jumps")
  tab.click("Edit these numbers")
  expect fields_of(tab) == ["000", "999"]
  state_range(tab, "", "")
  tab.click("Mint the coins")
  expect tab.texts(css(".subject")) == ["Try 1, 200 coins"] and tab.count(css("[role=tab]")) == 3
  expect tab.has_text(css(".invented h2"), "Invented by the class")
  expect tab.count(css("[aria-current=true] .squares > *")) == 24
  expect tab.texts(css(".entry .result small")) == ["15 tarnished", "11 tarnished"]

  choose_try(tab, "Example class")
  expect tab.count(css("[aria-current=true] .squares > *")) == 44
  choose_sorting(tab, "Size")
  choose_try(tab, "Try 1")
  expect tab.has_text(css("[role=tab][aria-selected=true]"), "Last digit")

  choose_try(tab, "Example class")
  tab.click("Try to fool it")
  expect fields_of(tab) == ["000", "999"]
}
