import test_tabs { css }
import ./visits {
  choose_sorting, choose_try, erase, fields_of, mint_numbers, open_quick_page, open_rolling_page,
  open_still_page, paste_numbers, state_range,
}

with test_tabs

test "the desk counts the numbers as they're typed" {
  tab = open_still_page()
  expect tab.is_disabled("Mint the coins")
  tab.type("The class's numbers", "007")
  expect tab.is_visible("1 number. A verdict needs 69 more.")
  paste_numbers(tab, "1,".repeat(69))
  expect tab.is_visible("69 numbers. A verdict needs 1 more.")
  paste_numbers(tab, "1\n".repeat(70))
  expect tab.is_visible("70 numbers. That's enough for a verdict.")
}

test "minting starts the coins rolling, from the first sorting" {
  tab = open_rolling_page()
  choose_sorting(tab, "Repeated digits")
  tab.click("Skip to the end")
  mint_numbers(tab, "1 2 x 3")
  expect tab.is_visible("Skip to the end")
  expect tab.texts(css("[role=tab][aria-selected=true]")) == ["Last digit"]
  expect tab.texts(css(".machine h2 small")) == ["3 coins", "3 coins"]
}

test "a half-typed list outlasts a reload" {
  tab = open_still_page()
  tab.type("The class's numbers", "007 12")
  tab.reload()
  expect tab.value("The class's numbers") == "007 12"
}

test "the same coins are another try with another range, and over ten numbers have five sortings" {
  tab = open_quick_page()
  state_range(tab, "1", "10")
  mint_numbers(tab, "5 6")
  expect tab.texts(css(".subject")) == ["Try 1, 2 coins from 1 to 10"]
  expect tab.count(css("[role=tab]")) == 3
  tab.type("From", "0")
  tab.click("Mint the coins")
  expect tab.texts(css(".subject")) == ["Try 2, 2 coins from 0 to 10"]
  expect tab.texts(css("[role=tab]"))[3..] == ["Size", "Jumps"]
  choose_sorting(tab, "Size")
  expect tab.texts(css("tbody tr > :first-child"))[..2] == ["0 to 1", "2"]
}

test "each of the card's buttons sets the fields to the shown try's range, or blanks them" {
  set_time_limit(2m)
  (numbers, button) = each(
    ("1 ".repeat(70), "Try to fool it"),
    ("1 ".repeat(70), "Edit these numbers"),
    ("1 ".repeat(3), "Add more numbers"),
  )
  tab = open_quick_page()
  mint_numbers(tab, numbers)
  state_range(tab, "01", "6")
  tab.click("Mint the coins")
  choose_try(tab, "Try 1")
  tab.click(button)
  expect fields_of(tab) == ["", ""]
  choose_try(tab, "Try 2")
  tab.click(button)
  expect fields_of(tab) == ["01", "06"]
  expect tab.value("The class's numbers") == if button == "Try to fool it" { "" } else { numbers }
}

test "starting a new class leaves the fields" {
  tab = open_quick_page()
  state_range(tab, "1", "6")
  mint_numbers(tab, "1 2")
  erase(tab)
  expect fields_of(tab) == ["1", "6"] and tab.value("The class's numbers") == ""
}
