// These tests check that the page asks before unminted work is lost. full_storage.tests does the
// same for a try that couldn't be saved.
import test_tabs { css }
import ./visits {
  asks_before_leaving, choose_try, fields_of, mint_numbers, open_quick_page, open_still_page,
  paste_numbers, state_range,
}

with test_tabs

test "numbers that haven't been minted are never replaced without asking" {
  tab = open_still_page()
  paste_numbers(tab, "1 2 3")
  tab.click("Try to fool it")
  expect tab.value("The class's numbers") == "1 2 3"
  tab.click("Edit these numbers")
  tab.click("Cancel")
  expect tab.value("The class's numbers") == "1 2 3"
  tab.click("Edit these numbers")
  tab.click("Replace")
  expect tab.value("The class's numbers").starts_with("372 849 517")
  expect tab.is_focused("The class's numbers")
}

test "trying again asks before it drops the numbers that the trays had no room for" {
  tab = open_still_page()
  numbers = "1 ".repeat(1000) + "2 3"
  mint_numbers(tab, numbers)
  tab.click("Try to fool it")
  expect tab.value("The class's numbers") == numbers
  tab.click("Replace")
  expect tab.value("The class's numbers") == "" and tab.is_focused("The class's numbers")
}

test "unless the answer is yes, no button loses a word that the logbook doesn't have" {
  set_time_limit(2m)
  batch = "1 ".repeat(1000)
  text = each("372849517 {batch}", "{batch} seven", "{batch} 2", "2 {batch}", "seven")
  tab = open_still_page()
  mint_numbers(tab, batch)
  paste_numbers(tab, text)
  choose_try(tab, each("Example class", "Try 1"))
  button = each("Try to fool it", "Edit these numbers", "Start a new class")
  tab.click(button)
  if button == "Start a new class" { tab.click("Erase") }
  if tab.is_visible("Cancel") { tab.click("Cancel") }
  expect tab.value("The class's numbers") == text
}

test "a range that hasn't been minted with the box's coins isn't replaced without asking" {
  set_time_limit(2m)
  numbers = "1, ".repeat(70)
  tab = open_quick_page()
  mint_numbers(tab, numbers)
  state_range(tab, "1", "6")
  tab.click("Try to fool it")
  tab.click("Edit these numbers")
  expect tab.is_visible("Replace the range beside the box?")
  tab.click("Cancel")
  expect fields_of(tab) == ["1", "6"]
  tab.click("Edit these numbers")
  tab.click("Replace")
  expect fields_of(tab) == ["", ""] and tab.value("The class's numbers") == numbers
}

test "editing a try doesn't add a number that only the fields were keeping out" {
  set_time_limit(2m)
  tab = open_quick_page()
  mint_numbers(tab, "1 2")
  state_range(tab, "1", "6")
  mint_numbers(tab, "1 2 9")
  choose_try(tab, "Try 1")
  tab.click("Add more numbers")
  tab.click("Replace")
  expect fields_of(tab) == ["", ""] and tab.value("The class's numbers") == "1 2"
}

test "the browser asks before a half-typed list goes with its tab" {
  tab = open_still_page()
  tab.type("The class's numbers", "007 12")
  expect asks_before_leaving(tab)
}

test "a changed range or a number outside it is unminted work, but a number written differently isn't" {
  set_time_limit(2m)
  (text, from, to, is_unminted) = each(
    ("1 02", "1", "06", false),
    ("1 2 7", "1", "6", true),
    ("1 2", "01", "6", true),
    ("1 2", "1", "", true),
    ("1 2", "", "", true),
  )
  tab = open_quick_page()
  state_range(tab, "1", "6")
  mint_numbers(tab, text)
  state_range(tab, from, to)
  expect asks_before_leaving(tab) == is_unminted
  expect fields_of(tab) == [from, to]
}
