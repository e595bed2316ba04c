import test_tabs { BrowserTab, css }
import ./batches { die_pairs, example_numbers }
import ./example
import ./visits {
  choose_sorting, mint_numbers, open_quick_page, open_rolling_page, open_still_page, state_range,
  tries, tries_of,
}

with test_tabs

fn column(tab: BrowserTab, number: Int) -> Text {
  tab.texts(css("tbody tr > :nth-child({number})")).join(", ")
}

fn total(cells: Str) -> Int {
  cells
    .replace("▲", "")
    .replace("▼", "")
    .split_text(", ")
    .sum(cell => cell.to_int() else panic("that isn't a count"))
}

test "the ledger has the example's counts and ranges" {
  tab = open_still_page()
  expect column(tab, 4) == "▼1, 16, 14, 34, 20, ▼6, 14, ▲49, 23, 23"
  choose_sorting(tab, "Repeated digits")
  expect column(tab, 1) == "No repeat, Split, Double, Triple"
  expect column(tab, 2) == "144.0, 18.0, 36.0, 2.0"
  expect column(tab, 3) == "122 to 164, 6 to 33, 19 to 55, 0 to 8"
  expect column(tab, 4) == "▲190, 6, ▼4, 0"
  choose_sorting(tab, "Steps between neighbors")
  expect column(tab, 1).starts_with("First coin, Step of −4, Step of −3")
  expect column(tab, 4) == "1, 12, 15, ▼5, ▼6, ▼1, ▲53, 18, ▲36, 31, 22"
  choose_sorting(tab, "Size")
  expect column(tab, 3) == List.filled(10, "8 to 35").join(", ")
  expect column(tab, 4) == "▼2, 22, 20, 23, 21, 20, 22, 25, 24, 21"
  choose_sorting(tab, "Jumps")
  expect column(tab, 3)
    == "Not judged, 7 to 35, 19 to 55, 16 to 50, 13 to 45, 10 to 40, 7 to 35, 5 to 30, 2 to 25, 1 to 19, 0 to 13"
  expect column(tab, 4) == "1, ▼0, ▼7, 23, ▲48, ▲46, 27, 25, 18, 5, 0"
}

test "it holds its counts back until the coins have landed, and then marks the flagged ones" {
  tab = open_rolling_page()
  choose_sorting(tab, "Repeated digits")
  expect column(tab, 4) == "…, …, …, …" and column(tab, 5) == "…, …, …, …"
  expect tab.count(css("tbody .flagged")) == 0
  tab.click("Skip to the end")
  expect tab.texts(css("tbody .flagged")) == ["▲190", "▼4"]
}

test "a small batch is counted as it was typed, but not judged" {
  tab = open_still_page()
  mint_numbers(tab, "7 07 007 0007 070")
  choose_sorting(tab, "Repeated digits")
  expect column(tab, 4) == "2, 1, 1, 1"
  expect column(tab, 3) == "Not judged, Not judged, Not judged, Not judged"
}

test "redrawing changes the page's batch and leaves the class's alone" {
  tab = open_still_page()
  (invented, drawn) = (column(tab, 4), column(tab, 5))
  tab.click("Redraw the page's batch")
  expect column(tab, 4) == invented and column(tab, 5) != drawn
}

test "the page's batch is the same after a reload" {
  tab = open_still_page()
  mint_numbers(tab, "12 ".repeat(80))
  tab.click("Redraw the page's batch")
  drawn = column(tab, 5)
  tab.reload()
  expect column(tab, 5) == drawn
}

test "all of the largest batch lands in each sorting, on both sides" {
  tab = open_still_page()
  mint_numbers(tab, "1 22 303 4444 000005 ".repeat(250))
  for title in ["Last digit", "Repeated digits", "Steps between neighbors"] {
    choose_sorting(tab, title)
    expect total(column(tab, 4)) == 1000 and total(column(tab, 5)) == 1000
  }
}

test "an even die passes when its range is stated, and the trays that it can't fill aren't judged" {
  set_time_limit(3m)
  tab = open_quick_page()
  state_range(tab, "1", "6")
  mint_numbers(tab, die_pairs())
  expect tab.texts(css(".subject, .stamp")) == ["Try 1, 72 coins from 1 to 6", "Passed"]
  expect tab.count(css("[aria-current=true] .squares > *")) == 16
    and tab.count(css("[role=tab]")) == 3
  expect column(tab, 4) == "0, 12, 12, 12, 12, 12, 12, 0, 0, 0"
  expect column(tab, 3) == "Not judged{", 3 to 23".repeat(6)}{", Not judged".repeat(3)}"
  for _ in 0..2 {
    drawn = column(tab, 5)
    expect total(drawn) == 72 and drawn.starts_with("0, ") and drawn.ends_with(", 0, 0, 0")
    tab.click("Redraw the page's batch")
  }

  choose_sorting(tab, "Steps between neighbors")
  expect column(tab, 4).ends_with(", 4, 3") and column(tab, 3).ends_with(", 0 to 11, 0 to 13")

  mint_numbers(tab, "00{die_pairs()}")
  choose_sorting(tab, "Repeated digits")
  expect column(tab, 4) == "71, 0, 1, 0" and column(tab, 5) == "72, 0, 0, 0"
  expect column(tab, 3) == "Not judged, Not judged, Not judged, Not judged"
  expect tab.texts(css(".stamp")) == ["Passed"]
  expect tab.texts(css(".unjudged")) == [
    "Not judged, since no number from 1 to 6, written the range's way, can land there: Split, Double, Triple.",
    "Not judged, since every number from 1 to 6, written the range's way, must land there: No repeat.",
  ]

  state_range(tab, "", "")
  mint_numbers(tab, die_pairs())
  expect tab.texts(css("[aria-current=true] .result > *")) == ["Counterfeit", "4 tarnished"]
}

test "counting from 1 to 25 fills its uneven Size trays as chance would, but not its Jumps" {
  set_time_limit(2m)
  tab = open_quick_page()
  state_range(tab, "1", "25")
  mint_numbers(tab, List.filled_by(100, at => "{1 + at % 25}").join(" "))
  expect tab.count(css("[aria-current=true] .squares > *")) == 42
  expect tab.count(css("[aria-current=true] .crossed")) == 16
  expect tab.texts(css(".habit h3")) == ["Favors stepping up by 1", "Favors staying the same size"]
  choose_sorting(tab, "Size")
  expect column(tab, 1)
    == "1 to 3, 4 to 5, 6 to 8, 9 to 10, 11 to 13, 14 to 15, 16 to 18, 19 to 20, 21 to 23, 24 to 25"
  expect column(tab, 3) == List.filled(5, "3 to 24, 1 to 18").join(", ")
  expect column(tab, 4) == List.filled(5, "12, 8").join(", ")
  choose_sorting(tab, "Repeated digits")
  expect column(tab, 3) == "82 to 99, Not judged, 1 to 18, Not judged"
  expect column(tab, 4) == "92, 0, 8, 0"
  choose_sorting(tab, "Jumps")
  expect tab.texts(css("tbody tr:nth-child(2) > *"))[..4] == ["Jump of 0", "10.3", "2 to 21", "▲60"]
}

test "with a range, a missing last digit is flagged at 73 coins, and not at 72" {
  set_time_limit(2m)
  tab = open_quick_page()
  state_range(tab, "000", "999")
  mint_numbers(tab, example_numbers()[..72].join(" "))
  expect tab.texts(css("[aria-current=true] .result small")) == ["3 tarnished"]
  expect tab.texts(css("tbody tr:first-child > *"))[..4] == ["Ends on 0", "7.2", "0 to 17", "0"]
  expect tab.count(css("tbody tr:first-child > :nth-child(4) .flagged")) == 0

  mint_numbers(tab, example_numbers()[..73].join(" "))
  expect tab.texts(css("[aria-current=true] .result small")) == ["4 tarnished"]
  expect tab.texts(css("tbody tr:first-child > *"))[..4] == ["Ends on 0", "7.3", "1 to 17", "▼0"]
  expect tab.texts(css("tbody tr:first-child > :nth-child(4) .flagged")) == ["▼0"]
  expect tab.texts(css("#card .broken")) == ["Habits broken since Try 1: 0 of 3."]
}

test "minting a try again draws the page's batch afresh, and saves it" {
  tab = open_quick_page()
  mint_numbers(tab, example.numbers)
  first = column(tab, 5)
  tab.click("Mint the coins")
  second = column(tab, 5)
  expect tries(tab) == tries_of([200]) and second != first
  tab.reload()
  expect column(tab, 5) == second
}
