import test_tabs { css, open_tab }
import ./batches { example_numbers }
import ./visits {
  choose_sorting, mint_numbers, open_phone_page, open_quick_page, open_rolling_page, phone_width,
  state_range,
}

with test_tabs

test "the page fits a phone" {
  tab = open_tab("/")
  tab.resize(each(phone_width, 390), 800)
  expect not tab.overflows_horizontally(css("html"))
}

test "so do all five tabs and the whole ledger, with six digits" {
  set_time_limit(2m)
  tab = open_phone_page()
  state_range(tab, "100000", "999999")
  mint_numbers(tab, "777777 ".repeat(1000))
  for title in ["Size", "Jumps"] {
    choose_sorting(tab, title)
    expect not tab.overflows_horizontally(css("html"))
    expect not tab.overflows_horizontally(css("[role=tablist]"))
    expect tab.bounding_box(css("table")).width
      <= tab.bounding_box(css("[aria-label=Ledger] h2")).width
  }
}

test "clicking and typing at random never breaks the page" {
  set_time_limit(120s)
  open_rolling_page().run_random_steps(80)
}

test "README.md's lesson runs as it's shown" {
  set_time_limit(2m)
  tab = open_quick_page()
  state_range(tab, "000", "999")
  mint_numbers(tab, example_numbers()[..80].chunks(20).map(line => line.join(" ")).join("\n"))
  expect tab.texts(css(".stamp, .summary"))
    == ["Counterfeit", "8 trays tarnished. These are the class's strongest habits."]
  expect tab.texts(css(".habit h3")) == [
    "Favors all-different digits",
    "Avoids jumping 1 tray",
    "Avoids ending on 0",
    "Favors stepping up by 1",
  ]
  expect tab.texts(css(".habit p"))[0]
    == "79 coins, against a chance range of 44 to 70. By chance, a count this high comes up less than 1 time in a million. See the trays"

  tab.click("Edit these numbers")
  mint_numbers(tab, tab.value("The class's numbers") + " 110 440")
  expect tab.texts(css("#card .broken"))
    == ["Habits broken since Try 1: 2 of 8. The strongest was “Avoids ending on 0”."]
}
