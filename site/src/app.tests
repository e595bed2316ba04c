import test_tabs { css, open_tab }
import ./visits {
  choose_sorting, mint_numbers, open_phone_page, open_rolling_page, phone_width, state_range,
}

with test_tabs

test "the page fits a phone" {
  tab = open_tab("/")
  tab.resize(each(phone_width, 390), 800)
  expect not tab.overflows_horizontally(css("html"))
}

test "so do all five tabs and the whole ledger, with six digits" {
  set_time_limit(2m)
  tab = open_phone_page()
  state_range(tab, "100000", "999999")
  mint_numbers(tab, "777777 ".repeat(1000))
  for title in ["Size", "Jumps"] {
    choose_sorting(tab, title)
    expect not tab.overflows_horizontally(css("html"))
    expect not tab.overflows_horizontally(css("[role=tablist]"))
    expect tab.bounding_box(css("table")).width
      <= tab.bounding_box(css("[aria-label=Ledger] h2")).width
  }
}

test "clicking and typing at random never breaks the page" {
  set_time_limit(120s)
  open_rolling_page().run_random_steps(80)
}
