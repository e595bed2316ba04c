import test_tabs { css, open_tab }
import ./visits { open_rolling_page }

with test_tabs

test "the page fits a phone" {
  tab = open_tab("/")
  tab.resize(each(320, 390), 800)
  expect not tab.overflows_horizontally(css("html"))
}

test "clicking and typing at random never breaks the page" {
  set_time_limit(120s)
  open_rolling_page().run_random_steps(80)
}
