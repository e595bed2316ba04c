import test_tabs { css, open_tab }

with test_tabs

test "the page fits a phone" {
  tab = open_tab("/")
  tab.resize(each(320, 390), 800)
  expect not tab.overflows_horizontally(css("html"))
}
