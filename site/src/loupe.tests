import test_tabs { css }
import ./visits { mint_numbers, open_still_page }

with test_tabs

test "the arrow keys go through the coins in order, and stop at the ends" {
  tab = open_still_page()
  mint_numbers(tab, "39 000")
  tab.press_in(css(".invented canvas"), "left")
  expect tab.texts(css(".loupe :is(span, strong)"))
    == ["39", "Coin 1 of 2", "Ends on 9 · No repeat · First coin"]
  tab.press("right")
  tab.press("right")
  expect tab.texts(css(".loupe :is(span, strong)"))
    == ["000", "Coin 2 of 2, after 39", "Ends on 0 · Triple · Step of +1"]
  tab.press("escape")
  expect tab.count(css(".loupe")) == 0
}
