import test_tabs { css }
import ./visits { mint_numbers, open_quick_page, open_still_page, state_range }

with test_tabs

test "the arrow keys go through the coins in order, and stop at the ends" {
  tab = open_still_page()
  mint_numbers(tab, "39 000")
  tab.press_in(css(".invented canvas"), "left")
  expect tab.texts(css(".loupe :is(span, strong)"))
    == ["39", "Coin 1 of 2", "Ends on 9 · No repeat · First coin"]
  tab.press("right")
  tab.press("right")
  expect tab.texts(css(".loupe :is(span, strong)"))
    == ["000", "Coin 2 of 2, after 39", "Ends on 0 · Triple · Step of +1"]
  tab.press("escape")
  expect tab.count(css(".loupe")) == 0
}

test "with a range, a coin is as it was typed, and has a size and a jump" {
  set_time_limit(2m)
  tab = open_quick_page()
  state_range(tab, "001", "120")
  mint_numbers(tab, "007 000 38 121 120 0099")
  expect tab.texts(css(".stamp")) == ["No verdict"]
  var invented = List<Text>(), drawn = List<Text>()
  for _ in 0..4 {
    tab.press_in(css(".invented canvas"), "right")
    invented.push(tab.texts(css(".loupe span")).join(": "))
  }

  expect invented == [
    "007: Ends on 7 · Double · First coin · 001 to 012",
    "38: Ends on 8 · No repeat · Step of +1 · 037 to 048 · Jump of 3",
    "120: Ends on 0 · No repeat · Step of +2 · 109 to 120 · Jump of 6",
    "0099: Ends on 9 · Double · Step of −1 · 097 to 108 · Jump of 1",
  ]
  for _ in 0..4 {
    tab.press_in(css(".drawn canvas"), "right")
    drawn.append(tab.texts(css(".loupe .coin")))
  }

  expect drawn.map(coin => coin.size) == [3, 3, 3, 3] and tab.has_text(css(".loupe"), "Coin 4 of 4")
}
