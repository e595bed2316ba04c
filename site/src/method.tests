import test_tabs { css, wait }
import ./batches { batch_of, range_of }
import ./visits { mint_numbers, open_quick_page, open_still_page, state_range }

with test_tabs

test "a trial that's started twice shows a hundred batches, and counts its false alarms" {
  set_time_limit(2m)
  tab = open_still_page()
  tab.click("Assay 100 random batches")
  wait(200ms)
  tab.click("Assay 100 random batches")
  wait(3s)
  accused = tab.count(css(".dots .accused"))
  expect tab.count(css(".dots span")) == 100 and accused < 12
  expect tab.texts(css("#trial-result"))[0].starts_with("{accused} false alarm")
}

test "the explanation is true of the shown try, whatever the fields say" {
  set_time_limit(2m)
  tab = open_quick_page()
  cases: List<(Text, Text, List<Text>)> = [
    ("", "", ["ten-sided die", "1 time in 1,000", "no step to judge", "With 24 trays"]),
    (
      "1",
      "6",
      ["is 1 to 6. Each of its 6 numbers", "1 time in 2,000", "no step to judge", "With 16 trays"],
    ),
    ("000", "999", ["its 1,000 numbers", "no step or jump", "Nor is a tray", "With 44 trays"]),
  ]
  for (from, to, phrases) in cases {
    state_range(tab, from, to)
    mint_numbers(tab, "5 6")
    state_range(tab, "1", "25")
    for phrase in phrases { expect tab.has_text(css(".parts"), phrase) }
    expect tab.has_text(css(".parts"), "ten-sided die") == (from == "")
  }
}

test "the trial uses the shown try's range, and is cleared when that changes" {
  set_time_limit(2m)
  (from, to, batches) = each(("", "", "200 coins."), ("1", "6", "200 coins from 1 to 6."))
  tab = open_quick_page()
  tab.click("Assay 100 random batches")
  state_range(tab, from, to)
  mint_numbers(tab, "5 6")
  wait(200ms)
  expect tab.count(css(".dots span")) == 0
  tab.click("Assay 100 random batches")
  wait(3s)
  expect tab.texts(css("#trial-result"))[0].ends_with("in 100 batches of {batches}")
  expect tab.count(css(".dots .accused")) < 12
}

test "its batches are drawn from that range, and judged by it" {
  die = draw_for_trial(range_of("1", "6"), 1)
  expect die.range == range_of("1", "6") and die.coins.size == 200 and Set.of(die.coins).size == 6
  expect draw_for_trial(none, 1) == draw_like(batch_of("000 ".repeat(200)), 1)
}
