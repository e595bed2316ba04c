// These tests read back the card's line on the habits that a class has broken.
import test_tabs { BrowserTab, css, wait }
import ./batches { die_pairs, even_digits, example_numbers, with_doubles }
import ./example
import ./visits {
  choose_try, erase, mint_numbers, open_phone_page, open_quick_page, open_rolling_page, state_range,
}

with test_tabs

const second_line =
  "Habits broken since Try 1: 4 of 11. The strongest was “Favors stepping up by 1”."

const third_line =
  "Habits broken since Try 2: 4 of 11. The strongest was “Favors stepping down by 1”."

fn lines(tab: BrowserTab) -> List<Text> { tab.texts(css("#card .broken")) }

// This counts the folded ones too.
fn count_habits(tab: BrowserTab) -> Int {
  folded = tab.texts(css("#card summary")).first() else return tab.count(css(".habit"))
  tab.click(folded)
  tab.count(css("#card li"))
}

test "reversing the numbers breaks the habits that go by their order, and so does going back" {
  tab = open_quick_page()
  mint_numbers(tab, example.numbers)
  expect count_habits(tab) == 11 and lines(tab).is_empty()
  mint_numbers(tab, example_numbers().reversed().join(" "))
  expect count_habits(tab) == 11 and lines(tab) == [second_line]
  mint_numbers(tab, "{example.numbers} 372")
  expect lines(tab) == [third_line]
}

test "going too far the other way breaks a habit" {
  swapped = example_numbers().map(number => match number[2] {
    '7' => "{number[..2]}0"
    '0' => "{number[..2]}7"
    else => number
  })

  tab = open_quick_page()
  mint_numbers(tab, example.numbers)
  mint_numbers(tab, swapped.join(" "))
  expect count_habits(tab) == 7
  expect tab.has_text(css("#card li"), "Favors ending on 0")
  expect tab.has_text(css("#card li"), "Avoids ending on 7")
  expect lines(tab)
    == ["Habits broken since Try 1: 6 of 11. The strongest was “Favors stepping up by 1”."]
}

test "a lone broken habit is named even if it was folded, and with none there's no name" {
  (added, line) = each(
    ("474", "Habits broken since Try 1: 1 of 11. It was “Avoids split repeats, like 474”."),
    ("372", "Habits broken since Try 1: 0 of 11."),
  )

  tab = open_quick_page()
  mint_numbers(tab, example.numbers)
  mint_numbers(tab, "{example.numbers} {added}")
  expect lines(tab) == [line]
}

test "a habit of size is named by the range, and Try 1 isn't compared with the example" {
  tab = open_phone_page()
  state_range(tab, "000", "999")
  mint_numbers(tab, example_numbers().map(number => "7{number[1..]}").join(" "))
  expect count_habits(tab) == 28 and lines(tab).is_empty()
  mint_numbers(tab, example_numbers().map(number => "2{number[1..]}").join(" "))
  expect count_habits(tab) == 27
  expect lines(tab)
    == ["Habits broken since Try 1: 3 of 28. The strongest was “Favors 700 to 799”."]
  expect not tab.overflows_horizontally(css("html"))
  expect not tab.overflows_horizontally(css("#card .broken"))

  mint_numbers(tab, example.numbers)
  expect tab.has_text(css(".subject"), "Example class") and lines(tab).is_empty()
}

test "a try that passes has broken every habit, and leaves none for the next to break" {
  tab = open_quick_page()
  state_range(tab, "1", "6")
  mint_numbers(tab, "1 2 3 4 5 6 ".repeat(12))
  mint_numbers(tab, die_pairs())
  expect tab.texts(css(".stamp")) == ["Passed"]
  expect lines(tab)
    == ["Habits broken since Try 1: 5 of 5. The strongest was “Favors stepping up by 1”."]
  mint_numbers(tab, die_pairs() + "3 ".repeat(16))
  expect count_habits(tab) == 1 and lines(tab).is_empty()
}

test "there's no line after a try with another range, whatever came before that" {
  tab = open_quick_page()
  state_range(tab, "1", "6")
  mint_numbers(tab, die_pairs() + "3 ".repeat(16))
  state_range(tab, "", "")
  mint_numbers(tab, die_pairs())
  expect count_habits(tab) == 4 and lines(tab).is_empty()
  state_range(tab, "1", "6")
  mint_numbers(tab, die_pairs())
  expect tab.texts(css(".subject, .stamp")) == ["Try 3, 72 coins from 1 to 6", "Passed"]
  expect lines(tab).is_empty()
}

test "a try that's too small to judge has no line, and the one after it looks further back" {
  tab = open_quick_page()
  mint_numbers(tab, example.numbers)
  mint_numbers(tab, example_numbers()[..69].join(" "))
  expect tab.texts(css(".stamp")) == ["No verdict"] and lines(tab).is_empty()
  mint_numbers(tab, example_numbers()[..70].join(" "))
  expect tab.texts(css(".stamp")) == ["Counterfeit"]
  expect lines(tab) == ["Try 1 had 200 coins. To compare habits, this try needs at least 180."]
}

// The line, or the sentence that stands in its place.
fn line_after(tab: BrowserTab, numbers: [Text]) -> List<Text> {
  mint_numbers(tab, numbers.join(" "))
  lines(tab)
}

test "a much shorter try is told how many coins it needs, and gets no count of habits broken" {
  set_time_limit(2m)
  too_short = "Try 1 had 201 coins. To compare habits, this try needs at least 181."
  (coins, line) = each(
    (70, too_short),
    (180, too_short),
    (181, "Habits broken since Try 1: 2 of 15. The strongest was “Avoids stepping down by 1”."),
  )

  tab = open_quick_page()
  state_range(tab, "000", "999")
  mint_numbers(tab, "{example.numbers} 372")
  expect line_after(tab, example_numbers()[..coins]) == [line]
  expect tab.texts(css(".stamp")) == ["Counterfeit"]
}

test "exactly nine tenths as many coins are enough, and under seventy get neither sentence" {
  (coins, expected): (Int, List<Text>) = each(
    (180, ["Habits broken since Try 1: 0 of 11."]),
    (179, ["Try 1 had 200 coins. To compare habits, this try needs at least 180."]),
    (69, []),
  )

  tab = open_quick_page()
  mint_numbers(tab, example.numbers)
  expect line_after(tab, example_numbers()[..coins]) == expected
}

test "shorter numbers break no habit that they leave no room for" {
  (digits, is_reversed, line) = each(
    (1, false, "Habits broken since Try 1: 0 of 11."),
    (2, false, "Habits broken since Try 1: 0 of 11."),
    (2, true, second_line),
  )

  ends = example_numbers().map(number => "{number[3 - digits..]}")
  tab = open_quick_page()
  mint_numbers(tab, example.numbers)
  expect line_after(tab, if is_reversed { ends.reversed() } else { ends }) == [line]
}

test "without a range, numbers that are too short to have a triple do break a liking for triples" {
  numbers = example_numbers() + List.filled(12, "777")
  tab = open_quick_page()
  mint_numbers(tab, numbers.join(" "))
  expect line_after(tab, numbers.map(number => "{number[2..]}"))
    == ["Habits broken since Try 1: 1 of 11. It was “Favors triples, like 444”."]
}

test "a missing digit isn't a broken habit when its chance range has come to start at 0" {
  set_time_limit(2m)
  tab = open_quick_page()
  state_range(tab, "000", "999")
  mint_numbers(tab, example_numbers()[..75].join(" "))
  expect tab.has_text(css("tbody tr:first-child"), "1 to 17")
  expect line_after(tab, example_numbers()[..70]) == ["Habits broken since Try 1: 0 of 6."]
  expect tab.has_text(css("tbody tr:first-child"), "0 to 16")
}

test "nor does a try that passes break a habit that it couldn't have shown" {
  tab = open_quick_page()
  mint_numbers(tab, with_doubles(0))
  expect line_after(tab, even_digits()) == ["Habits broken since Try 1: 0 of 2."]
  expect tab.texts(css(".stamp")) == ["Passed"]
}

test "a try that was minted too early doesn't cost the next its line, whatever its range" {
  set_time_limit(2m)
  reversed = example_numbers().reversed()
  (from, to, early) = each(("", "", reversed[..40].join(" ")), ("1", "6", "1 2 3"))
  tab = open_quick_page()
  mint_numbers(tab, example.numbers)
  state_range(tab, from, to)
  mint_numbers(tab, early)
  expect lines(tab).is_empty()
  state_range(tab, "", "")
  expect line_after(tab, reversed) == [second_line]
  tab.reload()
  expect tab.texts(css(".subject")) == ["Try 3, 200 coins"] and lines(tab) == [second_line]
}

test "a try that has a verdict is never passed over, though its range is another" {
  set_time_limit(2m)
  tab = open_quick_page()
  mint_numbers(tab, example.numbers)
  state_range(tab, "000", "999")
  mint_numbers(tab, "{example.numbers} 372")
  state_range(tab, "", "")
  expect line_after(tab, example_numbers().reversed()).is_empty()
  expect tab.texts(css(".subject, .stamp")) == ["Try 3, 200 coins", "Counterfeit"]
}

test "a try keeps its line in the logbook, through a redraw and a reload, once its coins land" {
  set_time_limit(2m)
  tab = open_rolling_page()
  mint_numbers(tab, example.numbers)
  mint_numbers(tab, example_numbers().reversed().join(" "))
  mint_numbers(tab, "{example.numbers} 372")
  expect lines(tab).is_empty()
  tab.click("Skip to the end")
  expect lines(tab) == [third_line]

  choose_try(tab, "Try 2")
  expect lines(tab) == [second_line]
  tab.click("Redraw the page's batch")
  wait(1s)
  expect lines(tab).is_empty()
  tab.click("Skip to the end")
  expect lines(tab) == [second_line]

  tab.reload()
  choose_try(tab, "Try 2")
  expect lines(tab) == [second_line]
  choose_try(tab, "Try 1")
  expect lines(tab).is_empty()
  choose_try(tab, "Try 3")
  expect lines(tab) == [third_line]
  choose_try(tab, "Example class")
  expect lines(tab).is_empty()
}

const doubles_line =
  "Habits broken since Try 1: 2 of 2. The strongest was “Favors all-different digits”."

test "comparing two tries changes neither, and saves nothing" {
  tab = open_quick_page()
  mint_numbers(tab, with_doubles(0))
  first_card = tab.texts(css("#card"))
  mint_numbers(tab, with_doubles(21))
  (second_card, saved) = (tab.texts(css("#card")), tab.stored(:local, "attempts"))

  choose_try(tab, "Try 1")
  expect tab.texts(css("#card")) == first_card
  choose_try(tab, "Try 2")
  expect tab.texts(css("#card")) == second_card and lines(tab) == [doubles_line]
  expect tab.stored(:local, "attempts") == saved and tab.stored_keys(:local) == ["attempts"]
}

test "numbers that are minted again go by their own place in the logbook, and not by the latest" {
  tab = open_quick_page()
  for doubles in [0, 21, 60, 21] { mint_numbers(tab, with_doubles(doubles)) }

  expect lines(tab) == [doubles_line]
  mint_numbers(tab, with_doubles(0))
  expect lines(tab).is_empty()
}

test "the tries on either side of a damaged one are compared, by their new numbers" {
  tab = open_quick_page()
  for numbers in [with_doubles(0), "654321 ".repeat(70), with_doubles(21)] {
    mint_numbers(tab, numbers)
  }

  expect tab.has_text(css("#card .broken"), "Habits broken since Try 2:")
  saved = tab.stored(:local, "attempts") else panic("nothing was saved")
  tab.store(:local, "attempts", saved.replace(`"654321"`, `"x"`))
  expect tab.texts(css(".subject")) == ["Try 2, 100 coins"] and lines(tab) == [doubles_line]
}

test "a try is compared with one from another tab, until that tab erases them" {
  (first, second) = (open_quick_page(), open_quick_page())
  mint_numbers(first, with_doubles(0))
  mint_numbers(second, with_doubles(21))
  expect lines(first).is_empty() and lines(second) == [doubles_line]
  erase(first)
  mint_numbers(first, with_doubles(1))
  expect second.texts(css(".subject")) == ["Unsaved try, 100 coins"] and lines(second).is_empty()
}
