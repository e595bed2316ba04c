// These tests read back the card's line on the habits that a class has broken.
import test_tabs { BrowserTab, css }
import ./example
import ./visits { mint_numbers, open_still_page, state_range }

with test_tabs

const second_line =
  "Habits broken since Try 1: 4 of 11. The strongest was “Favors stepping up by 1”."

const third_line =
  "Habits broken since Try 2: 4 of 11. The strongest was “Favors stepping down by 1”."

fn lines(tab: BrowserTab) -> List<Text> { tab.texts(css("#card .broken")) }

// This counts the folded ones too.
fn count_habits(tab: BrowserTab) -> Int {
  folded = tab.texts(css("#card summary")).first() else return tab.count(css(".habit"))
  tab.click(folded)
  tab.count(css("#card li"))
}

fn example_numbers() -> List<Text> { example.numbers.words().list().map(word => "{word}") }

// From 1 1 to 6 6.
fn pairs() -> Text {
  List.filled_by(36, at => "{at / 6 + 1} {at % 6 + 1} ").join("")
}

test "reversing the numbers breaks the habits that go by their order, and so does going back" {
  tab = open_still_page(width: 320)
  mint_numbers(tab, example.numbers)
  expect count_habits(tab) == 11 and lines(tab).is_empty()
  mint_numbers(tab, example_numbers().reversed().join(" "))
  expect count_habits(tab) == 11 and lines(tab) == [second_line]
  mint_numbers(tab, "{example.numbers} 372")
  expect lines(tab) == [third_line]
}

test "going too far the other way breaks a habit" {
  swapped = example_numbers().map(number => match number[2] {
    '7' => "{number[..2]}0"
    '0' => "{number[..2]}7"
    else => number
  })

  tab = open_still_page(width: 320)
  mint_numbers(tab, example.numbers)
  mint_numbers(tab, swapped.join(" "))
  expect count_habits(tab) == 7
  expect tab.has_text(css("#card li"), "Favors ending on 0")
  expect tab.has_text(css("#card li"), "Avoids ending on 7")
  expect lines(tab)
    == ["Habits broken since Try 1: 6 of 11. The strongest was “Favors stepping up by 1”."]
}

test "a lone broken habit is named even if it was folded, and with none there's no name" {
  (added, line) = each(
    ("474", "Habits broken since Try 1: 1 of 11. It was “Avoids split repeats, like 474”."),
    ("372", "Habits broken since Try 1: 0 of 11."),
  )

  tab = open_still_page(width: 320)
  mint_numbers(tab, example.numbers)
  mint_numbers(tab, "{example.numbers} {added}")
  expect lines(tab) == [line]
}

test "a habit of size is named by the range, and Try 1 isn't compared with the example" {
  tab = open_still_page(width: 320)
  state_range(tab, "000", "999")
  mint_numbers(tab, example_numbers().map(number => "7{number[1..]}").join(" "))
  expect count_habits(tab) == 28 and lines(tab).is_empty()
  mint_numbers(tab, example_numbers().map(number => "2{number[1..]}").join(" "))
  expect count_habits(tab) == 27
  expect lines(tab)
    == ["Habits broken since Try 1: 3 of 28. The strongest was “Favors 700 to 799”."]
  expect not tab.overflows_horizontally(css("html"))
  expect not tab.overflows_horizontally(css("#card .broken"))

  mint_numbers(tab, example.numbers)
  expect tab.has_text(css(".subject"), "Example class") and lines(tab).is_empty()
}

test "a try that passes has broken every habit, and leaves none for the next to break" {
  tab = open_still_page(width: 320)
  state_range(tab, "1", "6")
  mint_numbers(tab, "1 2 3 4 5 6 ".repeat(12))
  mint_numbers(tab, pairs())
  expect tab.texts(css(".stamp")) == ["Passed"]
  expect lines(tab)
    == ["Habits broken since Try 1: 5 of 5. The strongest was “Favors stepping up by 1”."]
  mint_numbers(tab, pairs() + "3 ".repeat(16))
  expect count_habits(tab) == 1 and lines(tab).is_empty()
}

test "there's no line after a try with another range, whatever came before that" {
  tab = open_still_page(width: 320)
  state_range(tab, "1", "6")
  mint_numbers(tab, pairs() + "3 ".repeat(16))
  state_range(tab, "", "")
  mint_numbers(tab, pairs())
  expect count_habits(tab) == 4 and lines(tab).is_empty()
  state_range(tab, "1", "6")
  mint_numbers(tab, pairs())
  expect tab.texts(css(".subject, .stamp")) == ["Try 3, 72 coins from 1 to 6", "Passed"]
  expect lines(tab).is_empty()
}

test "a try that's too small to judge has no line, and nor has the one after it" {
  tab = open_still_page(width: 320)
  mint_numbers(tab, example.numbers)
  mint_numbers(tab, example_numbers()[..69].join(" "))
  expect tab.texts(css(".stamp")) == ["No verdict"] and lines(tab).is_empty()
  mint_numbers(tab, example_numbers()[..70].join(" "))
  expect tab.texts(css(".stamp")) == ["Counterfeit"] and lines(tab).is_empty()
}
