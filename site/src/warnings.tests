import random
import test_tabs { css }
import ./batches { example_numbers }
import ./visits {
  asks_before_leaving, fields_of, mint_numbers, open_phone_page, open_quick_page, open_still_page,
  paste_numbers, state_range, tries,
}

with test_tabs

test "it says what it can't mint" {
  tab = open_still_page()
  tab.type("The class's numbers", "Ann -5 3.14 1234567890123456 e f g")
  expect tab.is_disabled("Mint the coins")
  expect tab.texts(css("form .warning")) == [
    "Set aside: “Ann”, “-5”, “3.14”, “123456789012…”, “e” and 2 more. A number is 1 to 6 digits and nothing else.",
  ]
  paste_numbers(tab, "1 ".repeat(1002))
  expect tab.texts(css("form .warning"))
    == ["The trays hold 1,000 coins, which leaves out the last 2 numbers."]
}

test "it warns of a thousands comma for as long as there is one, beside any other warning" {
  tab = open_still_page()
  paste_numbers(tab, "17 1,000 x 372,849")
  expect tab.texts(css("form .warning")) == [
    "“1,000” is read as 1 and 000. Remove the comma if one number was meant.",
    "Set aside: “x”. A number is 1 to 6 digits and nothing else.",
  ]
  tab.type("The class's numbers", "17 1000 372, 849")
  expect tab.count(css("form .warning")) == 0
}

test "that warning doesn't change the coins, or make the box unminted work" {
  tab = open_still_page()
  mint_numbers(tab, "4,721, 3,318")
  expect tab.is_visible("4 numbers. A verdict needs 66 more.")
  expect tab.has_text(css("form .warning"), "“4,721” is read as 4 and 721.")
  expect not asks_before_leaving(tab)
  tab.type("The class's numbers", "")
  tab.click("Add more numbers")
  expect tab.value("The class's numbers") == "4 721 3 318"
}

fn rows_warning(rows: Int) -> Text {
  "{rows} rows of a spreadsheet are read across, one after another. If the numbers were invented down the columns, paste one column at a time, and leave out any row numbers."
}

test "it warns of a spreadsheet's rows, which are minted as before and aren't unminted work" {
  set_time_limit(2m)
  numbers = example_numbers()
  rows = List.filled_by(10, row => List.filled_by(20, column => numbers[10 * column + row]))
  tab = open_phone_page()
  state_range(tab, "000", "999")
  mint_numbers(tab, rows.map(row => row.join("\t")).join("\n"))
  expect tab.texts(css("form .warning")) == [rows_warning(10)]
  expect tab.texts(css(".subject")) == ["Try 1, 200 coins from 000 to 999"]
  expect tab.texts(css("[aria-current=true] .result small")) == ["6 tarnished"]
  expect not tab.overflows_horizontally(css("html"))
  tab.click("Try to fool it")
  expect tab.value("The class's numbers") == "" and tab.count(css("form .warning")) == 0
}

test "a row's numbers needn't be in the range, and the warning stands beside any other" {
  tab = open_quick_page()
  paste_numbers(tab, "1\t372\n2\t849\n3\t517")
  expect tab.texts(css("form .warning")) == [rows_warning(3)]
  state_range(tab, "100", "999")
  expect tab.texts(css("form .warning"))
    == [rows_warning(3), "Set aside as outside the range 100 to 999: “1”, “2”, “3”."]
}

test "it takes two rows, each with a tab and two numbers" {
  tab = open_quick_page()
  paste_numbers(tab, "372\t849\n517\t263")
  expect tab.texts(css("form .warning")) == [rows_warning(2)]
  for text in ["372\t849\t517", "Ann\t372\nBo\t849", "372 849\n517 263"] {
    paste_numbers(tab, text)
    expect not tab.has_text(css("form"), "spreadsheet")
  }
}

// What a sheet's cell may hold, and how many numbers that is.
const cells: List<(Text, Int)> = [
  ("372", 1),
  ("007", 1),
  ("4\u{200b}7", 1),
  ("5, 6", 2),
  ("Bo 12", 1),
  ("", 0),
  ("Ann", 0),
  ("3.14", 0),
  ("1234567", 0),
]

test "whatever a sheet holds, the warning counts the lines that have a tab and two numbers" {
  set_time_limit(2m)
  var rng = random.new(1), counts = Set<Int>()
  tab = open_quick_page()
  if each(false, true) { state_range(tab, "300", "399") }
  for _ in 0..30 {
    var sheet = "", rows = 0
    for _ in 0..1 + rng.below(9) {
      line = List.filled_by(1 + rng.below(4), _ => cells[rng.below(cells.size)])
      is_tabbed = line.size > 1 and rng.below(4) > 0
      sheet.add(line.map(cell => cell.0).join(if is_tabbed { "\t" } else { " " }))
      sheet.add(if rng.below(2) == 0 { "\n" } else { "\r\n" })
      if is_tabbed and line.sum(cell => cell.1) >= 2 { rows += 1 }
    }

    paste_numbers(tab, sheet)
    warnings = tab.texts(css("form .warning")).filter(text => text.contains("spreadsheet"))
    expect warnings == if rows >= 2 { [rows_warning(rows)] } else { [] }
    counts.add(rows)
  }

  expect [0, 1, 2, 3].all(rows => counts.has(rows))
}

test "it says what's wrong with the fields, and won't mint" {
  set_time_limit(2m)
  tab = open_quick_page()
  expect fields_of(tab) == ["", ""]
  paste_numbers(tab, "5 6")
  digits = "1 to 6 digits and nothing else. For no range, leave both blank."
  mistakes: List<(Text, Text, Text)> = [
    ("1", "", "To needs {digits}"),
    ("5", "5", "To needs to be greater than From."),
    ("9", "3", "To needs to be greater than From."),
    ("-1", "9", "From needs {digits}"),
    ("0", "1000000", "To needs {digits}"),
    ("", "x", "From and To each need {digits}"),
  ]
  for (from, to, advice) in mistakes {
    state_range(tab, from, to)
    expect tab.texts(css("form .warning")) == [advice] and tab.is_disabled("Mint the coins")
    tab.press_in("To", "enter")
    expect tries(tab).is_empty()
  }
}

test "it warns of numbers outside the range, and of those that it would write differently" {
  tab = open_quick_page()
  state_range(tab, "001", "120")
  paste_numbers(tab, "007 000 38 121 120 0099")
  expect tab.is_visible("4 numbers. A verdict needs 66 more.")
  expect tab.texts(css("form .warning")) == [
    "Set aside as outside the range 001 to 120: “000”, “121”.",
    "2 numbers are written differently from the range's way: “38” would be “038”. Numbers are minted as typed, which can skew Repeated digits.",
  ]
  paste_numbers(tab, "007 120")
  expect tab.count(css("form .warning")) == 0
}

test "the warnings keep their order, and a mistake in the fields takes the range's two away" {
  set_time_limit(2m)
  tab = open_quick_page()
  state_range(tab, "001", "500")
  paste_numbers(tab, "7\t1,000\n8\tx 600\n" + List.filled(1000, "123").join(" "))
  of_the_text: List<Text> = [
    rows_warning(2),
    "“1,000” is read as 1 and 000. Remove the comma if one number was meant.",
    "Set aside: “x”. A number is 1 to 6 digits and nothing else.",
  ]
  expect tab.is_visible("1,000 numbers. That's enough for a verdict.")
  expect tab.texts(css("form .warning"))
    == of_the_text + [
      "Set aside as outside the range 001 to 500: “000”, “600”.",
      "3 numbers are written differently from the range's way: “7” would be “007”. Numbers are minted as typed, which can skew Repeated digits.",
      "The trays hold 1,000 coins, which leaves out the last 3 numbers.",
    ]

  tab.type("To", "")
  advice = "To needs 1 to 6 digits and nothing else. For no range, leave both blank."
  left_over = "The trays hold 1,000 coins, which leaves out the last 5 numbers."
  expect tab.is_disabled("Mint the coins")
  expect tab.texts(css("form .warning")) == [advice] + of_the_text + [left_over]
  expect tab.attribute("To", "aria-describedby") == "range-mistake"
  expect tab.texts(css("#range-mistake")) == [advice]
}
