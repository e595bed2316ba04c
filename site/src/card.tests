import json
import test_tabs { css }
import ./attempts { Attempt }
import ./batches { batch_of, range_of, even_digits, with_doubles }
import ./coins { draw_from, draw_like }
import ./example
import ./logbook { Logbook }
import ./visits {
  choose_sorting, mint_numbers, open_quick_page, open_rolling_page, open_still_page, state_range,
}

with test_tabs

test "the card keeps its verdict until the coins have landed" {
  tab = open_rolling_page()
  expect tab.count(css(".stamp, .verdict, [role=tab] .badge")) == 0
  tab.click("Skip to the end")
  expect tab.texts(css(".verdict")) == ["Counterfeit", "Passed"]
  expect tab.texts(css("[role=tab] .badge"))
    == ["3 tarnished", "2 tarnished", "5 tarnished", "1 tarnished", "4 tarnished"]
}

test "it names the example's strongest habit in each sorting, and folds the rest" {
  tab = open_still_page()
  expect tab.is_visible("15 trays tarnished. These are the class's strongest habits.")
  expect tab.texts(css(".habit h3")) == [
    "Favors all-different digits",
    "Favors stepping up by 1",
    "Avoids jumping 1 tray",
    "Favors ending on 7",
    "Avoids 000 to 099",
  ]
  tab.click("10 more habits")
  expect tab.texts(css("#card details li"))[1]
    == "Avoids staying the same size: 0 coins, against a chance range of 7 to 35."
}

test "without a range, the example's numbers have the habits that they always had" {
  tab = open_still_page()
  mint_numbers(tab, example.numbers)
  expect tab.is_visible("11 trays tarnished. These are the class's strongest habits.")
  expect tab.texts(css(".habit h3"))
    == ["Favors all-different digits", "Favors stepping up by 1", "Favors ending on 7"]
  tab.click("8 more habits")
  expect tab.texts(css("#card details li")) == [
    "Avoids doubled digits, like 44: 4 coins, against a chance range of 20 to 54.",
    "Avoids ending on 0: 1 coin, against a chance range of 8 to 34.",
    "Avoids the same ending twice in a row: 1 coin, against a chance range of 8 to 34.",
    "Avoids stepping down by 2: 5 coins, against a chance range of 8 to 34.",
    "Avoids ending on 5: 6 coins, against a chance range of 8 to 34.",
    "Avoids stepping down by 1: 6 coins, against a chance range of 8 to 34.",
    "Favors stepping up by 3: 36 coins, against a chance range of 8 to 34.",
    "Avoids split repeats, like 474: 6 coins, against a chance range of 7 to 32.",
  ]
}

test "it names a liking for triples" {
  tab = open_still_page()

  // Only three coins are long enough to be triples. The last digits are even, and so are the steps.
  var numbers = even_digits()
  for place in 0..3 { numbers[place] = numbers[place].repeat(3) }

  mint_numbers(tab, numbers.join(" "))
  expect tab.texts(css(".summary")) == ["One tray tarnished. This habit gave the class away."]
  expect tab.texts(css(".habit h3")) == ["Favors triples, like 444"]
  expect tab.count(css("#card details")) == 0
}

test "it names a liking for steps of 5" {
  tab = open_still_page()
  mint_numbers(tab, "2 7 ".repeat(50))
  expect tab.texts(css(".habit h3")) == ["Favors stepping by 5", "Favors ending on 2"]
  expect tab.is_visible("20 trays tarnished. These are the class's strongest habits.")
  tab.click("18 more habits")
  expect tab.texts(css("#card details li"))[0].starts_with("Favors ending on 7")
}

test "two trays of one sorting make one habit in full, and one that's folded" {
  tab = open_still_page()
  mint_numbers(tab, with_doubles(0))
  expect tab.texts(css(".summary")) == ["2 trays tarnished. This is the class's strongest habit."]
  expect tab.texts(css(".habit h3")) == ["Favors all-different digits"]
  tab.click("1 more habit")
  expect tab.texts(css("#card details li"))
    == ["Avoids doubled digits, like 44: 0 coins, against a chance range of 2 to 20."]
}

test "a habit comes with its count, its range and its odds" {
  tab = open_still_page()
  expect tab.texts(css(".habit p"))[0]
    == "190 coins, against a chance range of 122 to 164. By chance, a count this high comes up less than 1 time in a million. See the trays"
  mint_numbers(tab, with_doubles(22))
  expect tab.texts(css(".habit p")) == [
    "78 coins, against a chance range of 80 to 98. By chance, a count this low comes up about 1 time in 3,200. See the trays",
  ]
  tab.click("1 more habit")
  expect tab.texts(css("#card details li"))
    == ["Favors doubled digits, like 44: 22 coins, against a chance range of 2 to 20."]
}

test "a gauge puts the range and the count on one scale" {
  tab = open_still_page()

  // The second habit has 53 coins, against 7 to 35.
  [gauge, range, marker] = tab.bounding_boxes(
    css(".habit:nth-child(2) :is(.gauge, .range, .marker)")
  ) else {
    panic("the gauge has other parts")
  }

  edges = [range.x, range.x + range.width, marker.x]
  expect edges.map(x => ((x - gauge.x) / gauge.width * 53.0).round()) == [7.0, 35.0, 53.0]
  expect tab.texts(css(".marker")) == ["190", "53", "7", "49", "2"]
}

test "a habit leads to the sorting that shows it" {
  tab = open_still_page()
  tab.click(css(".habit:nth-child(2) button"))
  expect tab.has_text(css("[role=tab][aria-selected=true]"), "Steps between neighbors")
}

test "a batch on the edge of its range fools the counter" {
  tab = open_still_page()
  mint_numbers(tab, with_doubles(20))
  expect tab.texts(css(".stamp")) == ["Passed"] and tab.count(css(".habit")) == 0
  expect tab.has_text(css(".summary"), "You fooled the counter! Every tray is inside its chance")
  expect tab.has_text(css(".summary"), "these three sortings")
}

test "sixty-nine coins get no verdict, and seventy do" {
  tab = open_still_page()
  mint_numbers(tab, "777 ".repeat(69))
  expect tab.texts(css(".verdict, .stamp")) == ["No verdict", "No verdict", "No verdict"]
  expect tab.has_text(css(".summary"), "A verdict needs 70 coins, so add 1 more.")
  expect tab.count(css(".habit, .comparison, [role=tab] .badge")) == 0
  mint_numbers(tab, "777 ".repeat(70))
  expect tab.texts(css(".stamp")) == ["Counterfeit"]
}

test "if the page's own batch tarnishes, that's called a false alarm" {
  batch = batch_of(with_doubles(10))
  var seed = 0
  while Assay(draw_like(batch, seed)).habits().size != 1 { seed += 1 }

  tab = open_still_page()
  expect tab.is_visible("The page's own batch went through the same assay, and passed.")
  tab.store(:local, "attempts", json.encode(Logbook {
    all: [Attempt { coins: batch.coins, seed }],
  }))

  tab.reload()
  expect tab.texts(css(".verdict")) == ["Passed", "False alarm"]
  expect tab.has_text(css(".comparison"), "tarnished 1 tray. That's a false alarm")

  // The ledger flags that tray in the page's column alone.
  habit = Assay(draw_like(batch, seed)).habits()[0]
  choose_sorting(tab, wording.title_of(habit.tray.sorting()))
  expect tab.count(css("tbody .flagged")) == 1
  expect tab.count(css("tbody tr > :nth-child(5) .flagged")) == 1
}

test "random numbers from a wide range pass all five sortings" {
  tab = open_quick_page()
  state_range(tab, "000", "999")
  mint_numbers(tab, draw_from(range_of("000", "999"), 200, 1).join(" "))
  expect tab.has_text(css(".summary"), "these five sortings found no habit")
}
