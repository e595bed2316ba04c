import ./assay { Assay }
import ./coins { read_numbers }

expect how_often(1.0 / 37_648.0) == "about 1 time in 38,000"
expect how_often(0.001) == "about 1 time in 1,000"
expect how_often(0.0) == "less than 1 time in a million"

test "a plate counts the coins as they land, and shows the range that it's judged by" {
  steps = Assay(read_numbers("7 ".repeat(200)).coins).tallies_for(:steps)
  expect plate_for(steps[5], 50, false) == Plate { name: "0", count: "50", range: "8–34" }
  expect plate_for(steps[5], 199, true) == Plate { name: "0", count: "▲199", range: "8–34" }
  expect plate_for(steps[1], 0, true) == Plate { name: "−4", count: "▼0", range: "8–34" }
  expect plate_for(steps[0], 1, true) == Plate { name: "1st", count: "1", range: "" }
}
