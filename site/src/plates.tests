import ./assay { Assay }
import ./batches { batch_of, range_of }

fn across(plate: Plate) -> List<Text> {
  [plate.name.across(), plate.count_across(), plate.limits_across()]
}

fn down(plate: Plate) -> List<Text> { plate.name_down() + plate.count_down() + plate.limits_down() }

test "a plate counts the coins as they land, and shows the range that it's judged by" {
  steps = Assay(batch_of("7 ".repeat(200))).tallies_for(:steps)
  expect across(plate_for(steps[5], none, 50, false)) == ["0", "50", "8–34"]
  expect across(plate_for(steps[5], none, 199, true)) == ["0", "▲199", "8–34"]
  expect across(plate_for(steps[1], none, 0, true)) == ["−4", "▼0", "8–34"]
  expect across(plate_for(steps[0], none, 1, true)) == ["1st", "1", ""]
}

test "read downward, each figure has a line, and what's missing has none" {
  steps = Assay(batch_of("7 ".repeat(200))).tallies_for(:steps)
  expect down(plate_for(steps[5], none, 50, false)) == ["0", "50", "8", "to", "34"]
  expect down(plate_for(steps[5], none, 199, true)) == ["0", "▲", "199", "8", "to", "34"]
  expect down(plate_for(steps[0], none, 1, true)) == ["1st", "1"]
}

test "a Size tray's name is broken between its ends, unless it has only one number" {
  range = range_of("01", "15")
  sizes = Assay(batch_of("01", range: range)).tallies_for(:size)
  (two, one) = (plate_for(sizes[0], range, 1, true), plate_for(sizes[1], range, 0, true))
  expect two.name_down() == ["01", "to", "02"] and two.name_sideways() == ["01", "to 02"]
  expect one.name_down() == ["03"] and one.name_sideways() == ["03"]
}
