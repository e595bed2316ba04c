// What the plate on the front of a tray says, and how that's worded across it or down it.
import ./assay { Lean, Tally }
import ./ranges { Range }
import ./sortings { Tray }
import ./wording { Name, arrow_for, label_of, name_of_size, signed, with_arrow }

// `limits` are the ends of the chance range, if the tray is judged.
pub data Plate { name: Name, count: Int, lean: Lean?, limits: (Int, Int)? }

pub fn plate_for(tally: Tally, range: Range?, landed: Int, have_all_landed: Bool) -> Plate {
  Plate {
    name: engraving_of(tally.pile.tray, range),
    count: landed,
    lean: if have_all_landed { tally.lean() } else { none },
    limits: tally.chance.map(chance => (chance.low, chance.high)),
  }
}

fn engraving_of(tray: Tray, range: Range?) -> Name {
  match tray {
    :ending(digit) => :whole("{digit}")
    :repeat(kind) => :whole(label_of(kind))
    :step(step) => :whole(signed(step))
    :size(size) => name_of_size(size, range)
    :jump(trays) => :whole("{trays}")
    :first_coin(_) => :whole("1st")
  }
}

pub fn Plate.name_down(self) -> List<Text> {
  match @name {
    :whole(name) => [name]
    :span(first, last) => [first, "to", last]
  }
}

// A name that's turned on its side has room for two lines.
pub fn Plate.name_sideways(self) -> List<Text> {
  match @name {
    :whole(name) => [name]
    :span(first, last) => [first, "to {last}"]
  }
}

pub fn Plate.count_across(self) -> Text { with_arrow(@count, @lean) }

pub fn Plate.count_down(self) -> List<Text> {
  if @lean is none { ["{@count}"] } else { [arrow_for(@lean), "{@count}"] }
}

pub fn Plate.limits_across(self) -> Text {
  (low, high) = @limits else return ""
  "{low}–{high}"
}

pub fn Plate.limits_down(self) -> List<Text> {
  (low, high) = @limits else return []
  ["{low}", "to", "{high}"]
}
