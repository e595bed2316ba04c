// The page's names for sortings, trays, habits and verdicts.
import ./assay { Habit, Lean, Verdict }
import ./chance { Certainty, certainty_of }
import ./ranges { Range }
import ./sortings { Digit, Repeat, Sorting, Step, Tray, ends_of_size }

pub table title_of(sorting: Sorting) -> Str {
  :last_digit => "Last digit"
  :repeats    => "Repeated digits"
  :steps      => "Steps between neighbors"
  :size       => "Size"
  :jumps      => "Jumps"
}

pub fn explanation_of(sorting: Sorting, range: Range?) -> Str {
  match sorting {
    :last_digit if range is not none => "Each coin drops into the tray for its last digit. Chance goes by how many of the range's numbers end that way."
    :last_digit => "Each coin drops into the tray for its last digit. Chance has no favorites."
    :repeats => "474 is a split repeat, 447 is a double and 444 is a triple. Leading zeros count, so 007 is a double."
    :steps => "From one coin to the next, the last digit turns like a padlock's dial. 47 to 18 is +1, and so is 39 to 60."
    :size => "The range is cut into ten trays, as evenly as it can be. Each coin drops into the one that has its value."
    :jumps => "A jump is how many Size trays apart a coin and the one before it are, up or down. Chance makes few long ones."
  }
}

pub table label_of(kind: Repeat) -> Str {
  :no_repeat => "No repeat"
  :split     => "Split"
  :double    => "Double"
  :triple    => "Triple"
}

pub fn signed(step: Step) -> Text {
  if step > 0 { "+{step}" } else if step < 0 { "−{-step}" } else { "0" }
}

pub fn name_of_range(range: Range) -> Text {
  "{range.write(range.from)} to {range.write(range.to)}"
}

// As in "200 coins from 000 to 999".
pub fn describe_coins(count: Int, range: Range?) -> Text {
  coins = count.with_noun("coin", "coins")
  if range is some(asked) { "{coins} from {name_of_range(asked)}" } else { coins }
}

// A span keeps its ends apart, so that a narrow plate can give each a line.
pub type Name = whole(Text) | span(first: Text, last: Text)

pub fn Name.across(self) -> Text {
  match self {
    :whole(name) => name
    :span(first, last) => "{first} to {last}"
  }
}

pub fn name_of_size(size: Digit, range: Range?) -> Name {
  asked = range else panic("only a range has sizes")
  (first, last) = ends_of_size(size, asked)
  if first == last {
    :whole(asked.write(first))
  } else {
    :span(asked.write(first), asked.write(last))
  }
}

pub fn name_of_tray(tray: Tray, range: Range?) -> Text {
  match tray {
    :ending(digit) => "Ends on {digit}"
    :repeat(kind) => label_of(kind)
    :step(step) => "Step of {signed(step)}"
    :size(size) => name_of_size(size, range).across()
    :jump(trays) => "Jump of {trays}"
    :first_coin(_) => "First coin"
  }
}

// Says which of a sorting's trays chance has no say in, with a sentence for each reason.
pub fn why_unjudged(sorting: Sorting, range: Range?) -> List<Text> {
  asked = range else return []
  Certainty.all.filter_map(certainty => {
    trays = sorting.ordinary_trays().filter(tray => certainty_of(tray, asked) == certainty)
    if trays.is_empty() { return none }
    numbers = "from {name_of_range(asked)}{if sorting == :repeats { ", written the range's way," } else { "" }}"
    reason = match certainty {
      :no_number if sorting == :steps => "no two numbers {numbers} make such a step"
      :no_number => "no number {numbers} can land there"
      :every_number => "every number {numbers} must land there"
    }

    "Not judged, since {reason}: {trays.map(tray => name_of_tray(tray, asked)).join(", ")}."
  })
}

// The arrow says what the tarnish does, for anyone who can't tell green from brass.
pub table arrow_for(lean: Lean?) -> Str {
  some(:too_many) => "▲"
  some(:too_few)  => "▼"
  none            => ""
}

pub fn with_arrow(count: Int, lean: Lean?) -> Text { "{arrow_for(lean)}{count}" }

pub fn name_of_habit(habit: Habit, range: Range?) -> Text {
  verb = if habit.lean == :too_many { "Favors" } else { "Avoids" }
  match habit.tray {
    :ending(digit) => "{verb} ending on {digit}"
    :repeat(:no_repeat) => "{verb} all-different digits"
    :repeat(:split) => "{verb} split repeats, like 474"
    :repeat(:double) => "{verb} doubled digits, like 44"
    :repeat(:triple) => "{verb} triples, like 444"
    :step(0) => "{verb} the same ending twice in a row"
    :step(5) => "{verb} stepping by 5"
    :step(step) => "{verb} stepping {if step > 0 { "up" } else { "down" }} by {step.abs()}"
    :size(size) => "{verb} {name_of_size(size, range).across()}"
    :jump(0) => "{verb} staying the same size"
    :jump(trays) => "{verb} jumping {trays.with_noun("tray", "trays")}"
    :first_coin(_) => panic("the first coin's tray is never judged")
  }
}

// The odds are rounded to two figures, since more would suggest a precision that doesn't matter.
pub fn how_often(probability: F64) -> Text {
  if probability < 1e-6 { return "less than 1 time in a million" }
  times = 1.0 / probability
  unit = (10.0).pow(times.log10().floor() - 1.0)
  "about 1 time in {((times / unit).round() * unit).round().to_int_clamped().with_commas()}"
}

pub table stamp_for(verdict: Verdict?) -> Str {
  none           => "No verdict"
  some(:passed)  => "Passed"
  some(:flagged) => "Counterfeit"
}
