// The page's names for sortings and trays.
import ./sortings { Repeat, Sorting, Step, Tray }

pub table title_of(sorting: Sorting) -> Str {
  :last_digit => "Last digit"
  :repeats    => "Repeated digits"
  :steps      => "Steps between neighbors"
}

pub fn explanation_of(sorting: Sorting) -> Str {
  match sorting {
    :last_digit => "Each coin drops into the tray for its last digit. Chance has no favorites."
    :repeats => "474 is a split repeat, 447 is a double and 444 is a triple. Leading zeros count, so 007 is a double."
    :steps => "How far does the last digit turn from one coin to the next, as on a padlock's dial? From 47 to 18 is +1, and so is 39 to 60."
  }
}

table label_of(kind: Repeat) -> Str {
  :no_repeat => "No repeat"
  :split     => "Split"
  :double    => "Double"
  :triple    => "Triple"
}

fn signed(step: Step) -> Text {
  if step > 0 { "+{step}" } else if step < 0 { "−{-step}" } else { "0" }
}

// This has to be short enough for the plate on the front of the tray.
pub fn engraving_of(tray: Tray) -> Text {
  match tray {
    :ending(digit) => "{digit}"
    :repeat(kind) => label_of(kind)
    :step(step) => signed(step)
    :first_coin => "1st"
  }
}
