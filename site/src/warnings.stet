// What the page says beside the box. Each warning is none unless there's something to warn of.
import ./coins { Reading, max_coins, max_digits }
import ./commas { first_suspect }
import ./grids { count_rows }
import ./ranges { Range, Stated }
import ./wording { name_of_range }

const words_quoted = 5

// A lone row can only be read one way, since it has no columns to go down.
const fewest_rows_to_warn_of = 2

pub fn about_fields(stated: Stated) -> Text? {
  :wrong(mistake) = stated else return none
  digits = "1 to {max_digits} digits and nothing else. For no range, leave both blank."
  match mistake {
    :bad_from => "From needs {digits}"
    :bad_to => "To needs {digits}"
    :bad_from_and_to => "From and To each need {digits}"
    :not_rising => "To needs to be greater than From."
  }
}

pub fn about_rows(text: Str) -> Text? {
  rows = count_rows(text)
  if rows < fewest_rows_to_warn_of { return none }
  "{rows.with_commas()} rows of a spreadsheet are read across, one after another. If the numbers were invented down the columns, paste one column at a time, and leave out any row numbers."
}

pub fn about_comma(text: Str) -> Text? {
  suspect = try first_suspect(text)
  "“{suspect.stretch}” is read as {suspect.left} and {suspect.right}. Remove the comma if one number was meant."
}

pub fn about_set_aside(reading: Reading) -> Text? {
  if reading.set_aside.is_empty() { return none }
  "Set aside: {quote(reading.set_aside)}. A number is 1 to {max_digits} digits and nothing else."
}

pub fn about_outside(reading: Reading, range: Range?) -> Text? {
  if reading.outside.is_empty() { return none }
  "Set aside as outside the range {name_of_range(try range)}: {quote(reading.outside)}."
}

pub fn about_writing(reading: Reading, range: Range?) -> Text? {
  asked = try range
  unlike = reading.coins.filter(coin => asked.rewrite(coin) != coin)
  first = try unlike.first()
  "{unlike.size.with_noun("number is", "numbers are")} written differently from the range's way: “{first}” would be “{asked.rewrite(first)}”. Numbers are minted as typed, which can skew Repeated digits."
}

pub fn about_left_over(reading: Reading) -> Text? {
  if reading.left_over == 0 { return none }
  "The trays hold {max_coins.with_commas()} coins, which leaves out the last {reading.left_over.with_noun("number", "numbers")}."
}

fn quote(words: [Text]) -> Text {
  quoted = words.first_items(words_quoted).map(word => "“{shorten(word)}”").join(", ")
  if words.size > words_quoted { "{quoted} and {words.size - words_quoted} more" } else { quoted }
}

fn shorten(word: Str) -> Text {
  if word.char_count() > 12 { "{word.first_chars(12)}…" } else { word }
}
