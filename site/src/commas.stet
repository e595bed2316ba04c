// Finds a number that seems to have a thousands comma, and so will be read as two.
import ./coins { is_comma, is_hidden_mark, is_number, is_separator }

// A stretch such as "4,721", and the numbers on each side of its comma.
pub data Suspect { stretch: Text, left: Text, right: Text }

pub fn first_suspect(text: Str) -> Suspect? {
  var stretch = "", trailing_commas = ""
  for char in text.chars {
    if is_hidden_mark(char) { continue }
    if is_comma(char) {
      trailing_commas.push_char(char)
    } else if is_separator(char) {
      if as_suspect(stretch) is some(suspect) { return suspect }
      (stretch, trailing_commas) = ("", "")
    } else {
      stretch.add("{trailing_commas}{char}")
      trailing_commas.clear()
    }
  }

  as_suspect(stretch)
}

fn as_suspect(stretch: Str) -> Suspect? {
  comma = try stretch.chars.list().first_where(char => is_comma(char))
  (left, some(right)) = stretch.cut_text("{comma}") else return none
  is_thousands = is_number(left) and left.size <= 3 and not left.starts_with("0")
  if is_thousands and is_number(right) and right.size == 3 {
    Suspect { stretch, left, right }
  } else {
    none
  }
}
