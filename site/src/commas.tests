import ./coins { read_numbers }

fn quoted(text: Str) -> Text? { first_suspect(text)?.stretch }

test "the first suspect stretch is given, with both numbers as they were typed" {
  expect first_suspect("4,721, 3,318") == Suspect { stretch: "4,721", left: "4", right: "721" }
  expect first_suspect("17 1,000 52") == Suspect { stretch: "1,000", left: "1", right: "000" }
  expect quoted("372,849") == "372,849"
}

test "other commas aren't suspect" {
  expect quoted(each("372,849,517", "372, 849", "007,123", "4,72", "4,7210", "1234,567")) is none
}

test "nor is a stretch with anything more or less in it" {
  expect quoted(each("", ",", ",721", ",4,721", "4,,721", "0,721", "-4,721", "4,721.", "4,7x1"))
    is none
}

test "any blank or semicolon ends a stretch, less all the commas at its end" {
  gap = each(" ", ";", "\t", "\r\n", "\u{a0}", "\u{3000}", "\u{3164}", ",, ", "，;")
  expect quoted("1{gap}4,721{gap}2") == "4,721"
}

test "invisible marks are skipped, and every comma that separates counts" {
  expect quoted("\u{feff}4\u{200b},7\u{ad}21,\u{200e},") == "4,721"
  expect quoted("4,721\u{200b}0") is none
  expect quoted("4，721、") == "4，721"
}

// Every text of this length that's made of 0, 7, commas and spaces.
fn texts_of(length: Int) -> List<Text> {
  if length == 0 { return [""] }
  texts_of(length - 1).flat_map(text => ["{text}0", "{text}7", "{text},", "{text} "])
}

// The README's rule, by a stretch's shape.
fn plain_suspects(text: Str) -> List<Text> {
  var suspects = List<Text>()
  for word in text.words() {
    var stretch = word
    while stretch.strip_suffix(",") is some(shorter) { stretch = shorter }

    shape = stretch.replace("0", "7")
    if shape is "7,777" | "77,777" | "777,777" and stretch[0] != '0' { suspects.push(stretch) }
  }

  suspects
}

test "every short text gets the rule's warning, and its two numbers are the coins that are minted" {
  for text in texts_of(each(0..=8)) {
    expect quoted(text) == plain_suspects(text).first()
    suspect = first_suspect(text) else continue
    expect read_numbers(suspect.stretch).coins == [suspect.left, suspect.right]
  }
}
