// These tests read the text that the page letters on its canvases. Each piece of text is a round
// trip from the browser, so they paint few frames. Their figures were made apart from the page.
import browser
import test_tabs { BrowserTab, css, wait }
import ./batches { six_digit_numbers }
import ./cabinet { Point, rim }
import ./counter { Side }
import ./paint/pen { Lettering, Pen }
import ./visits {
  choose_sorting, mint_numbers, open_phone_page, open_quick_page, open_rolling_page, phone_width,
  state_range, tries,
}

with test_tabs, Lettering = InklessLettering {}

type InklessLettering {}

InklessLettering is Lettering {
  fn write(self, _pen: Pen, _text: Str, _center: Point, _room: F64) {}
}

data Mark { text: Text, center: Point, room: F64 }

// The text in one painting of a canvas.
data Frame { plates: List<Mark> = [], coins: List<Text> = [], press: Text = "" }

// The class's canvas is painted first, and each painting ends with the press. A coin and the press
// are lettered about origins of their own, and only the press's counter is above its origin.
fn frames(side: Side) -> List<Frame> {
  calls = Lettering.write.calls.map(call => call.args)
  var finished = List<Frame>(), frame = Frame {}
  for call in calls {
    if (call.pen == calls[0].pen) != (side == :invented) { continue }
    if call.center.y > rim {
      frame.plates.push(Mark { text: call.text, center: call.center, room: call.room })
    } else if call.center.y >= 0.0 {
      frame.coins.push(call.text)
    } else {
      frame.press = call.text
      finished.push(replace(edit frame, Frame {}))
    }
  }

  finished
}

fn last_frame(side: Side) -> Frame { frames(side).last() else panic("nothing was painted") }

// Reads across all the plates from the left: their names, then their counts, and then their ranges.
fn Frame.lines(self) -> List<Text> {
  @plates
    .sorted_by(mark => (mark.center.y.ordered_bits(), mark.center.x.ordered_bits()))
    .chunks_by(mark => mark.center.y.ordered_bits())
    .map(line => line.map(mark => mark.text).join("|"))
}

fn ledger_counts_for_page(tab: BrowserTab) -> Text {
  tab.texts(css("tbody tr > :nth-child(5)")).join("|")
}

test "each plate shows its own tray's name, count and range, on both canvases" {
  set_time_limit(3m)
  (title, names, counts, ranges) = each(
    (
      "Last digit",
      "0|1|2|3|4|5|6|7|8|9",
      "▼1|16|14|34|20|▼6|14|▲49|23|23",
      "8–35|8–35|8–35|8–35|8–35|8–35|8–35|8–35|8–35|8–35",
    ),
    ("Repeated digits", "No repeat|Split|Double|Triple", "▲190|6|▼4|0", "122–164|6–33|19–55|0–8"),
    (
      "Steps between neighbors",
      "1st|−4|−3|−2|−1|0|+1|+2|+3|+4|+5",
      "1|12|15|▼5|▼6|▼1|▲53|18|▲36|31|22",
      "|7–35|7–35|7–35|7–35|7–35|7–35|7–35|7–35|7–35|7–35",
    ),
  )
  tab = open_quick_page()
  choose_sorting(tab, title)
  expect last_frame(:invented).lines() == [names, counts, ranges]
  expect last_frame(:drawn).lines() == [names, ledger_counts_for_page(tab), ranges]
}

test "the plates count all of the largest batch" {
  set_time_limit(3m)
  tab = open_quick_page()
  mint_numbers(tab, "007 ".repeat(900) + "12 ".repeat(101))
  frame = last_frame(:invented)
  expect frame.press == "1000"
  expect frame.lines()[1] == "▼0|▼0|100|▼0|▼0|▼0|▼0|▲900|▼0|▼0"
  expect frame.lines()[2] == List.filled(10, "72–130").join("|")
}

test "a small batch's coins keep their zeros, and its plates have no ranges or arrows" {
  set_time_limit(3m)
  tab = open_quick_page()
  mint_numbers(tab, "0007 7 007 070 07")
  choose_sorting(tab, "Repeated digits")
  frame = last_frame(:invented)
  expect frame.coins == ["7", "07", "070", "007", "0007"]
  expect frame.lines() == ["No repeat|Split|Double|Triple", "2|1|1|1", "|||"]
  expect last_frame(:drawn).coins.map(coin => coin.size).sorted() == [1, 2, 3, 3, 4]
}

test "before any coin lands, the plates show their ranges and give nothing away" {
  set_time_limit(3m)
  _ = open_rolling_page()
  expect last_frame(:invented).lines()[1..]
    == ["0|0|0|0|0|0|0|0|0|0", List.filled(10, "8–35").join("|")]
}

test "each frame has every struck coin once, and a plate counts its coins as they land" {
  set_time_limit(3m)
  numbers: List<Text> = ["10", "020", "30", "0"]
  tab = open_rolling_page()
  mint_numbers(tab, numbers.join(" "))
  first = frames(:invented).size - 1
  wait(2s)

  var landed = List<Int>()
  for frame in frames(:invented)[first..] {
    struck = frame.press.to_int() else panic("that isn't a count")
    expect frame.coins == numbers[..struck]
    landed.push(frame.lines()[1].cut('|').0.to_int() else panic("that isn't a count"))
  }

  // There are five frames a second. The coins land 0.15 seconds apart, from 1.4 seconds on.
  expect landed == [0, 0, 0, 0, 0, 0, 0, 1, 2, 3, 4]
}

// A plate's name is in the middle of its tray.
fn middles_of_trays(side: Side) -> List<F64> {
  last_frame(side).plates.chunks(3).map(lines => lines[0].center.x)
}

// A wide page letters every coin of the example, and on a busy machine that can take longer than a
// load may. So these tests open a quick page, and set its width just before they read it.
fn set_width(tab: BrowserTab, width: Int) {
  tab.resize(width, 1000, pixel_ratio: 2.0)
  wait(100ms)
}

test "both canvases have a wide No repeat tray for the example, and four equal ones for six digits" {
  set_time_limit(3m)
  tab = open_quick_page()
  choose_sorting(tab, "Repeated digits")
  set_width(tab, 1280)
  for side in Side.all {
    expect middles_of_trays(side) == [149.0, 337.0, 431.0, 525.0]
  }

  mint_numbers(tab, six_digit_numbers())
  choose_sorting(tab, "Repeated digits")
  for side in Side.all { expect middles_of_trays(side) == [78.5, 219.5, 360.5, 501.5] }
}

test "Size and Jumps have room for their plates' figures, even with six digits on a phone" {
  set_time_limit(3m)
  tab = open_quick_page()
  state_range(tab, "100000", "999999")
  mint_numbers(tab, "100000 190000 ".repeat(500))
  set_width(tab, each(phone_width, 1280))
  starts: List<(Text, Text)> = [
    ("Size", "100000–189999 ▲500 70–132 190000–279999 ▲500 70–132 280000–369999 ▼0 70–132"),
    ("Jumps", "1st 1 0 ▼0 70–132 1 ▲999 141–221 2 ▼0 122–200"),
  ]
  for (title, start) in starts {
    choose_sorting(tab, title)
    marks = last_frame(:invented).plates.filter(mark => mark.text != "")

    // This joins up the figures that a plate has stacked.
    read = marks
      .map(mark => mark.text)
      .join(" ")
      .replace(" to ", "–")
      .replace("▲ ", "▲")
      .replace("▼ ", "▼")
    expect read.starts_with(start)
    expect marks.all(mark => mark.room >= 6.0 * F64(mark.text.bytes.count(byte => byte.is_digit())))
  }
}

test "on a phone, a small batch's Jumps plates have just a name and a count, and no sorting loses it" {
  set_time_limit(3m)
  tab = open_phone_page()
  state_range(tab, "000", "999")
  mint_numbers(tab, "005 150 999")
  choose_sorting(tab, "Jumps")
  expect last_frame(:invented).lines() == ["1st|0|1|2|3|4|5|6|7|8|9", "1|0|1|0|0|0|0|0|0|1|0"]
  for title in ["Last digit", "Repeated digits", "Steps between neighbors", "Size"] {
    choose_sorting(tab, title)
  }

  tab.reload()
  expect tries(tab) == ["Try 1, 3 coins, 000 to 999"]
}
