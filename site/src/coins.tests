import ./batches { batch_of, range_of }

test "leading zeros are kept" {
  expect read_numbers("7 07 007 000").coins == ["7", "07", "007", "000"]
}

test "numbers can come from a spreadsheet, a sentence or a chat" {
  reading = read_numbers("\u{feff}1\t2\r\n3, 4;5\u{a0}6\u{200b} 7，8\u{3000}9\n\n")
  expect reading == Reading { coins: ["1", "2", "3", "4", "5", "6", "7", "8", "9"] }
}

test "a mark that takes no room doesn't cut a word in two, but a blank that shows does" {
  expect read_numbers("00\u{2060}7 1\u{ad}23 4\u{200b}56")
    == Reading { coins: ["007", "123", "456"] }
  expect read_numbers("-\u{200e}5 1234\u{200b}567") == Reading { set_aside: ["-5", "1234567"] }
  expect read_numbers("1\u{3164}2\u{ffa0}3").coins == ["1", "2", "3"]
}

test "a word that isn't plain digits is set aside whole, and never guessed at" {
  reading = read_numbers("Ann: 12 -5 3.14 1e3 4x 1234567 123456 ٣")
  expect reading.coins == ["12", "123456"]
  expect reading.set_aside == ["Ann:", "-5", "3.14", "1e3", "4x", "1234567", "٣"]
}

expect read_numbers(" ,\n") == Reading {}

test "numbers past the thousandth are counted but not minted" {
  expect read_numbers("1 ".repeat(1000)).left_over == 0
  reading = read_numbers("1 ".repeat(1000) + "2 3 x")
  expect reading.coins.size == 1000 and not reading.coins.has("2")
  expect reading.left_over == 2 and reading.set_aside == ["x"]
}

test "any numbers read back as they were written" (numbers: List<(u16, u8)>) {
  words = numbers.first_items(max_coins).map(((value, width)) => Int(value).zero_pad(width % 7))
  expect read_numbers(words.join(", ")).coins == words
}

test "a seed always draws the same batch, and another seed draws another" {
  batch = batch_of("1 22 333 4444 55555 666666")
  expect draw_like(batch, 1) == draw_like(batch, 1)
  expect draw_like(batch, 1) != draw_like(batch, 2)
}

test "every digit is drawn about equally often in each place, even a leading zero" {
  drawn = draw_like(batch_of("11 ".repeat(1000)), 5)
  (place, digit) = (each(0, 1), each(0..10))
  expect 70 <= drawn.coins.count(coin => Int(coin[place] - '0') == digit) <= 130
}

test "none of a class's digits leak into the page's batch" (values: List<u16>, seed: u32) {
  batch = batch_of(values.map(value => "{value}").join(" "))
  zeros = batch_of(batch.coins.map(coin => "0".repeat(coin.size)).join(" "))
  expect draw_like(batch, seed) == draw_like(zeros, seed)
}

test "a number outside the range is set aside by its value, and the others are minted as typed" {
  expect read_numbers("007 000 38 121 x 120 0099", range: range_of("001", "120"))
    == Reading { coins: ["007", "38", "120", "0099"], set_aside: ["x"], outside: ["000", "121"] }
}

test "a number outside the range doesn't count toward the thousand, and is never left over" {
  reading = read_numbers("7 " + "1 ".repeat(999) + "2 3 8", range: range_of("1", "6"))
  expect reading.coins.size == 1000 and reading.coins.last() == "2"
  expect reading.outside == ["7", "8"] and reading.left_over == 1
}

// A try only saves its seed. These were drawn by the page before it had ranges.
test "without a range, a seed draws the batch that it always has" {
  expect draw_like(batch_of("1 2 3"), 1) == batch_of("7 5 5")
  expect draw_like(batch_of("1 22 333 4444 55555 666666"), 987_654_321)
    == batch_of("9 86 393 0330 04526 461398")
}

test "with a range, each of its numbers is drawn about equally often, and written its way" {
  drawn = draw_like(batch_of("0009 ".repeat(1000), range: range_of("08", "11")), 5).coins
  expect drawn.size == 1000 and Set.of(drawn).size == 4
  for number in ["08", "09", "10", "11"] {
    expect 205 <= drawn.count(coin => coin == number) <= 295
  }
}
