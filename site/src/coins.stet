// Turns what a class typed into coins, and draws the page's own batch.
import random
import unicode
import ./ranges { Range }

part lemmas/coins

// More digits than this won't fit on a coin, and more coins than this won't fit in the trays.
pub const max_digits = 6
pub const max_coins = 1000

// A coin is the text that was typed and not its value, so 7, 07 and 007 are three different coins.
pub type Coin = Text where is_number(it)

pub fn is_number(word: Str) -> Bool {
  1 <= word.size <= max_digits and word.bytes.all(byte => byte is '0'..='9')
}

pub fn value_of(coin: Coin) -> Int { coin.to_int() else panic("a coin is nothing but digits") }

// With no range, any coin will do.
fn is_inside(coin: Coin, range: Range?) -> Bool { range?.has(coin) else true }

// Coins, and the range that they were asked for in, if one was stated.
pub data Batch { coins: List<Coin>, range: Range? = none } where are_inside(coins, range)

pub fn are_inside(coins: [Coin], range: Range?) -> Bool {
  coins.all(coin => is_inside(coin, range))
}

// `set_aside` has the words that aren't numbers, and `outside` the numbers that aren't in the
// range. `left_over` counts the other numbers that came after the batch was full.
pub data Reading {
  coins: List<Coin> = [],
  set_aside: List<Text> = [],
  outside: List<Text> = [],
  left_over: Int = 0,
}

pub fn read_numbers(text: Str, range: Range? = none) -> Reading {
  spec words = typed_words(text)
  spec wanted = words.filter(word => is_one_to_six_digits(word) and was_asked_for(word, range))

  // The coins are the text's numbers that are in the range, byte for byte and in order, and all the
  // rest is reported.
  claim result.coins == wanted[..min(wanted.size, 1000)]
  claim result.left_over == max(wanted.size - 1000, 0)
  claim result.outside
    == words.filter(word => is_one_to_six_digits(word) and not was_asked_for(word, range))
  claim result.set_aside == words.filter(word => not is_one_to_six_digits(word))

  sift_words(words_in(text), range)
}

spec fn was_asked_for(number: [u8], range: Range?) -> Bool {
  if range is some(asked) {
    parsed_int(number) is some(value) and asked.from <= value <= asked.to
  }
}

// The runs of characters between the gaps in a text, as someone would see them.
spec fn typed_words(text: Str) -> List<List<u8>> { with_plain_gaps(text).word_list() }

spec fn with_plain_gaps(text: [u8]) -> List<u8> {
  utf8_chars(text).flat_map(code => plain_form(code))
}

spec fn plain_form(code: Int) -> List<u8> {
  char = Char.of(code) else return []
  if takes_no_room(char) { return [] }
  if is_gap(char) { [' '] } else { utf8_of(code) }
}

// Unicode calls the Hangul fillers ignorable too, but they show as blanks.
spec fn takes_no_room(char: Char) -> Bool {
  unicode.is_default_ignorable(char)
    and char is not '\u{115f}' | '\u{1160}' | '\u{3164}' | '\u{ffa0}'
}

spec fn is_gap(char: Char) -> Bool {
  char is ',' | ';' | '，' | '、' or char.is_space() or unicode.is_default_ignorable(char)
}

spec fn is_one_to_six_digits(word: [u8]) -> Bool {
  1 <= word.size <= 6 and (every byte in word { '0' <= byte <= '9' })
}

// Numbers that go back in the box to be edited come out as the same coins, and none is refused.
pub proof fn coins_read_back(coins: [Coin], range: Range?, text: Str) {
  require coins.size <= 1000, text == coins.join(" ")
  require every coin in coins { is_inside(coin, range) }

  spec reading = read_numbers(text, range: range)
  claim reading.coins == coins
  claim reading.set_aside.is_empty() and reading.outside.is_empty() and reading.left_over == 0

  joined_is_plain(coins)
  joined_words(coins)
  filter_all(typed_words(text), word => is_one_to_six_digits(word) and was_asked_for(word, range))
}

// A mark that nobody can see makes no difference to what's read, wherever it is.
pub proof fn unseen_marks_change_nothing(
  start: Str,
  mark: Char,
  end: Str,
  marked: Str,
  plain: Str,
  range: Range?,
) {
  require takes_no_room(mark)
  require marked.bytes == start.bytes + utf8_of(Int(mark)) + end.bytes
  require plain.bytes == start.bytes + end.bytes
  claim read_numbers(marked, range: range) == read_numbers(plain, range: range)

  utf8_chars_join(start, end)
  utf8_chars_join(start, utf8_of(Int(mark)) + end.bytes)
  utf8_chars_join(utf8_of(Int(mark)), end)
  prove with_plain_gaps(marked) == with_plain_gaps(plain)
}

fn sift_words(words: [Text], range: Range?) -> Reading {
  // The coins are the range's numbers, exactly as they were typed and in the same order.
  claim result.coins
    == words.filter(word => is_number(word) and was_asked_for(word, range)).first_items(max_coins)
  claim result.outside == words.filter(word => is_number(word) and not was_asked_for(word, range))
  claim result.set_aside == words.filter(word => not is_number(word))

  // Nothing goes missing without being reported.
  claim result.coins.size + result.set_aside.size + result.outside.size + result.left_over
    == words.size

  var coins = List<Coin>(), set_aside = List<Text>(), outside = List<Text>()
  for word in words {
    if not is_number(word) {
      set_aside.push(word)
    } else if is_inside(word, range) {
      coins.push(word)
    } else {
      outside.push(word)
    }
  }

  left_over = max(coins.size - max_coins, 0)
  coins.truncate(coins.size - left_over)
  Reading { coins, set_aside, outside, left_over }
}

fn words_in(text: Str) -> List<Text> {
  claim result == typed_words(text)

  var spaced = ""
  for char in text.chars {
    invariant spaced.bytes + with_plain_gaps(_rest) == with_plain_gaps(text)

    if is_hidden_mark(char) { continue }
    spaced.push_char(if is_separator(char) { ' ' } else { char })
  }

  spaced.words().list().map(word => "{word}")
}

// Text from a chat or a document can have marks that don't show, even inside a number.
pub fn is_hidden_mark(char: Char) -> Bool {
  claim result == takes_no_room(char)

  is_filler = char is '\u{115f}'..='\u{1160}' | '\u{3164}' | '\u{ffa0}'
  unicode.is_default_ignorable(char) and not is_filler
}

// Such text often has unusual spaces and blank fillers between its numbers too.
pub fn is_separator(char: Char) -> Bool {
  claim result == is_gap(char)

  is_comma(char)
    or char == ';'
    or unicode.trim("{char}").is_empty()
    or unicode.is_default_ignorable(char)
}

pub fn is_comma(char: Char) -> Bool { char is ',' | '，' | '、' }

// Draws a batch for which chance predicts the same as for this one.
pub fn draw_like(batch: Batch, seed: Int) -> Batch {
  claim result.is_twin_of(batch)

  coins = match batch.range {
    some(range) => draw_from(range, batch.coins.size, seed)
    none => draw_digits(batch.coins, seed)
  }

  Batch { coins, range: batch.range }
}

// Twins have as many coins, and the same range. If they have none, their coins' lengths match.
pub spec fn Batch.is_twin_of(self, other: Batch) -> Bool {
  @range == other.range
    and @coins.size == other.coins.size
    and if @range is none {
      every at in 0..@coins.size { @coins[at].size == other.coins[at].size }
    }
}

pub fn draw_from(range: Range, count: Size, seed: Int) -> List<Coin> {
  claim result.size == count
  claim every coin in result {
    range.from <= value_of(coin) <= range.to and coin == value_of(coin).zero_pad(range.width)
  }

  var rng = random.new(seed), drawn = List<Coin>()
  for _ in 0..count {
    drawn.push(range.write(range.from + rng.below(range.size())))
  }

  drawn
}

// Each coin is random digits, and as long as its twin in `coins`.
fn draw_digits(coins: [Coin], seed: Int) -> List<Coin> {
  claim result.size == coins.size
  claim every at in 0..coins.size { result[at].size == coins[at].size }

  var rng = random.new(seed), drawn = List<Coin>()
  for coin in coins { drawn.push(draw_twin(coin, edit rng)) }

  drawn
}

fn draw_twin(coin: Coin, edit rng: random.Rng) -> Coin {
  claim result.size == coin.size

  var digits = ""
  for _ in 0..coin.size { digits.push('0' + u8(rng.below(10))) }

  digits
}
