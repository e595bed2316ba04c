// Lemmas for coins_read_back, about coins that are written with spaces between them.
part of coins

proof fn joined_is_plain(coins: [Coin]) {
  claim every byte in coins.join(" ") { byte == ' ' or '0' <= byte <= '9' }
  claim with_plain_gaps(coins.join(" ")) == coins.join(" ")

  if coins.size > 1 { joined_is_plain(coins[..coins.size - 1]) }
  plain_stays(coins.join(" "))
}

proof fn plain_stays(text: [u8]) {
  require every byte in text { byte == ' ' or '0' <= byte <= '9' }
  claim with_plain_gaps(text) == text

  if text.size > 0 { plain_stays(text[1..]) }
}

proof fn joined_words(coins: [Coin]) {
  claim coins.join(" ").word_list() == coins

  if coins.size > 1 {
    joined_words(coins[1..])
    first_word(coins[0], coins[1..].join(" "))
  }
}

proof fn first_word(coin: Coin, rest: [u8]) {
  claim (coin.bytes + " " + rest).word_list() == [coin.bytes] + rest.word_list()
}
