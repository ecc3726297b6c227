import ./fixtures { new_game }

test "a bid, an offer and a purchase take amounts with commas" {
  var game = new_game(List.filled(5, (28, 69, 53)))
  expect game.say("ann", "bid 5 1,500") == "OK Your sealed bid on cart 5 is 1,500 coins."
  game.play("bob", "pack 5 2")
  expect game.say("bob", "offer 5 2 1,000") == "OK Your clue is on offer for 1,000 coins."
  game.play("ann", "buy 5 2 1,000")
  expect game.purse("ann") == 500
  expect game.say("ann", "bid 5 1,000,001") == "NO A price is 1 to 1,000,000 coins."
}

test "any other comma is refused" {
  var game = new_game(List.filled(5, (28, 69, 53)))
  for coins in [
    "15,00", "1,5000", "1500,000", "0,500", ",500", "500,", "1,,500", ",", "+1,500", "-1,500",
  ] {
    expect game.say("ann", "bid 5 {coins}") == "NO Write it as `bid CART COINS`."
  }

  expect game.say("ann", "bid 1,000 500") == "NO Write it as `bid CART COINS`."
  expect game.say("ann", "buy 5 1,000 500") == "NO Write it as `buy CART BOX COINS`."
}

test "an amount without commas may have a plus sign or leading zeros" {
  expect parse("bid 5 {each("1500", "+1500", "001500")}") == :command(:bid(5, 1_500))
}

test "any price can be copied from a reply into any command that takes one" (coins: Price) {
  (written, _) = terms.coins_text(coins).cut(' ')
  expect parse("bid 5 {written}") == :command(:bid(5, coins))
  expect parse("offer 5 2 {written}") == :command(:offer(5, 2, coins))
  expect parse("buy 5 2 {written}") == :command(:buy(5, 2, coins))
}

test "of all the ways to put commas in a price, only the market's is read" (coins: Price) {
  var words: List<Text> = ["", ","]
  for digit in "{coins}".chars {
    words = words.flat_map(word => ["{word}{digit}", "{word}{digit},"])
  }

  for word in words {
    is_right = word == "{coins}" or terms.coins_text(coins).starts_with("{word} ")
    expect price(word) == if is_right { coins } else { none }
  }
}

test "a line with several mistakes is refused for its words before the market is asked" {
  var game = new_game(List.filled(5, (28, 69, 53)))
  for (line, reply) in [
    ("buy 99 13 0", "NO Boxes hold 2 to 12 eggs."),
    ("buy 99 2 0", "NO A price is 1 to 1,000,000 coins."),
    ("buy 99 2 1", "NO There's no such cart. It may have left."),
    ("deliver x zoo", "NO Write it as `deliver CART CATERER`."),
    ("deliver 1 zoo", "NO No such caterer has an order open. Try `orders`."),
  ] {
    expect game.say("ann", line) == reply
  }
}
