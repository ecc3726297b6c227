import ./cart { FarmEggs }
import ./fixtures { Game, new_game }

test "a packer charges once, and only the buyer's notebook narrows" {
  var game = new_game([(20, 79, 61)])
  expect game.say("ann", "pack 1 12")
    == "  5 possible totals: 25 37 49 61 73\n"
      + "OK For 24 coins, the packer whispers: boxes of 12 leave 1."
  expect game.say("ann", "pack 1 12") == "NO You already hold that clue."
  expect game.purse("ann") == 2_976

  game.play("ann", "pack 1 5")
  expect game.say("ann", "notebook 1") == """
    Cart 1, 20 to 79 eggs, on sale
      cart 1: boxes of 12 leave 1, boxes of 5 leave 1
      1 possible total: 61
    OK
    """
  expect game.say("bob", "notebook")
    == "Cart 1, 20 to 79 eggs, on sale\n  60 possible totals: 20-79\nOK"
}

test "a packer needs a cart, a box that exists, and the fee" {
  var game = new_game([(20, 79, 61)])
  expect game.say("ann", "pack 2 5") == "NO There's no such cart. It may have left."
  for box in ["0", "1", "13"] {
    expect game.say("ann", "pack 1 {box}") == "NO Boxes hold 2 to 12 eggs."
  }

  for line in ["pack 1 -5", "pack 1 99999999999999999999", "pack x 5", "pack 1"] {
    expect game.say("ann", line) == "NO Write it as `pack CART BOX`."
  }

  game.set_purse("ann", 10)
  expect game.say("ann", "pack 1 6") == "NO You need 12 coins for that."
  expect game.say("ann", "pack 1 5").ends_with("boxes of 5 leave 1.")
  expect game.purse("ann") == 0
}

test "a clue is copied to its buyer for the asking price, and can be sold on" {
  var game = new_game([(20, 79, 61)])
  expect game.say("ann", "offer 1 12 10") == "NO You don't hold that clue."
  game.play("ann", "pack 1 12")
  game.play("ann", "offer 1 12 10")
  expect game.say("bob", "clues") == """
    CART  BOX  PRICE  SELLER  YOUR PRICE  TOTALS  AFTER
    1     12   10     ann     -           60      5
    OK
    """
  expect game.say("ann", "buy 1 12 10") == "NO You already hold that clue."
  expect game.say("bob", "buy 1 12 50")
    .ends_with("OK For 10 coins, ann's certificate says: boxes of 12 leave 1.")
  expect game.say("bob", "notebook 1") == game.say("ann", "notebook 1")

  game.play("bob", "offer 1 12 7")
  expect game.say("cy", "buy 1 12 10").contains("For 7 coins, bob's")
  expect game.purses() == [2_986, 2_997, 2_993]
  expect game.state.news.since(1, "ann")
    == "* ann offers cart 1 in boxes of 12, for 10 coins.\n"
      + "* bob pays you 10 coins for cart 1 in boxes of 12.\n"
}

test "a buyer isn't charged for an offer that was raised or withdrawn" {
  var game = new_game([(20, 79, 61)])
  for line in ["pack 1 5", "offer 1 5 4", "offer 1 5 5"] { game.play("ann", line) }

  expect game.say("bob", "buy 1 5 4") == "NO Nobody offers that clue at that price."
  expect game.say("bob", "withdraw 1 5") == "NO You aren't offering that clue."
  expect game.say("ann", "withdraw 1 5") == "OK Your offer is withdrawn."
  expect game.say("bob", "buy 1 5 5") == "NO Nobody offers that clue at that price."
  expect game.say("bob", "clues 1") == "OK No clues are on offer."
  expect game.purse("bob") == 3_000
}

test "offers last while the cart is in the game, and the earlier of two wins a tie" {
  var game = new_game([(20, 79, 61), (20, 79, 30)])
  for name in ["cy", "ann"] {
    for line in ["pack 1 5", "offer 1 5 4", "pack 2 5", "offer 2 5 4"] {
      game.play(Name(name), line)
    }
  }

  game.play("bob", "bid 1 200")
  _ = game.wait(1m)
  expect game.say("bob", "buy 2 5 4") == "NO There's no such cart. It may have left."
  expect game.say("bob", "buy 1 5 4").contains("cy's certificate")
  expect game.state.stalls.size() == 1
}

// ## How much a clue would help

fn Game.pack_and_offer(edit self, name: Name, id: CartId, box: Int, price: Int) {
  for line in ["pack {id} {box}", "offer {id} {box} {price}"] { @play(name, line) }
}

const figures: [Str] = ["TOTALS", "AFTER"]

fn bobs_three_offers() -> Game {
  var game = new_game([(28, 69, 53)])
  for (box, price) in [(3, 4), (6, 8), (7, 10)] { game.pack_and_offer("bob", 1, box, price) }
  game
}

test "each clue on offer shows the totals now and after it, whatever the purse holds" {
  var game = bobs_three_offers()
  game.set_purse("ann", each(3_000, 0))
  (heard, purses) = (game.state.news.latest(), game.purses())
  expect game.say("ann", each("clues", "clues 1")) == """
    CART  BOX  PRICE  SELLER  YOUR PRICE  TOTALS  AFTER
    1     3    4      bob     -           42      14
    1     6    8      bob     -           42      7
    1     7    10     bob     -           42      6
    OK
    """
  expect (game.state.news.latest(), game.purses()) == (heard, purses)
  expect game.rows("bob", "clues 1", figures) == ["1 -", "1 -", "1 -"]
}

test "the figures follow a trader's purchases, and a useless clue still costs its price" {
  var game = bobs_three_offers()
  expect game.say("ann", "buy 1 6 8").starts_with("  7 possible totals: 29 35 41 47 53 59 65\n")
  expect game.rows("ann", "clues", figures) == ["7 7", "7 -", "7 1"]
  expect game.say("ann", "buy 1 7 10").starts_with("  1 possible total: 53\n")
  expect game.rows("ann", "clues", figures) == ["1 1", "1 -", "1 -"]
  game.play("ann", "buy 1 3 4")
  expect game.purse("ann") == 3_000 - 8 - 10 - 4
  expect game.rows("ann", "clues", figures) == ["1 -", "1 -", "1 -"]
}

test "a trader's clues about the parts count in a combined cart's figures" {
  var game = new_game([(28, 69, 53), (120, 268, 259)])
  game.skip_to_cart(11)
  for clue in ["1 5", "1 7", "2 12"] { game.play("ann", "pack {clue}") }

  game.win_all("bob")
  game.play("bob", "combine 1 2")
  for box in [2, 8, 9] { game.pack_and_offer("bob", 11, box, 5) }

  expect game.rows("ann", "clues 11", figures) == ["12 12", "12 6", "12 4"]
  expect game.rows("cy", "clues 11", figures) == ["190 95", "190 24", "190 22"]
  expect game.say("cy", "clues") == "OK No clues are on offer."
  expect game.say("cy", "clues 99") == "NO There's no such cart. It may have left."

  // Her clue for 5s is about a part, so she can still buy the one about the whole.
  game.pack_and_offer("bob", 11, 5, 5)
  expect game.rows("ann", "clues 11", figures)[1] == "12 3"
}

test "AFTER is the worst case, whatever the cart holds" {
  eggs = each(20..=25)
  var game = new_game([(20, 25, FarmEggs(eggs))])
  game.pack_and_offer("bob", 1, 5, 1)
  expect game.rows("ann", "clues", figures) == ["6 2"]
  left = if eggs % 5 == 0 { "2 -" } else { "1 -" }
  game.play("ann", "buy 1 5 1")
  expect game.rows("ann", "clues", figures) == [left]
}

test "each cart's rows have its own figures, with no commas" {
  var game = new_game([(1, 1_000, 7), (2, 1_000, 8), (1, 1_000, 9), (20, 79, 61), (20, 49, 30)])
  game.set_purse("ann", 9_000)
  game.win_all("ann")
  game.play("ann", "combine 1 2 3")
  game.pack_and_offer("ann", 4, 5, 1)
  game.play("ann", "withdraw 4 5")
  game.pack_and_offer("ann", 5, 3, 1)
  game.pack_and_offer("ann", 7, 2, 1)
  expect game.rows("ann", "clues", figures) == ["10 -", "1499 -"]
  expect game.rows("bob", "clues 7", figures) == ["2997 1499"]
}
