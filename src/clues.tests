import ./fixtures { new_game }

test "a packer charges once, and only the buyer's notebook narrows" {
  var game = new_game([(20, 79, 61)])
  expect game.say("ann", "pack 1 12")
    == "  5 possible totals: 25 37 49 61 73\n"
      + "OK For 24 coins, the packer whispers: boxes of 12 leave 1."
  expect game.say("ann", "pack 1 12") == "NO You already hold that clue."
  expect game.purse("ann") == 2_976

  _ = game.say("ann", "pack 1 5")
  expect game.say("ann", "notebook 1") == """
    Cart 1, 20 to 79 eggs, on sale
      cart 1: boxes of 12 leave 1, boxes of 5 leave 1
      1 possible total: 61
    OK
    """
  expect game.say("bob", "notebook")
    == "Cart 1, 20 to 79 eggs, on sale\n  60 possible totals: 20-79\nOK"
}

test "a packer needs a cart, a box that exists, and the fee" {
  var game = new_game([(20, 79, 61)])
  expect game.say("ann", "pack 2 5") == "NO There's no such cart. It may have left."
  for box in ["0", "1", "13"] {
    expect game.say("ann", "pack 1 {box}") == "NO Boxes hold 2 to 12 eggs."
  }

  for line in ["pack 1 -5", "pack 1 99999999999999999999", "pack x 5", "pack 1"] {
    expect game.say("ann", line) == "NO Write it as `pack CART BOX`."
  }

  traders.pay_town(edit game.state, "ann", 2_990)
  expect game.say("ann", "pack 1 6") == "NO You need 12 coins for that."
  expect game.say("ann", "pack 1 5").ends_with("boxes of 5 leave 1.")
  expect game.purse("ann") == 0
}

test "a clue is copied to its buyer for the asking price, and can be sold on" {
  var game = new_game([(20, 79, 61)])
  expect game.say("ann", "offer 1 12 10") == "NO You don't hold that clue."
  _ = game.say("ann", "pack 1 12")
  _ = game.say("ann", "offer 1 12 10")
  expect game.say("bob", "clues")
    == "CART  BOX  PRICE  SELLER  YOUR PRICE\n1     12   10     ann     -\nOK"
  expect game.say("ann", "buy 1 12 10") == "NO You already hold that clue."
  expect game.say("bob", "buy 1 12 50")
    .ends_with("OK For 10 coins, ann's certificate says: boxes of 12 leave 1.")
  expect game.say("bob", "notebook 1") == game.say("ann", "notebook 1")

  _ = game.say("bob", "offer 1 12 7")
  expect game.say("cy", "buy 1 12 10").contains("For 7 coins, bob's")
  expect game.purses() == [2_986, 2_997, 2_993]
  expect game.state.news.since(1, "ann")
    == "* ann offers cart 1 in boxes of 12, for 10 coins.\n"
      + "* bob pays you 10 coins for cart 1 in boxes of 12.\n"
}

test "a buyer isn't charged for an offer that was raised or withdrawn" {
  var game = new_game([(20, 79, 61)])
  for line in ["pack 1 5", "offer 1 5 4", "offer 1 5 5"] { _ = game.say("ann", line) }

  expect game.say("bob", "buy 1 5 4") == "NO Nobody offers that clue at that price."
  expect game.say("bob", "withdraw 1 5") == "NO You aren't offering that clue."
  expect game.say("ann", "withdraw 1 5") == "OK Your offer is withdrawn."
  expect game.say("bob", "buy 1 5 5") == "NO Nobody offers that clue at that price."
  expect game.say("bob", "clues 1") == "OK No clues are on offer."
  expect game.purse("bob") == 3_000
}

test "offers last while the cart is in the game, and the earlier of two wins a tie" {
  var game = new_game([(20, 79, 61), (20, 79, 30)])
  for name in ["cy", "ann"] {
    for line in ["pack 1 5", "offer 1 5 4", "pack 2 5", "offer 2 5 4"] {
      _ = game.say(Name(name), line)
    }
  }

  _ = game.say("bob", "bid 1 200")
  _ = game.wait(1m)
  expect game.say("bob", "buy 2 5 4") == "NO There's no such cart. It may have left."
  expect game.say("bob", "buy 1 5 4").contains("cy's certificate")
  expect game.state.stalls.size() == 1
}
