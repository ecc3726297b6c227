import ./fixtures { new_game }

test "a packer charges once, and only the buyer's notebook narrows" {
  var game = new_game([(20, 79, 61)])
  expect game.say("ann", "pack 1 12")
    == "  5 possible totals: 25 37 49 61 73\n"
      + "OK For 24 coins, the packer whispers: boxes of 12 leave 1."
  expect game.say("ann", "pack 1 12") == "NO You already hold that clue."
  expect game.purse("ann") == 2_976

  _ = game.say("ann", "pack 1 5")
  expect game.say("ann", "notebook 1") == """
    Cart 1, 20 to 79 eggs, on sale
      cart 1: boxes of 12 leave 1, boxes of 5 leave 1
      1 possible total: 61
    OK
    """
  expect game.say("bob", "notebook")
    == "Cart 1, 20 to 79 eggs, on sale\n  60 possible totals: 20-79\nOK"
}

test "a packer needs a cart, a box that exists, and the fee" {
  var game = new_game([(20, 79, 61)])
  expect game.say("ann", "pack 2 5") == "NO There's no such cart. It may have left."
  for box in ["0", "1", "13"] {
    expect game.say("ann", "pack 1 {box}") == "NO Boxes hold 2 to 12 eggs."
  }

  for line in ["pack 1 -5", "pack 1 99999999999999999999", "pack x 5", "pack 1"] {
    expect game.say("ann", line) == "NO Write it as `pack CART BOX`."
  }

  traders.pay_town(edit game.state, "ann", 2_990)
  expect game.say("ann", "pack 1 6") == "NO You need 12 coins for that."
  expect game.say("ann", "pack 1 5").ends_with("boxes of 5 leave 1.")
  expect game.purse("ann") == 0
}
