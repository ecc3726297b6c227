import ./fixtures { new_game }

test "the highest bid wins and pays the second, and the rest is returned" {
  var game = new_game([(20, 80, 61)])
  expect game.say("ann", "bid 1 250") == "OK Your sealed bid on cart 1 is 250 coins."
  game.play("bob", "bid 1 300")
  game.play("cy", "bid 1 210")
  expect game.purses() == [2_750, 2_700, 2_790]
  expect game.rows("cy", "market") == ["1 20-80 1:00 61 200 3 210"]

  expect game.wait(1m) == "* Cart 1 goes to bob for 250 coins.\n"
  expect game.purses() == [3_000, 2_750, 3_000]
  expect game.say("bob", "notebook").starts_with("Cart 1, 20 to 80 eggs, yours\n")
  expect game.say("bob", "pack 1 2").ends_with("leave 1.")
  expect game.say("ann", "pack 1 2") == "NO That cart isn't yours."
}

test "a lone bidder pays the reserve, however often they bid" {
  var game = new_game([(20, 80, 61)])
  expect game.say("ann", "bid 1 199") == "NO The least you can bid is 200 coins."
  for coins in [2_000, 3_000] { game.play("ann", "bid 1 {coins}") }

  expect game.say("ann", "bid 1 3001") == "NO You need 3,001 coins for that."
  expect game.wait(1m) == "* Cart 1 goes to ann for 200 coins.\n"
}

test "a tie goes to the earlier bid, and a changed bid loses its place" {
  var game = new_game([(20, 80, 61)])
  for name in ["ann", "cy", "bob", "ann"] { game.play(Name(name), "bid 1 220") }

  expect game.wait(1m) == "* Cart 1 goes to cy for 220 coins.\n"
}

test "the same coins can't back two bids" {
  var game = new_game([(20, 80, 61), (20, 80, 30)])
  game.play("ann", "bid 1 2900")
  expect game.say("ann", "bid 2 200") == "NO You need 200 coins for that."
  expect game.say("ann", "retract 1") == "OK You take back 2,900 coins."
  expect game.say("ann", "retract 1") == "NO You have no bid on that cart."
  game.play("ann", "bid 2 200")
  expect game.wait(1m)
    == "* Cart 1 leaves unsold. It held 61 eggs.\n* Cart 2 goes to ann for 200 coins.\n"
}

test "bids can't change once the time is up" {
  var game = new_game([(20, 80, 61)])
  game.now += 59_999ms
  expect game.say("ann", "bid 1 200").starts_with("OK")
  game.now += 1ms
  expect game.say("bob", "bid 1 300") == "NO That cart isn't on sale."
  expect game.say("ann", "retract 1") == "NO That cart isn't on sale."
}

test "a cart whose time is up can be packed until it's sent off, and the clue lasts" {
  var game = new_game([(20, 79, 61)])
  game.play("ann", "bid 1 198")
  game.now += 1m
  expect game.say("bob", "bid 1 300") == "NO That cart isn't on sale."
  expect game.say("bob", "pack 1 12")
    .ends_with("OK For 24 coins, the packer whispers: boxes of 12 leave 1.")

  expect game.wait(0s) == "* Cart 1 goes to ann for 198 coins.\n"
  expect game.say("bob", "pack 1 5") == "NO That cart isn't yours."
  expect game.say("bob", "notebook 1").contains("  5 possible totals: 25 37 49 61 73\n")
}

test "a trader with fifty carts can't bid" {
  var game = new_game(List.filled_by(50, _ => (1, 1, 1)))
  for id in 1..=50 { game.play("ann", "bid {id} 4") }

  _ = game.wait(1m)
  game.roll_in(1, 1, 1)
  expect game.say("ann", "bid 51 4") == "NO Your yard is full. Sell or combine some carts first."
}
