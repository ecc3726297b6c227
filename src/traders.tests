import ./fixtures { new_game }
import ./caterers

test "a trader with nothing left can sweep for a fresh start, every ten minutes" {
  var game = new_game([(20, 80, 61)])
  refused = "NO Sweeping is for traders with no carts, no bids and under 500 coins."
  expect game.say("ann", "sweep") == refused

  game.set_purse("ann", 400)
  game.play("ann", "bid 1 200")
  expect game.say("ann", "sweep") == refused
  _ = game.wait(1m)
  expect game.say("ann", "sweep") == refused
  game.play("ann", "sell 1")
  expect game.say("ann", "sweep") == "OK You sweep the market for 56 coins, and now have 500."

  game.set_purse("ann", 0)
  _ = game.wait(599s)
  expect game.say("ann", "sweep") == "NO The market is still clean from last time. Try later."
  _ = game.wait(1s)
  expect game.say("ann", "sweep") == "OK You sweep the market for 500 coins, and now have 500."
}

test "a sweep while the clock ran a day fast doesn't keep a ruined trader out for a day" {
  var game = new_game([])
  for jump in [24h, 10m - 24h] {
    game.set_purse("ann", 0)
    game.now += jump
    expect game.say("ann", "sweep").starts_with("OK")
  }
}

test "whatever the clock has done, a ruined trader waits ten minutes at most" (jumps: List<i32>) {
  var game = new_game([])
  for jump in jumps {
    game.set_purse("ann", 0)
    game.now += Duration.from_seconds(jump)
    if game.say("ann", "sweep").starts_with("OK") { continue }
    game.now += 10m
    expect game.say("ann", "sweep").starts_with("OK")
  }
}

test "the best traders are those who have filled trays with the most eggs" {
  var game = new_game([(20, 80, 24), (20, 80, 60), (20, 80, 73), (20, 80, 30)])
  for caterer in [caterers.Caterer.bakery, caterers.Caterer.wedding] { game.order(caterer) }

  expect game.say("cy", "top") == "OK Nobody has filled a tray yet."
  for (name, id) in [("ann", 1), ("bob", 2), ("cy", 3), ("cy", 4)] {
    game.play(Name(name), "bid {id} 200")
  }

  expect game.say("cy", "me")
    == "Purse: 2,600 coins\nSet aside for bids: 400 coins\nCarts: none\nEggs in full trays: 0\nOK"
  _ = game.wait(1m)
  expect game.say("cy", "me").contains("bids: 0 coins\nCarts: 3 4\n")
  game.play("cy", "deliver 3 bakery")
  game.play("ann", "deliver 1 bakery")
  game.play("bob", "deliver 2 wedding")
  expect game.say("cy", "top") == "TRADER  EGGS IN FULL TRAYS\nbob     60\nann     24\nOK"
}

test "only the ten best traders are listed" {
  var game = new_game([])
  for n in 1..=11 {
    join(edit game.state, Name("t{n}"), "key")
    add_score(edit game.state, Name("t{n}"), 120 * n)
  }

  expect game.rows("ann", "top") == [
    "t11 1,320", "t10 1,200", "t9 1,080", "t8 960", "t7 840", "t6 720", "t5 600", "t4 480",
    "t3 360", "t2 240",
  ]
}

test "the market has room for a hundred thousand traders, and no more" {
  var state = State.new()
  for n in 1..100_000 {
    state.traders.insert(Name("t{n}"), Trader { key_hash: [0; 32], coins: 0 })
  }

  join(edit state, "last", "key")
  expect join(edit state, "late", "key") fails Refusal.market_full
  expect state.traders.size() == 100_000 and state.traders.max_rows >= 100_000
  expect has_key(state, "last", "key") and not has_key(state, "late", "key")
}
