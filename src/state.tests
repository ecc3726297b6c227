// These tests break each rule in `State.rules` on purpose, which the commands never do.
import ./fixtures { broken_rule, new_game }

test "coins can't come from nowhere" {
  before = new_game([]).state
  var after = copy before
  _ = after.traders.update("ann", trader => { trader.coins += 1 })
  expect broken_rule(before, after) == "every coin comes from somewhere"
}

test "a cart can't be both on sale and owned, or be neither" {
  before = new_game([(20, 80, 61)]).state
  var both = copy before, neither = copy before, missing = copy before
  both.owners.insert(1, Owner { name: "ann" })
  neither.auctions.remove(1)
  missing.carts.remove(1)
  for after in [both, neither, missing] {
    expect broken_rule(before, after) == "a cart is either on sale or has one owner"
  }
}
