// These tests break each rule in `State.rules` on purpose, which the commands never do.
import ./fixtures { broken_rule, new_game }

test "coins can't come from nowhere" {
  before = new_game([]).state
  var after = copy before
  _ = after.traders.update("ann", trader => { trader.coins += 1 })
  expect broken_rule(before, after) == "every coin comes from somewhere"
}
