import ./cart { FarmEggs }
import ./fixtures { anns_game, Game, new_game }

const no_plan = "OK No sure load would gain anything. More clues may show one."

const now_rows: List<Text> = [
  "bakery now 180 0 180 1 2",
  "circus now 100 0 500 1 3",
  "wedding now 180 0 540 1 2",
]

const all_rows: List<Text> = [
  "bakery now 180 0 180 1 2",
  "bakery later 294 216 346 1 2 3 6",
  "circus now 100 0 500 1 3",
  "circus later 120 216 652 1 6",
  "wedding now 180 0 540 1 2",
]

// Returns the rows of a trader's plan, with one space between their cells.
fn Game.plan(edit self, name: Name) -> List<Text> {
  lines = @say(name, "plan").lines()
  if lines == [no_plan] { return [] }
  expect lines.size > 2 and lines.last() == "OK"
  lines[1..lines.size - 1].map(line => line.words().list().join(" "))
}

test "a plan has the best of a trader's own loads for each order" {
  var game = anns_game(boxes_for_cart_6: [5])
  expect game.plan("ann") == now_rows
  expect game.say("bob", "plan") == no_plan

  _ = game.wait(10m)
  expect game.say("ann", "plan") == no_plan
}

test "ties go to fewer carts and then to lower numbers, and a load has sixteen farm carts at most" {
  var game = new_game(List.filled(16, (40, 40, 40)))
  _ = game.state.new_cart_id()
  for _ in 18..=19 { game.roll_in(40, 40, 40) }

  game.win_all("cy")
  game.play("cy", "combine 18 19")
  game.order(:circus)
  expect game.plan("cy") == ["circus now 640 0 3200 1 2 3 4 5 6 7 8 9 10 11 12 13 14 20"]
}

test "a plan adds carts on sale where they gain more, whatever is under the covers" {
  var game = anns_game(in_cart_2: FarmEggs(each(259, 127)))
  expect game.say("ann", "plan") == """
    CATERER  WHEN   EGGS  RESERVES  GAIN  CARTS
    bakery   now    180   0         180   1 2
    bakery   later  294   216       346   1 2 3 6
    circus   now    100   0         500   1 3
    circus   later  120   216       652   1 6
    wedding  now    180   0         540   1 2
    OK
    """
  expect game.purse("ann") == 1_000
}

test "the reserves have to be covered by the purse, and by bids on the same carts" {
  var game = anns_game()
  game.set_purse("ann", 2_000)
  game.play("ann", "bid 7 1278")
  game.set_purse("ann", 215)
  expect game.plan("ann") == now_rows

  game.set_purse("ann", 216)
  expect game.plan("ann") == all_rows

  game.play("ann", "bid 6 216")
  expect game.purse("ann") == 0 and game.plan("ann") == all_rows
}

test "a cart on sale has to leave before the order does" {
  var game = anns_game()
  game.state.orders.put("circus", Order { caterer: :circus, closes: game.now + 1m })
  expect game.plan("ann") == all_rows.filter(row => not row.starts_with("circus later"))

  game.state.orders.put("circus", Order { caterer: :circus, closes: game.now + 1m + 1ms })
  expect game.plan("ann") == all_rows

  // Cart 6's time is up, though it hasn't been sent off yet.
  game.now += 1m
  expect game.plan("ann") == now_rows
}

test "a rival's clue counts only once it's bought" {
  var game = anns_game(boxes_for_cart_6: [5])
  for line in ["pack 6 8", "offer 6 8 10"] { game.play("bob", line) }

  expect game.plan("ann") == now_rows
  game.play("ann", "buy 6 8 10")
  expect game.plan("ann") == all_rows
}

test "a sure load that gains nothing isn't shown" {
  var game = anns_game()
  for box in [7, 9, 11] { game.play("bob", "pack 7 {box}") }

  game.set_purse("bob", 3_000)
  expect game.say("bob", "notebook 7").contains("total: 162\n  fills trays: bakery for sure\n")
  expect game.say("bob", "plan") == no_plan
}

test "a trader who owns too many carts to bid gets no later row" {
  var game = new_game(List.filled(50, (1, 2, 1)))
  game.win_all("ann")
  game.roll_in(6, 6, 6)
  game.order(:bakery)
  expect game.plan("ann") == []

  game.play("ann", "sell 1")
  expect game.plan("ann") == ["bakery later 6 24 6 51"]
}
