import ./fixtures { anns_game, Game, new_game }

const no_plan = "OK No sure load would gain anything. More clues may show one."

const now_rows: List<Text> = [
  "bakery now 180 0 180 1 2",
  "circus now 100 0 500 1 3",
  "wedding now 180 0 540 1 2",
]

// Returns the rows of a trader's plan, with one space between their cells.
fn Game.plan(edit self, name: Name) -> List<Text> {
  lines = @say(name, "plan").lines()
  if lines == [no_plan] { return [] }
  expect lines.size > 2 and lines.last() == "OK"
  lines[1..lines.size - 1].map(line => line.words().list().join(" "))
}

test "a plan has the best of a trader's own loads for each order" {
  var game = anns_game(boxes_for_cart_6: [5])
  expect game.plan("ann") == now_rows
  expect game.say("bob", "plan") == no_plan

  _ = game.wait(10m)
  expect game.say("ann", "plan") == no_plan
}

test "ties go to fewer carts and then to lower numbers, and a load has sixteen farm carts at most" {
  var game = new_game(List.filled(16, (40, 40, 40)))
  _ = game.state.new_cart_id()
  for _ in 18..=19 { game.roll_in(40, 40, 40) }

  game.win_all("cy")
  game.play("cy", "combine 18 19")
  game.order(:circus)
  expect game.plan("cy") == ["circus now 640 0 3200 1 2 3 4 5 6 7 8 9 10 11 12 13 14 20"]
}
