import ./fixtures { anns_game, new_game }

test "the notebook tries a load with each trader's own clues, and changes nothing" {
  var game = anns_game()
  (heard, purses) = (game.state.news.latest(), game.purses())
  expect game.say("ann", "notebook 2 1") == """
    Carts 2 1 together, 148 to 337 eggs
      cart 2: boxes of 12 leave 7
      cart 1: boxes of 5 leave 3, boxes of 7 leave 4
      12 possible totals: 180 192 204 216 228 240 252 264 276 288 300 312
      fills trays: bakery for sure, circus 3 of 12, hospital 1 of 12, wedding for sure
    OK
    """
  expect game.say("bob", "notebook 2 1")
    .starts_with("Carts 2 1 together, 148 to 337 eggs\n  190 possible totals: 148-337\n")
  expect game.say("ann", "notebook 6 3 1").contains("  1 possible total: 167\n")
  expect (game.state.news.latest(), game.purses(), game.state.last_cart_id) == (heard, purses, 10)
}

test "a tried load can't have a repeated or an unknown cart" {
  var game = anns_game()
  expect game.say("ann", "notebook 1 1") == "NO That takes two different carts."
  expect game.say("ann", "notebook 1 2 3 2") == "NO Cart 2 is named twice."
  for ids in ["1 99", "99 1", "1 2 0", "1 2 4"] {
    expect game.say("ann", "notebook {ids}") == "NO There's no such cart. It may have left."
  }

  expect game.say("ann", "notebook 1 2 x") == "NO Write it as `notebook [CART...]`."
}

test "a tried load has at most sixteen farm carts" {
  var game = new_game(List.filled(18, (40, 40, 40)))
  game.win_all("cy")
  expect game.say("cy", "combine 17 18").ends_with("cart 19.")

  fourteen = "1 2 3 4 5 6 7 8 9 10 11 12 13 14"
  for rest in ["19", "15 16"] {
    expect game.say("cy", "notebook {fourteen} {rest}").contains("1 possible total: 640\n")
  }

  for rest in ["15 19", "15 16 19"] {
    expect game.say("cy", "notebook {fourteen} {rest}")
      == "NO One load can be made of at most 16 carts."
  }
}
