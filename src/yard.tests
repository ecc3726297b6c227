import random
import ./cart { FarmEggs }
import ./fixtures { anns_game, new_game }
import ./replies { listed_totals }

test "combining carries every trader's own clues forward, and adds the eggs" {
  var game = new_game([(20, 39, 25), (20, 39, 31)])
  for line in ["pack 1 12", "pack 2 10", "offer 2 10 5"] { game.play("ann", line) }
  for line in ["pack 1 11", "pack 2 12"] { game.play("bob", line) }

  game.win_all("ann")
  expect game.say("ann", "combine 1 2")
    == "  4 possible totals: 46 56 58 68\nOK They're now cart 3."
  expect game.say("bob", "notebook 3") == """
    Cart 3, 40 to 78 eggs, ann's, made of 1 and 2
      cart 1: boxes of 11 leave 3
      cart 2: boxes of 12 leave 7
      2 possible totals: 56 67
    OK
    """
  expect game.say("cy", "notebook 3").contains("39 possible totals: 40-78")
  expect game.say("cy", "buy 2 10 5") == "NO There's no such cart. It may have left."
  expect game.say("ann", "pack 3 5").starts_with("  2 possible totals: 46 56\n")

  before = game.purse("ann")
  expect game.say("ann", "sell 3") == "OK The grocer counts 56 eggs, and pays you 224 coins."
  expect game.purse("ann") == before + 224
  for id in 1..=3 {
    expect game.say("ann", "sell {id}") == "NO There's no such cart. It may have left."
  }
}

test "only its owner can sell or combine a cart, and never with itself" {
  var game = new_game([(20, 39, 25), (20, 39, 31)])
  game.play("ann", "bid 1 500")
  game.play("bob", "bid 2 500")
  expect game.say("ann", "sell 1") == "NO That cart isn't yours."

  _ = game.wait(1m)
  for line in ["sell 2", "combine 1 2", "combine 2 1"] {
    expect game.say("ann", line) == "NO That cart isn't yours."
  }

  expect game.say("ann", "combine 1 1") == "NO That takes two different carts."
  expect game.say("ann", "sell 1").contains("25 eggs")
}

test "a load can't be made of more than sixteen carts" {
  var game = new_game(List.filled_by(17, _ => (1, 9, 5)))
  game.win_all("ann")
  game.play("ann", "combine 1 2")
  for id in 3..=16 {
    expect game.say("ann", "combine {id} {id + 15}").ends_with("cart {id + 16}.")
  }

  expect game.say("ann", "combine 17 32") == "NO One load can be made of at most 16 carts."
  expect game.say("ann", "sell 32").contains("80 eggs")
}

test "several carts are combined in one command, or none are" {
  var game = anns_game()
  heard = game.state.news.latest()
  expect game.say("ann", "combine 1 2 6") == "NO That cart isn't yours."
  expect game.say("ann", "combine 1 2 1") == "NO Cart 1 is named twice."
  expect game.say("ann", "combine 1") == "NO Write it as `combine CART CART...`."

  // A step's own number can't be named, since that cart doesn't exist yet.
  for ids in ["1 2 11", "1 2 3 11", "1 2 3 12"] {
    expect game.say("ann", "combine {ids}") == "NO There's no such cart. It may have left."
  }

  expect game.say("ann", "combine 1 2 3") == """
      12 possible totals: 227 239 251 263 275 287 299 311 323 335 347 359
    OK They're now cart 12.
    """
  expect game.state.news.since(heard, "bob") == """
    * ann tips carts 1 and 2 together, as cart 11.
    * ann tips carts 11 and 3 together, as cart 12.

    """
  expect game.state.carts_of("ann") == [12]
}

test "one command combines sixteen farm carts, and no more" {
  var game = new_game(List.filled(18, (40, 40, 40)))
  game.win_all("cy")
  game.play("cy", "combine 17 18")

  fourteen = "1 2 3 4 5 6 7 8 9 10 11 12 13 14"
  for rest in ["15 19", "15 16 19"] {
    expect game.say("cy", "combine {fourteen} {rest}")
      == "NO One load can be made of at most 16 carts."
  }

  expect game.say("cy", "combine {fourteen} 15 16").ends_with("640\nOK They're now cart 34.")
}

test "combining several is combining two at a time, and gives the page that was tried" (seed: u32) {
  var rng = random.new(seed)
  var game = new_game(List.filled_by(8, _ => (10, 29, FarmEggs(10 + rng.below(20)))))
  names: List<Name> = ["ann", "bob", "cy"]
  for _ in 0..20 {
    game.attempt(names[rng.below(3)], "pack {1 + rng.below(8)} {2 + rng.below(11)}")
  }

  game.win_all("ann")
  for line in ["combine 7 8", "pack 9 7", "offer 9 7 5"] { game.play("ann", line) }

  var ids: List<Int> = [1, 2, 3, 4, 5, 6, 9]
  rng.shuffle(edit ids)
  ids.truncate(2 + rng.below(6))
  tried = names.map(name => game.say(name, "notebook {terms.ids_text(ids)}"))

  var by_twos = copy game, load = ids[0], reply = ""
  for next in ids[1..] {
    reply = by_twos.say("ann", "combine {load} {next}")
    load = by_twos.state.last_cart_id
  }

  expect game.say("ann", "combine {terms.ids_text(ids)}") == reply
  expect listed_totals(reply) == listed_totals(tried[0])
  expect game.state.news.since(0, "ann") == by_twos.state.news.since(0, "ann")
  for at, name in names {
    for look in ["me", "clues 9", "notebook", "notebook {load}"] {
      expect game.say(name, look) == by_twos.say(name, look)
    }

    expect game.say(name, "notebook {load}").lines()[1..] == tried[at].lines()[1..]
  }
}

test "a caterer pays extra for full trays, and keeps the order open until then" {
  var game = new_game([(20, 79, 61), (20, 79, 60), (20, 79, 24), (20, 79, 35)])
  game.order(:wedding)
  game.win_all("ann")
  expect game.say("ann", "orders").lines()[1] == "wedding  12    7       9:00"
  expect game.say("ann", "deliver 2 bakery").starts_with("NO No such caterer")
  expect game.say("bob", "deliver 2 wedding") == "NO That cart isn't yours."

  before = game.purse("ann")
  expect game.say("ann", "deliver 1 wedding")
    == "OK The wedding counts 61 eggs, and pays you 183 coins. One egg left over!"
  expect game.say("ann", "deliver 4 wedding").ends_with("105 coins. 11 eggs are left over.")
  expect game.say("ann", "deliver 2 wedding").ends_with("420 coins. Every tray is full!")
  expect game.say("ann", "deliver 3 wedding").starts_with("NO No such caterer")
  expect game.purse("ann") == before + 183 + 105 + 420
}

test "the notebook shows which orders a cart may fill, while they're open" {
  var game = new_game([(20, 79, 60)])
  for caterer in [Caterer.palace, Caterer.circus, Caterer.hospital] { game.order(caterer) }

  game.win_all("ann")
  for line in ["pack 1 3", "pack 1 5"] { game.play("ann", line) }

  expect game.say("ann", "notebook 1")
    .ends_with("30 45 60 75\n  fills trays: circus 1 of 4, palace for sure\nOK")
  _ = game.wait(9m)
  expect game.say("ann", "notebook 1").ends_with("30 45 60 75\nOK")
  expect game.say("ann", "deliver 1 palace").starts_with("NO No such caterer")
}
