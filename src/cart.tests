test "a packer tells one trader, who can pass the clue on" {
  var cart = Cart.from_farm(1, 20, 79, 61)
  expect cart.pack("ann", 12) == Clue { box: 12, left_over: 1 }
  expect cart.clues_of("bob").is_empty()

  expect cart.copy_clue("ann", "bob", 7) is none
  expect cart.copy_clue("ann", "bob", 12) == Clue { box: 12, left_over: 1 }
  expect cart.clues_of("bob") == cart.clues_of("ann")
}

test "combining adds the eggs and the ranges" {
  var cart = combine(3, Cart.from_farm(1, 20, 79, 61), Cart.from_farm(2, 80, 199, 83))
    else panic("two carts fit")
  expect (cart.fewest, cart.most) == (100, 278)
  expect cart.pack("ann", 12).left_over == 0
  expect cart.uncover() == 144
}

test "sixteen of the fullest carts can be combined, and no more" {
  full = Cart.from_farm(1, 1_000, 1_000, 1_000)
  var load = full
  for id in 2..=16 {
    load = combine(id, load, full) else panic("sixteen carts fit")
  }

  expect combine(17, load, full) is none
  expect load.uncover() == 16_000
}
