import ./cart { combine }

fn packed(take cart: Cart, name: Name, boxes: [terms.BoxSize]) -> Cart {
  for box in boxes { _ = cart.pack(name, box) }
  cart
}

test "one egg left over in twos to sixes, and none in sevens" {
  cart = packed(Cart.from_farm(1, 200, 619, 301), "ann", [2, 3, 4, 5, 6])
  expect totals(cart, "ann") == [241, 301, 361, 421, 481, 541, 601]
  expect totals(packed(cart, "ann", [7]), "ann") == [301]
  expect totals(cart, "bob") == List.filled_by(420, i => 200 + i)
}

test "clues about the parts and about the whole narrow a combined cart together" {
  first = packed(packed(Cart.from_farm(1, 20, 39, 25), "ann", [12]), "bob", [5])
  second = packed(Cart.from_farm(2, 20, 39, 31), "ann", [10])
  both = combine(3, first, second) else panic("two carts fit")

  // The first holds 25 or 37, and the second 21 or 31.
  expect totals(both, "ann") == [46, 56, 58, 68]
  expect totals(packed(both, "ann", [4]), "ann") == [56, 68]
  expect totals(both, "bob") == List.filled_by(35, i => 40 + i)
}
