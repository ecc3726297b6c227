// Returns the carts that the market's own clock rolls in.
fn arrivals(rounds: Int) -> List<Cart> {
  var carts = List<Cart>()
  for _ in 0..rounds {
    var state = State.new()
    advance(edit state, Moment.epoch(), 45s)
    carts.extend(state.carts.all().values())
  }

  carts
}

test "a new cart's count may be anywhere in its range" {
  carts = arrivals(1_000)
  expect carts.size == 5_000

  var quarters = [0; 4], lowest = 0, highest = 0
  for cart in carts {
    (fewest, most) = (cart.fewest, cart.most)
    eggs = cart.uncover()
    quarters[(4 * (eggs - fewest) + 2) / (most - fewest + 1)] += 1
    if eggs == fewest { lowest += 1 }
    if eggs == most { highest += 1 }
  }

  // A fair draw gives about 1,250 in each quarter and 65 at each end. These bounds are over five
  // standard deviations from that.
  expect quarters.all(count => 1_050 < count < 1_450)
  expect 20 < lowest < 120 and 20 < highest < 120
}
