// Returns the carts that the market's own clock rolls in.
fn arrivals(rounds: Int) -> List<Cart> {
  var carts = List<Cart>()
  for _ in 0..rounds {
    var state = State.new()
    advance(edit state, Moment.epoch(), 45s)
    carts.extend(state.carts.all().values())
  }

  carts
}

test "a new cart's count may be anywhere in its range" {
  carts = arrivals(1_000)
  expect carts.size == 5_000

  var quarters = [0; 4], lowest = 0, highest = 0
  for cart in carts {
    (fewest, most) = (cart.fewest, cart.most)
    eggs = cart.uncover()
    quarters[(4 * (eggs - fewest) + 2) / (most - fewest + 1)] += 1
    if eggs == fewest { lowest += 1 }
    if eggs == most { highest += 1 }
  }

  // A fair draw gives about 1,250 in each quarter and 65 at each end. These bounds are over five
  // standard deviations from that.
  expect quarters.all(count => 1_050 < count < 1_450)
  expect 20 < lowest < 120 and 20 < highest < 120
}

test "while the clock and the pace are steady, no deadline moves" (gaps: List<u16>) {
  var state = State.new(), now = Moment.epoch()
  for gap in gaps {
    now += Duration.from_ms(gap)
    before = copy state
    advance(edit state, now, 10s)
    expect not has_work(state, now, 10s)
    for (id, auction) in before.auctions.all().to_list() {
      if auction.is_open(now) { expect state.auctions.get(id)?.closes == auction.closes }
    }

    for order in before.open_orders(now) { expect state.orders.get(order.caterer.name) == order }
  }
}

fn seconds_left(state: State, now: Moment) -> List<Int> {
  state.auctions.all().values().map(auction => (auction.closes - now).seconds())
}

test "a cart's place in the line counts only the carts that are still on sale" {
  var state = State.new()
  advance(edit state, Moment.epoch(), 45s)

  // Two carts have left, and the others leave in 35, 80 and 125 seconds.
  now = Moment.epoch() + 100s
  advance(edit state, now, 40s)
  expect seconds_left(state, now) == [35, 80, 120, 160, 200]
}
