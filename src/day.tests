import ./fixtures { new_game }

// Returns the carts that the market's own clock rolls in.
fn arrivals(rounds: Int) -> List<Cart> {
  var carts = List<Cart>()
  for _ in 0..rounds {
    var state = State.new()
    advance(edit state, Moment.epoch(), 45s)
    carts.extend(state.carts.all().values())
  }

  carts
}

test "a new cart's count may be anywhere in its range" {
  carts = arrivals(1_000)
  expect carts.size == 5_000

  var quarters = [0; 4], lowest = 0, highest = 0
  for cart in carts {
    (fewest, most) = (cart.fewest, cart.most)
    eggs = cart.uncover()
    quarters[(4 * (eggs - fewest) + 2) / (most - fewest + 1)] += 1
    if eggs == fewest { lowest += 1 }
    if eggs == most { highest += 1 }
  }

  // A fair draw gives about 1,250 in each quarter and 65 at each end. These bounds are over five
  // standard deviations from that.
  expect quarters.all(count => 1_050 < count < 1_450)
  expect 20 < lowest < 120 and 20 < highest < 120
}

test "while the clock and the pace are steady, no deadline moves" (gaps: List<u16>) {
  var state = State.new(), now = Moment.epoch()
  for gap in gaps {
    now += Duration.from_ms(gap)
    before = copy state
    advance(edit state, now, 10s)
    expect not has_work(state, now, 10s)
    for (id, auction) in before.auctions.all().to_list() {
      if auction.is_open(now) { expect state.auctions.get(id)?.closes == auction.closes }
    }

    for order in before.open_orders(now) { expect state.orders.get(order.caterer.name) == order }
  }
}

fn seconds_left(state: State, now: Moment) -> List<Int> {
  state.auctions.all().values().map(auction => (auction.closes - now).seconds())
}

test "a cart's place in the line counts only the carts that are still on sale" {
  var state = State.new()
  advance(edit state, Moment.epoch(), 45s)

  // Two carts have left, and the others leave in 35, 80 and 125 seconds.
  now = Moment.epoch() + 100s
  advance(edit state, now, 40s)
  expect seconds_left(state, now) == [35, 80, 120, 160, 200]
}

// Each of these leaves one step of `advance` with work to do.
type Chore =
  | ended_auction
  | distant_auction
  | missing_cart
  | ended_order
  | distant_order
  | missing_order
  | future_sweep

test "the clock notices each kind of work by itself, and `advance` finishes it" {
  var game = new_game([])
  advance(edit game.state, game.now, 45s)
  expect not has_work(game.state, game.now, 45s)

  now = game.now
  edit state = game.state
  (name, order) = state.orders.all().to_list()[0]
  match each(Chore.all) {
    :ended_auction => state.auctions.put(1, Auction(now, 100))
    :distant_auction => state.auctions.put(2, Auction(now + 90s + 1ms, 100))
    :missing_cart => bidding.settle(edit state, 5, Auction(now, 100))
    :ended_order => state.orders.put(name, Order { ..order, closes: now })
    :distant_order => state.orders.put(name, Order { ..order, closes: now + 45s * 19 + 1ms })
    :missing_order => state.orders.remove(name)
    :future_sweep => _ = state.traders.update("ann", trader => { trader.last_swept = now + 1ms })
  }

  expect has_work(state, now, 45s)
  advance(edit state, now, 45s)
  expect not has_work(state, now, 45s)
}

fn have_same_rows(a: State, b: State) -> Bool {
  a.auctions.all().to_list() == b.auctions.all().to_list()
    and a.orders.all().to_list() == b.orders.all().to_list()
    and a.traders.all().to_list() == b.traders.all().to_list()
    and a.owners.all().to_list() == b.owners.all().to_list()
    and a.stalls.all().to_list() == b.stalls.all().to_list()
    and a.news.latest() == b.news.latest()
}

type Pace = Int where 1 <= it <= 60
type Event = clock_moves(i8) | pace_becomes(Pace) | order_is_filled | ann_sweeps

test "`has_work` is true just when `advance` changes something" (events: List<Event>) {
  var game = new_game([]), pace = 10s
  for event in events {
    match event {
      :clock_moves(seconds) => game.now += Duration.from_seconds(seconds)
      :pace_becomes(seconds) => pace = Duration.from_seconds(seconds)
      :order_is_filled => for name in game.state.orders.all().limit(1).keys() {
        game.state.orders.remove(name)
      }
      :ann_sweeps => {
        game.set_purse("ann", 0)
        game.attempt("ann", "sweep")
      }
    }

    before = copy game.state
    advance(edit game.state, game.now, pace)
    expect has_work(before, game.now, pace) == not have_same_rows(game.state, before)
  }
}
