// What happens in the market as time passes.
part day_lemmas

import ./auction { Auction }
import ./bidding
import ./cart { Cart, FarmEggs }
import ./caterers { Caterer }
import ./ledger
import ./news
import ./state { Order, State }
import ./terms { CartId, Name }
import ./traders

const carts_on_sale = 5
const orders_wanted = 4

// In paces. An order outlasts every cart on sale, so there's time to buy a load for it.
const shortest_order = 2 * carts_on_sale
const longest_order = 2 * shortest_order - 1

// A cart's range starts between `smallest` and twice that.
table CartSize | smallest: Int {
  basket       | 25
  barrow       | 70
  wagon        | 160
}

// True if `advance` has anything to do. The clock calls `advance` only then, so each of its steps
// needs a line here that asks what the step itself asks, or that step would wait for another.
pub fn has_work(state: State, now: Moment, pace: Duration) -> Bool {
  not ended_auctions(state, now).is_empty()
    or has_distant_auction(state, now, pace)
    or needs_cart(state)
    or not ended_orders(state, now).is_empty()
    or not distant_orders(state, now, pace).is_empty()
    or needs_order(state)
    or not traders.swept_after(state, now).is_empty()
}

// Replaces the carts and the orders whose time is up. Carts leave `pace` apart.
pub fn advance(edit state: State, now: Moment, pace: Duration) {
  require pace > 0s

  // **Auctions.** Each cart whose time is up goes to its winner, who is charged the auction's
  // price. The rest of every bid comes back, and no other cart or coin moves.
  claim every name: Name {
    ledger.purse(state, name)
      == ledger.purse(old state, name)
        + ledger.refunds_due((old state).auctions.entries(), now, name)
  }

  // **Deadlines.** A running auction's end stays put, unless its place in the line doesn't allow
  // it.
  claim every id: CartId {
    if (old state).carts.row(id) is not none and (old state).is_valid() {
      if (old state).auctions.row(id) is some(auction) and now < auction.closes {
        ledger.has_kept_place(old state, state, now, pace, id)
      } else {
        ledger.is_settled_if_due(old state, state, now, id)
      }
    }
  }

  // These are what `State.rules` asks of every change.
  claim if (old state).is_valid() { state.is_valid() and state.keeps_carts_of(old state) }
  claim state.keeps_keys_of(old state)

  // **The clock's news.** It comes only from these four, so nothing can add to an auction's result.
  claim never uses news.News.add except [bidding.settle, roll_in, place_order, close_orders]

  close_auctions(edit state, now)
  proof settling_keeps_places(old state, state, now)
  hasten_auctions(edit state, now, pace)
  fill_market(edit state, now, pace)

  close_orders(edit state, now)
  hasten_orders(edit state, now, pace)
  fill_orders(edit state, now, pace)

  traders.forget_future_sweeps(edit state, now)
}

// ## Carts

fn ended_auctions(state: State, now: Moment) -> List<(CartId, Auction)> {
  state.auctions.all().to_list().filter(((_, auction)) => not auction.is_open(now))
}

pub fn close_auctions(edit state: State, now: Moment) {
  claim every name: Name {
    ledger.purse(state, name)
      == ledger.purse(old state, name)
        + ledger.refunds_due((old state).auctions.entries(), now, name)
  }

  claim every id: CartId { ledger.is_settled_if_due(old state, state, now, id) }
  claim state.keeps_keys_of(old state)

  auctions = ended_auctions(state, now)
  for done, (id, auction) in auctions {
    invariant every name: Name {
      ledger.purse(state, name)
        == ledger.purse(old state, name) + ledger.refunds_due(auctions[..done], now, name)
    }

    invariant every i in 0..done {
      ledger.is_settled_if_due(old state, state, now, auctions[i].0)
    }

    invariant every other: CartId {
      (any i in 0..done { auctions[i].0 == other }) or ledger.is_untouched(old state, state, other)
    }

    bidding.settle(edit state, id, auction)
  }
}

// The latest that a cart may leave, with this many ahead of it.
fn latest_auction_end(now: Moment, pace: Duration, ahead: Size) -> Moment {
  now + pace * (ahead + 1)
}

fn has_distant_auction(state: State, now: Moment, pace: Duration) -> Bool {
  for ahead, auction in state.auctions.all().values() {
    if auction.closes > latest_auction_end(now, pace, ahead) { return true }
  }

  false
}

// A deadline that was set by a fast clock or a slower pace would hold up the market until it came.
fn hasten_auctions(edit state: State, now: Moment, pace: Duration) {
  require pace > 0s
  proved require every (_, auction) in state.auctions.entries() { now < auction.closes }
  claim every id: CartId { ledger.has_kept_place(old state, state, now, pace, id) }

  line = state.auctions.all().keys()
  for ahead, id in line {
    invariant every i in 0..ahead { ledger.has_kept_place(old state, state, now, pace, line[i]) }
    invariant every other: CartId {
      (any i in 0..ahead { line[i] == other }) or ledger.is_untouched(old state, state, other)
    }

    proof place_is_position(old state, now, ahead)
    _ = state.auctions.update(id, auction => auction.close_by(latest_auction_end(now, pace, ahead)))
  }
}

fn needs_cart(state: State) -> Bool { state.auctions.size() < carts_on_sale }

fn fill_market(edit state: State, now: Moment, pace: Duration) {
  claim state.last_cart_id >= (old state).last_cart_id
  claim every id: CartId {
    ledger.is_untouched(old state, state, id)
      or ((old state).last_cart_id < id <= state.last_cart_id
        and state.carts.row(id) is some(cart)
        and cart.id == id
        and cart.origin is :farm)
  }

  while needs_cart(state) {
    last = state.auctions.all().values().map(auction => auction.closes).max() else now
    roll_in(edit state, random_cart(state.new_cart_id()), last + pace)
  }
}

fn random_cart(id: CartId) -> Cart {
  // **Fair counts.** The count has a draw of its own, over the whole of a wide range.
  claim result.most - result.fewest >= 25
  claim last Random.below(choices) returned drawn
    and choices == result.most - result.fewest + 1
    and result.count() == result.fewest + drawn

  smallest = CartSize.all[Random.below(CartSize.all.size)].smallest
  fewest = smallest + Random.below(smallest)
  most = fewest + smallest + Random.below(smallest)
  eggs = fewest + Random.below(most - fewest + 1)
  Cart.from_farm(id, FarmEggs(fewest), FarmEggs(most), FarmEggs(eggs))
}

pub fn roll_in(edit state: State, cart: Cart, closes: Moment) {
  // The grocer's price for the middle of the range, so buying blind gains nothing on average.
  reserve = terms.grocer_price * (cart.fewest + cart.most) / 2
  state.carts.insert(cart.id, cart)
  state.auctions.insert(cart.id, Auction(closes, reserve))
  state.news.announce("Cart {cart.id} rolls in, with {cart.fewest} to {cart.most} eggs.")
}

// ## Orders

fn ended_orders(state: State, now: Moment) -> List<(Text, Order)> {
  state.orders.all().to_list().filter(((_, order)) => not order.is_open(now))
}

fn close_orders(edit state: State, now: Moment) {
  for (name, _) in ended_orders(state, now) {
    state.orders.remove(name)
    state.news.announce("The {name} gives up waiting.")
  }
}

fn latest_order_end(now: Moment, pace: Duration) -> Moment { now + pace * longest_order }

fn distant_orders(state: State, now: Moment, pace: Duration) -> List<(Text, Order)> {
  state.orders.all().to_list().filter(((_, order)) => order.closes > latest_order_end(now, pace))
}

fn hasten_orders(edit state: State, now: Moment, pace: Duration) {
  for (name, order) in distant_orders(state, now, pace) {
    state.orders.put(name, Order { ..order, closes: latest_order_end(now, pace) })
  }
}

fn needs_order(state: State) -> Bool { state.orders.size() < orders_wanted }

fn fill_orders(edit state: State, now: Moment, pace: Duration) {
  while needs_order(state) {
    idle = Caterer.all.filter(caterer => not state.orders.has(caterer.name))
    closes = now + pace * (shortest_order + Random.below(longest_order - shortest_order + 1))
    place_order(edit state, Order { caterer: idle[Random.below(idle.size)], closes })
  }
}

pub fn place_order(edit state: State, order: Order) {
  caterer = order.caterer
  state.orders.insert(caterer.name, order)
  state.news.announce(
    "The {caterer.name} wants full trays of {caterer.tray}, at {caterer.price} coins an egg."
  )
}
