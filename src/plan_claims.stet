// Proves that a plan's loads are right, and are the best. The terms repeat the rules and the prices
// on purpose, so that a slip in the code doesn't change them too. Nothing calls this code.
part of plan

spec fn least_total(state: State, name: Name, id: CartId) -> Int {
  cart = state.carts.row(id) else return 0
  range_list(cart.fewest, cart.most + 1).first_where(total => could_hold(cart, name, total)) else 0
}

spec fn reserve(state: State, id: CartId) -> Int { state.auctions.row(id)?.reserve else 0 }

spec fn own_bid(state: State, name: Name, id: CartId) -> Int {
  state.auctions.row(id)?.bid_of(name) else 0
}

// What the grocer would pay for the cart's least total, if it's the trader's own.
spec fn grocers_pay(state: State, name: Name, id: CartId) -> Int {
  if ledger.is_owner(state, name, id) { 4 * least_total(state, name, id) } else { 0 }
}

spec fn gain(state: State, name: Name, caterer: Caterer, ids: [CartId]) -> Int {
  ids.sum(id => cart_gain(state, name, caterer, id))
}

spec fn cart_gain(state: State, name: Name, caterer: Caterer, id: CartId) -> Int {
  caterer.price * least_total(state, name, id) - reserve(state, id) - grocers_pay(state, name, id)
}

spec fn can_buy_for(state: State, now: Moment, name: Name, order: Order, id: CartId) -> Bool {
  ledger.may_bid(state, now, name, id)
    and state.auctions.row(id) is some(auction)
    and order.closes - auction.closes >= 15s
}

spec fn is_allowed(state: State, now: Moment, name: Name, order: Order, ids: [CartId]) -> Bool {
  ids.size >= 1
    and ids.all_distinct(id => id)
    and loads.farm_carts(state, ids) <= 16
    and (every id in ids {
      ledger.is_owner(state, name, id) or can_buy_for(state, now, name, order, id)
    })
    and ids.sum(id => reserve(state, id))
      <= ledger.purse(state, name) + ids.sum(id => own_bid(state, name, id))
}

spec fn are_all_own(state: State, name: Name, ids: [CartId]) -> Bool {
  every id in ids { ledger.is_owner(state, name, id) }
}

spec fn is_sure(load: Cart, name: Name, caterer: Caterer) -> Bool {
  every total: Int {
    if could_hold(load, name, total) { total % caterer.tray == 0 }
  }
}

// No cart is both owned and on sale. That's checked on every change.
spec fn has_one_place_each(state: State) -> Bool {
  every id: CartId {
    state.owners.row(id) is none or state.auctions.row(id) is none
  }
}

spec fn is_right(state: State, now: Moment, name: Name, order: Order, row: Row) -> Bool {
  ids = row.load.carts
  row.caterer == order.caterer
    and is_allowed(state, now, name, order, ids)
    and (row.when is :now) == are_all_own(state, name, ids)
    and row.load.reserves == ids.sum(id => reserve(state, id))
    and row.load.gain == gain(state, name, order.caterer, ids)
    and every load: Cart {
      if loads.is_load_of(state, load, ids) {
        is_sure(load, name, order.caterer)
          and load.count() % order.caterer.tray == 0
          and is_least(load, name, row.load.eggs)
      }
    }
}

spec fn is_least(load: Cart, name: Name, eggs: Int) -> Bool {
  could_hold(load, name, eggs) and every total: Int {
    if could_hold(load, name, total) { eggs <= total }
  }
}

// **Sure loads.** Each row is for an open order. Its load is allowed, its figures are right, and
// combining its carts makes a load that really fills those trays.
pub proof fn planned_loads_fill_the_trays(state: State, now: Moment, name: Name) {
  require has_one_place_each(state)
  claim if rows(state, now, name) returns planned {
    every row in planned {
      any order in state.open_orders(now) { is_right(state, now, name, order, row) }
    }
  }

  if survey(state, now, name) returns known {
    prove every order: Order {
      if known.rows_for(order) returns planned {
        every row in planned { is_right(state, now, name, order, row) }
      }
    } by {
      order_rows_are_right(state, now, name, order, known)
    }
  }
}

// **Best loads.** Take any load that's allowed and sure for an open order. If its carts are all the
// trader's own, a `now` row gains as much. If not, some row does, unless it gains nothing.
pub proof fn no_load_gains_more(
  state: State,
  now: Moment,
  name: Name,
  order: Order,
  ids: [CartId],
  load: Cart,
) {
  require has_one_place_each(state), state.open_orders(now).has(order)
  require is_allowed(state, now, name, order, ids)
  require loads.is_load_of(state, load, ids), is_sure(load, name, order.caterer)
  claim if rows(state, now, name) returns planned { covers(state, name, order, ids, planned) }

  if survey(state, now, name) returns known
      and known.rows_for(order) returns planned
      and parts_for(known.own, order) returns unsorted
      and Knapsack(order.caterer.tray, unsorted) returns own
      and parts_for(known.on_sale, order) returns on_sale {
    stock_is_right(state, now, name, order, known, own.parts)
    sure_load_is_searched(state, now, name, order, own.parts, on_sale, ids, load)
    prove is_matched(planned, own, on_sale, known.purse, ids)
    prove covers(state, name, order, ids, planned)
  }
}

// True if the plan has a row that's as good as this load, or needs none.
spec fn covers(state: State, name: Name, order: Order, ids: [CartId], planned: [Row]) -> Bool {
  (gain(state, name, order.caterer, ids) <= 0 and not are_all_own(state, name, ids))
    or any row in planned {
      row.caterer == order.caterer
        and row.load.gain >= gain(state, name, order.caterer, ids)
        and (row.when is :now or not are_all_own(state, name, ids))
    }
}
