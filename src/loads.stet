// Loads that are made of a list of carts.
import ./cart { Cart }
import ./refusal { Refusal }
import ./state { State }
import ./terms { CartId, CartIds, Name }

// True if the load is these saved carts, tipped together from the left, and nobody has had it
// packed along the way.
pub spec fn is_load_of(state: State, load: Cart, ids: [CartId]) -> Bool {
  claim if result { load.farm_carts == farm_carts(state, ids) }

  if ids.size <= 1 {
    return ids.size == 1 and identical(state.carts.row(ids[0]), some(load))
  }

  load.origin is :combined(first, second)
    and is_load_of(state, first, ids[..ids.size - 1])
    and identical(state.carts.row(ids[ids.size - 1]), some(second))
    and load.farm_carts == first.farm_carts + second.farm_carts
    and load.id == state.last_cart_id + ids.size - 1
    and every name: Name { load.clues_of(name).is_empty() }
}

pub spec fn farm_carts(state: State, ids: [CartId]) -> Int {
  ids.sum(id => state.carts.row(id)?.farm_carts else 0)
}

pub fn refuse_repeats(ids: CartIds) {
  claim succeeds == ids.all_distinct(id => id)

  for at, id in ids {
    if ids[..at].has(id) {
      // With just two carts it's plain which is repeated. In a longer list, the trader is told.
      fail if ids.size == 2 { Refusal.same_cart } else { Refusal.repeated_cart(id) }
    }
  }
}

// One step in making a load. Two carts are tipped together, and the result gets the number `made`.
pub data Step { first: CartId, second: CartId, made: CartId }

// The carts are tipped together two at a time, from the left. Each step takes the next number after
// `last_id`.
pub fn steps(ids: CartIds, last_id: CartId) -> List<Step> {
  List.filled_by(ids.size - 1, done => {
    first = if done == 0 { ids[0] } else { last_id + done }
    Step { first, second: ids[done + 1], made: last_id + done + 1 }
  })
}

// Returns the cart that these would make if they were combined now, whoever owns them.
pub fn combined(state: State, ids: CartIds) -> Cart {
  claim if any id in ids { state.carts.row(id) is none } {
    fails Refusal.no_such_cart
  } else if farm_carts(state, ids) > 16 {
    fails Refusal.load_too_large
  } else {
    succeeds and is_load_of(state, result, ids)
  }

  if not ids.all(id => state.carts.has(id)) { fail Refusal.no_such_cart }
  var load = state.cart(ids[0])
  for done, step in steps(ids, state.last_cart_id) {
    invariant is_load_of(state, load, ids[..done + 1])

    load = cart.combine(step.made, load, state.cart(step.second)) else fail Refusal.load_too_large
  }

  load
}
