// Loads that are made of a list of carts.
import ./cart { Cart }
import ./refusal { Refusal }
import ./state { State }
import ./terms { CartId, CartIds, Name }

// No saved cart has this number.
const unnumbered = 0

// True if the load is these saved carts, tipped together from the left, and nobody has had it
// packed along the way.
pub spec fn is_load_of(state: State, load: Cart, ids: [CartId]) -> Bool {
  if ids.size <= 1 {
    return ids.size == 1 and identical(state.carts.row(ids[0]), some(load))
  }

  load.origin is :combined(first, second)
    and is_load_of(state, first, ids[..ids.size - 1])
    and identical(state.carts.row(ids[ids.size - 1]), some(second))
    and every name: Name { load.clues_of(name).is_empty() }
}

pub fn refuse_repeats(ids: CartIds) {
  for at, id in ids {
    if ids[..at].has(id) {
      fail if ids.size == 2 { Refusal.same_cart } else { Refusal.repeated_cart(id) }
    }
  }
}

// Returns the cart that these would make if they were combined, whoever owns them.
pub fn tried(state: State, ids: CartIds) -> Cart {
  refuse_repeats(ids)
  var load = state.carts.get(ids[0]) else fail Refusal.no_such_cart
  for id in ids[1..] {
    next = state.carts.get(id) else fail Refusal.no_such_cart
    load = cart.combine(unnumbered, load, next) else fail Refusal.load_too_large
  }

  load
}
