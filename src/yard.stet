// What a trader can do with the carts that they've won.
import ./cart { Cart }
import ./caterers { Caterer }
import ./ledger
import ./loads
import ./news { News }
import ./refusal { Refusal }
import ./state { Owner, State }
import ./terms { BoxSize, CartId, CartIds, coins_text, eggs_text, Name }
import ./traders
import ./wording

fn owns(state: State, name: Name, id: CartId) -> Bool { state.owners.get(id)?.name == name }

fn why_not_owned(state: State, id: CartId) -> Refusal {
  if state.carts.has(id) { :not_yours } else { :no_such_cart }
}

fn take_own_cart(edit state: State, name: Name, id: CartId) -> Cart {
  claim succeeds == (old state.owners.row(id)?.name == name)

  if not owns(state, name, id) { fail why_not_owned(state, id) }
  state.remove_cart(id)
}

// Tips the carts together two at a time, from the left. Each step uses up a number and is
// announced, but only the last one's cart is saved.
pub fn combine(edit state: State, name: Name, ids: CartIds) -> Text {
  loads.refuse_repeats(ids)
  if ids.first_where(id => not owns(state, name, id)) is some(id) { fail why_not_owned(state, id) }
  load = loads.combined(state, ids)
  steps = loads.steps(ids, state.last_cart_id)

  // The load and its steps are numbered from the market as it was, so nothing changes until here.
  announce_steps(edit state.news, name, steps)
  state.use_cart_ids_through(load.id)
  remove_carts(edit state, ids)
  state.carts.insert(load.id, load)
  state.owners.insert(load.id, Owner { name })
  "{wording.possible_totals(load, name)}OK They're now cart {load.id}."
}

fn announce_steps(edit news: News, name: Name, steps: [loads.Step]) {
  for step in steps {
    news.announce("{name} tips carts {step.first} and {step.second} together, as cart {step.made}.")
  }
}

fn remove_carts(edit state: State, ids: [CartId]) {
  claim every id: CartId {
    if ids.has(id) {
      state.carts.row(id) is none and state.owners.row(id) is none
    } else {
      ledger.is_untouched(old state, state, id)
    }
  }

  claim every id: CartId, box: BoxSize {
    ids.has(id) or identical(state.stalls.row((id, box)), (old state).stalls.row((id, box)))
  }

  for id in ids { _ = state.remove_cart(id) }
}

pub fn sell_to_grocer(edit state: State, name: Name, id: CartId) -> Text {
  eggs = take_own_cart(edit state, name, id).uncover()
  coins = terms.grocer_price * eggs
  traders.earn_from_town(edit state, name, coins)
  state.news.announce("{name} sells cart {id} to the grocer. It held {eggs_text(eggs)}.")
  "OK The grocer counts {eggs_text(eggs)}, and pays you {coins_text(coins)}."
}

// The caterer takes the load whatever it holds, or a delivery would be a free clue. Only an exact
// load ends the order.
pub fn deliver(edit state: State, now: Moment, name: Name, id: CartId, caterer: Caterer) -> Text {
  order = state.orders.get(caterer.name) else fail Refusal.no_order
  if not order.is_open(now) { fail Refusal.no_order }
  eggs = take_own_cart(edit state, name, id).uncover()
  coins = caterer.payment(eggs)
  traders.earn_from_town(edit state, name, coins)
  if caterer.is_filled_by(eggs) {
    state.orders.remove(caterer.name)
    traders.add_score(edit state, name, eggs)
  }

  verdict = match eggs % caterer.tray {
    0 => "Every tray is full!"
    1 => "One egg left over!"
    else => "{eggs % caterer.tray} eggs are left over."
  }

  load = eggs_text(eggs)
  state.news.announce("{name} brings the {caterer.name} cart {id}, with {load}. {verdict}")
  "OK The {caterer.name} counts {load}, and pays you {coins_text(coins)}. {verdict}"
}
