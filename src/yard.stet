// What a trader can do with the carts that they've won.
import ./cart { Cart }
import ./caterers { Caterer }
import ./loads
import ./refusal { Refusal }
import ./state { Owner, State }
import ./terms { CartId, CartIds, coins_text, eggs_text, Name }
import ./traders
import ./views

fn take_own_cart(edit state: State, name: Name, id: CartId) -> Cart {
  claim succeeds == (old state.owners.row(id)?.name == name)

  if not state.owners.has(id) and not state.carts.has(id) { fail Refusal.no_such_cart }
  if state.owners.get(id)?.name != name { fail Refusal.not_yours }
  state.remove_cart(id)
}

// Tips the carts together two at a time, from the left. Each step uses up a number, but only the
// last one's cart is saved.
pub fn combine(edit state: State, name: Name, ids: CartIds) -> Text {
  loads.refuse_repeats(ids)
  var load = take_own_cart(edit state, name, ids[0])
  for next_id in ids[1..] {
    next = take_own_cart(edit state, name, next_id)
    id = state.new_cart_id()
    state.news.announce("{name} tips carts {load.id} and {next_id} together, as cart {id}.")
    load = cart.combine(id, load, next) else fail Refusal.load_too_large
  }

  state.carts.insert(load.id, load)
  state.owners.insert(load.id, Owner { name })
  "{views.possible_totals(load, name)}OK They're now cart {load.id}."
}

pub fn sell_to_grocer(edit state: State, name: Name, id: CartId) -> Text {
  eggs = take_own_cart(edit state, name, id).uncover()
  coins = terms.grocer_price * eggs
  traders.earn_from_town(edit state, name, coins)
  state.news.announce("{name} sells cart {id} to the grocer. It held {eggs_text(eggs)}.")
  "OK The grocer counts {eggs_text(eggs)}, and pays you {coins_text(coins)}."
}

// The caterer takes the load whatever it holds, or a delivery would be a free clue. Only an exact
// load ends the order.
pub fn deliver(edit state: State, now: Moment, name: Name, id: CartId, caterer: Caterer) -> Text {
  order = state.orders.get(caterer.name) else fail Refusal.no_order
  if not order.is_open(now) { fail Refusal.no_order }
  eggs = take_own_cart(edit state, name, id).uncover()
  coins = caterer.payment(eggs)
  traders.earn_from_town(edit state, name, coins)
  if caterer.is_filled_by(eggs) {
    state.orders.remove(caterer.name)
    traders.add_score(edit state, name, eggs)
  }

  verdict = match eggs % caterer.tray {
    0 => "Every tray is full!"
    1 => "One egg left over!"
    else => "{eggs % caterer.tray} eggs are left over."
  }

  load = eggs_text(eggs)
  state.news.announce("{name} brings the {caterer.name} cart {id}, with {load}. {verdict}")
  "OK The {caterer.name} counts {load}, and pays you {coins_text(coins)}. {verdict}"
}
