// The pages that `notebook` shows.
import ./cart { Cart }
import ./loads
import ./notebook
import ./refusal { Refusal }
import ./state { Order, State }
import ./terms { CartId, CartIds, ids_text, Name }
import ./wording

pub fn whole_notebook(state: State, now: Moment, name: Name) -> Text {
  pages = state.carts_of_interest(name).map(id => page(state, now, name, state.cart(id)))
  "{pages.join("")}OK"
}

pub fn notebook_page(state: State, now: Moment, name: Name, id: CartId) -> Text {
  cart = state.carts.get(id) else fail Refusal.no_such_cart
  "{page(state, now, name, cart)}OK"
}

pub fn tried_page(state: State, now: Moment, name: Name, ids: CartIds) -> Text {
  loads.refuse_repeats(ids)
  load = loads.combined(state, ids)
  heading = "Carts {ids_text(ids)} together, {load.fewest} to {load.most} eggs"
  "{heading}\n{page_body(state, now, name, load)}OK"
}

pub fn page(state: State, now: Moment, name: Name, cart: Cart) -> Text {
  claim result.contains(wording.possible_totals(cart, name))

  place = match state.owners.get(cart.id) {
    none => "on sale"
    some(owner) => if owner.name == name { "yours" } else { "{owner.name}'s" }
  }

  var heading = "Cart {cart.id}, {cart.fewest} to {cart.most} eggs, {place}"
  if cart.origin is :combined(first, second) { heading.add(", made of {first.id} and {second.id}") }
  "{heading}\n{page_body(state, now, name, cart)}"
}

pub fn page_body(state: State, now: Moment, name: Name, cart: Cart) -> Text {
  totals = notebook.totals(cart, name)
  chances = chances_line(totals, state.open_orders(now))
  "{clue_lines(cart, name)}{wording.totals_lines(totals)}{chances}"
}

// Says how many of the possible totals would fill each caterer's trays.
fn chances_line(totals: [Int], open: [Order]) -> Text {
  var chances = List<Text>()
  for order in open {
    count = totals.count(total => order.caterer.is_filled_by(total))
    if count == 0 { continue }
    how_often = if count == totals.size { "for sure" } else { "{count} of {totals.size}" }
    chances.push("{order.caterer.name} {how_often}")
  }

  if chances.is_empty() { "" } else { "  fills trays: {chances.join(", ")}\n" }
}

pub fn clue_lines(cart: Cart, name: Name) -> Text {
  clues = cart.clues_of(name)
  about_parts = match cart.origin {
    :farm => ""
    :combined(first, second) => clue_lines(first, name) + clue_lines(second, name)
  }

  if clues.is_empty() { return about_parts }
  "{about_parts}  cart {cart.id}: {clues.map(clue => wording.clue_text(clue)).join(", ")}\n"
}
