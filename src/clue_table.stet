// The table that `clues` shows: the best offer for each clue, and how much that clue would help.
import unicode
import ./cart { Cart, Clue }
import ./notebook
import ./refusal { Refusal }
import ./stall { Stall }
import ./state { State }
import ./terms { BoxSize, CartId, Name }

const heading: List<Text> = ["CART", "BOX", "PRICE", "SELLER", "YOUR PRICE", "TOTALS", "AFTER"]

// The table is about one cart, or else about all that concern this trader.
pub fn reply(state: State, name: Name, only: CartId?) -> Text {
  if only is some(id) and not state.carts.has(id) { fail Refusal.no_such_cart }
  ids: List<CartId> = if only is some(id) { [id] } else { state.carts_of_interest(name) }
  rows = ids.map(id => rows_for_cart(state, name, id)).flatten()
  if rows.is_empty() { return "OK No clues are on offer." }
  "{unicode.format_table([heading] + rows, [])}OK"
}

pub fn rows_for_cart(state: State, name: Name, id: CartId) -> List<List<Text>> {
  stalls = state.stalls.all().under(id).to_list()

  // A load's totals are slow to work out, so that's done once, and only if they'll be shown.
  if stalls.all(((_, stall)) => stall.offers.is_empty()) { return [] }
  cart = state.cart(id)
  (held, totals) = (cart.clues_of(name), notebook.totals(cart, name))
  stalls.filter_map(((key, stall)) => row_for_stall(name, id, held, totals, key.1, stall))
}

fn row_for_stall(
  name: Name,
  id: CartId,
  held: [Clue],
  totals: [Int],
  box: BoxSize,
  stall: Stall,
) -> List<Text>? {
  best = try stall.cheapest()
  [
    "{id}",
    "{box}",
    "{best.price}",
    best.seller,
    stall.price_of(name).map(price => "{price}") else "-",
    "{totals.size}",
    if held.any(clue => clue.box == box) { "-" } else { "{notebook.most_left(totals, box)}" },
  ]
}

// **Shown worth.** A row's figures are this trader's, for the saved cart and the box that it names.
pub proof fn rows_show_worth(state: State, name: Name, id: CartId) {
  claim if rows_for_cart(state, name, id) returns rows {
    every row in rows {
      row.first() == "{id}"
        and state.carts.row(id) is some(cart)
        and any box: BoxSize { shows_worth(row, cart, name, box) }
    }
  }
}

spec fn shows_worth(row: [Text], cart: Cart, name: Name, box: BoxSize) -> Bool {
  totals = notebook.totals(cart, name)
  is_held = any clue in cart.clues_of(name) { clue.box == box }
  row.size == 7
    and row[1] == "{box}"
    and row[5] == "{totals.size}"
    and row[6] == if is_held { "-" } else { "{notebook.most_left(totals, box)}" }
}
