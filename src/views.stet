// The commands that only look.
import unicode
import ./cart { Cart, Clue }
import ./caterers
import ./notebook
import ./refusal { Refusal }
import ./state { Order, State }
import ./terms { CartId, coins_text, Name }
import ./traders

const line_width = 80
const traders_ranked = 10

fn time_left(now: Moment, end: Moment) -> Text {
  seconds = max((end - now).ms().ceil_div(1_000), 0)
  "{seconds / 60}:{(seconds % 60).zero_pad(2)}"
}

pub fn market(state: State, now: Moment, name: Name) -> Text {
  var rows: List<List<Text>> = [["CART", "EGGS", "LEAVES", "TOTALS", "RESERVE", "BIDS", "YOURS"]]
  for (id, auction) in state.auctions.all().to_list() {
    cart = state.cart(id)
    rows.push([
      "{id}",
      "{cart.fewest}-{cart.most}",
      time_left(now, auction.closes),
      "{notebook.totals(cart, name).size}",
      "{auction.reserve}",
      "{auction.bids.size}",
      auction.bid_of(name).map(coins => "{coins}") else "-",
    ])
  }

  "{unicode.format_table(rows, [])}OK You have {coins_text(traders.purse(state, name))}."
}

pub fn orders(state: State, now: Moment) -> Text {
  var rows: List<List<Text>> = [["CATERER", "TRAY", "AN EGG", "LEAVES"]]
  for order in state.open_orders(now) {
    caterer = order.caterer
    rows.push([caterer.name, "{caterer.tray}", "{caterer.price}", time_left(now, order.closes)])
  }

  "{unicode.format_table(rows, [])}OK If any egg is left over, they pay only {caterers.ragged_price} "
    + "an egg. The grocer pays {terms.grocer_price}."
}

pub fn standing(state: State, name: Name) -> Text {
  trader = traders.account(state, name)
  carts = state.carts_of(name).map(id => "{id}")
  """
    Purse: {coins_text(trader.coins)}
    Set aside for bids: {coins_text(state.held_for_bids(name))}
    Carts: {if carts.is_empty() { "none" } else { carts.join(" ") }}
    Eggs in full trays: {trader.score.with_commas()}
    OK
    """
}

// This doesn't rank by coins, since a purse that everyone could watch would give away sealed bids.
pub fn best_traders(state: State) -> Text {
  best = state.traders.all_by(it => it.score).reversed().limit(traders_ranked).to_list()
  if best.is_empty() { return "OK Nobody has filled a tray yet." }
  var rows: List<List<Text>> = [["TRADER", "EGGS IN FULL TRAYS"]]
  for (name, trader) in best { rows.push([name, trader.score.with_commas()]) }

  "{unicode.format_table(rows, [])}OK"
}

fn carts_of_interest(state: State, name: Name) -> List<CartId> {
  state.auctions.all().keys() + state.carts_of(name)
}

// Lists the best offer for each clue, about one cart or about all that concern this trader.
pub fn clues_on_offer(state: State, name: Name, only: CartId?) -> Text {
  if only is some(id) and not state.carts.has(id) { fail Refusal.no_such_cart }
  ids: List<CartId> = if only is some(id) { [id] } else { carts_of_interest(state, name) }
  var rows: List<List<Text>> = [["CART", "BOX", "PRICE", "SELLER", "YOUR PRICE"]]
  for id in ids {
    for ((_, box), stall) in state.stalls.all().under(id).to_list() {
      best = stall.cheapest() else continue
      own_price = stall.price_of(name).map(price => "{price}") else "-"
      rows.push(["{id}", "{box}", "{best.price}", best.seller, own_price])
    }
  }

  if rows.size == 1 { return "OK No clues are on offer." }
  "{unicode.format_table(rows, [])}OK"
}

// ## The notebook

pub fn whole_notebook(state: State, now: Moment, name: Name) -> Text {
  pages = carts_of_interest(state, name).map(id => page(state, now, name, state.cart(id)))
  "{pages.join("")}OK"
}

pub fn notebook_page(state: State, now: Moment, name: Name, id: CartId) -> Text {
  cart = state.carts.get(id) else fail Refusal.no_such_cart
  "{page(state, now, name, cart)}OK"
}

fn page(state: State, now: Moment, name: Name, cart: Cart) -> Text {
  place = match state.owners.get(cart.id) {
    none => "on sale"
    some(owner) => if owner.name == name { "yours" } else { "{owner.name}'s" }
  }

  var heading = "Cart {cart.id}, {cart.fewest} to {cart.most} eggs, {place}"
  if cart.origin is :combined(first, second) { heading.add(", made of {first.id} and {second.id}") }
  totals = notebook.totals(cart, name)
  chances = chances_line(totals, state.open_orders(now))
  "{heading}\n{clue_lines(cart, name)}{totals_lines(totals)}{chances}"
}

// Says how many of the possible totals would fill each caterer's trays.
fn chances_line(totals: [Int], open: [Order]) -> Text {
  var chances = List<Text>()
  for order in open {
    count = totals.count(total => order.caterer.is_filled_by(total))
    if count == 0 { continue }
    how_often = if count == totals.size { "for sure" } else { "{count} of {totals.size}" }
    chances.push("{order.caterer.name} {how_often}")
  }

  if chances.is_empty() { "" } else { "  fills trays: {chances.join(", ")}\n" }
}

pub fn clue_text(clue: Clue) -> Text { "boxes of {clue.box} leave {clue.left_over}" }

fn clue_lines(cart: Cart, name: Name) -> Text {
  clues = cart.clues_of(name)
  about_parts = match cart.origin {
    :farm => ""
    :combined(first, second) => clue_lines(first, name) + clue_lines(second, name)
  }

  if clues.is_empty() { return about_parts }
  "{about_parts}  cart {cart.id}: {clues.map(clue => clue_text(clue)).join(", ")}\n"
}

pub fn possible_totals(cart: Cart, name: Name) -> Text { totals_lines(notebook.totals(cart, name)) }

fn totals_lines(totals: [Int]) -> Text {
  var text = "", line = "  {totals.size.with_noun("possible total", "possible totals")}:"
  for run in runs(totals) {
    if line.size + 1 + run.size > line_width { text.add("{replace(edit line, "   ")}\n") }
    line.add(" {run}")
  }

  "{text}{line}\n"
}

// Writes rising numbers with each unbroken run shortened, as in 20-79.
fn runs(numbers: [Int]) -> List<Text> {
  var written = List<Text>(), start = 0
  for at, number in numbers {
    if numbers.get(at + 1) == number + 1 { continue }
    written.push(if start == at { "{number}" } else { "{numbers[start]}-{number}" })
    start = at + 1
  }

  written
}

expect runs([1, 3, 4, 5, 7, 9, 10]) == ["1", "3-5", "7", "9-10"]
