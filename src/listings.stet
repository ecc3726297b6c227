// The small listings: `market`, `orders`, `me`, `top` and `plan`.
import unicode
import ./auction { Auction }
import ./cart { Cart }
import ./caterers
import ./notebook
import ./plan
import ./state { State }
import ./terms { CartId, coins_text, ids_text, Name }
import ./traders

const traders_ranked = 10
const market_heading: List<Text> = ["CART", "EGGS", "LEAVES", "TOTALS", "RESERVE", "BIDS", "YOURS"]

fn time_left(now: Moment, end: Moment) -> Text {
  seconds = max((end - now).ms().ceil_div(1_000), 0)
  "{seconds / 60}:{(seconds % 60).zero_pad(2)}"
}

pub fn market(state: State, now: Moment, name: Name) -> Text {
  rows = market_rows(state, now, name)
  "{unicode.format_table(rows, [])}OK You have {coins_text(traders.purse(state, name))}."
}

pub fn market_rows(state: State, now: Moment, name: Name) -> List<List<Text>> {
  // Each cart on sale has a row, which counts the totals in this trader's notebook.
  claim result.size == 1 + state.auctions.entries().size and result[0] == market_heading
  claim every at, (id, auction) in state.auctions.entries() {
    state.carts.row(id) is some(cart)
      and result[1 + at] == market_row(now, name, id, cart, auction)
      and result[1 + at].first() == "{id}"
      and result[1 + at].get(3) == "{notebook.totals(cart, name).size}"
  }

  on_sale = state.auctions.all().to_list()
  rows = on_sale.map(((id, auction)) => market_row(now, name, id, state.cart(id), auction))
  [market_heading] + rows
}

pub fn market_row(now: Moment, name: Name, id: CartId, cart: Cart, auction: Auction) -> List<Text> {
  [
    "{id}",
    "{cart.fewest}-{cart.most}",
    time_left(now, auction.closes),
    "{notebook.totals(cart, name).size}",
    "{auction.reserve}",
    "{auction.bids.size}",
    auction.bid_of(name).map(coins => "{coins}") else "-",
  ]
}

pub fn orders(state: State, now: Moment) -> Text {
  var rows: List<List<Text>> = [["CATERER", "TRAY", "AN EGG", "LEAVES"]]
  for order in state.open_orders(now) {
    caterer = order.caterer
    rows.push([caterer.name, "{caterer.tray}", "{caterer.price}", time_left(now, order.closes)])
  }

  "{unicode.format_table(rows, [])}OK If any egg is left over, they pay only {caterers.ragged_price} "
    + "an egg. The grocer pays {terms.grocer_price}."
}

pub fn standing(state: State, name: Name) -> Text {
  trader = traders.account(state, name)
  carts = state.carts_of(name)
  """
    Purse: {coins_text(trader.coins)}
    Set aside for bids: {coins_text(state.held_for_bids(name))}
    Carts: {if carts.is_empty() { "none" } else { ids_text(carts) }}
    Eggs in full trays: {trader.score.with_commas()}
    OK
    """
}

// This doesn't rank by coins, since a purse that everyone could watch would give away sealed bids.
pub fn best_traders(state: State) -> Text {
  best = state.traders.all_by(it => it.score).reversed().limit(traders_ranked).to_list()
  if best.is_empty() { return "OK Nobody has filled a tray yet." }
  var rows: List<List<Text>> = [["TRADER", "EGGS IN FULL TRAYS"]]
  for (name, trader) in best { rows.push([name, trader.score.with_commas()]) }

  "{unicode.format_table(rows, [])}OK"
}

pub fn plan_table(planned: [plan.Row]) -> Text {
  if planned.is_empty() {
    return "OK No sure load would gain anything. More clues may show one."
  }

  var rows: List<List<Text>> = [["CATERER", "WHEN", "EGGS", "RESERVES", "GAIN", "CARTS"]]
  for row in planned {
    plan.Load { carts, eggs, reserves, gain } = row.load
    rows.push([row.caterer.name, row.when.name, "{eggs}", "{reserves}", "{gain}", ids_text(carts)])
  }

  "{unicode.format_table(rows, [])}OK"
}
