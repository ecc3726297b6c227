// Plans the loads that are sure to fill each caterer's trays.
//
// A load's totals are the sums of its carts' totals. So it's sure just when each cart's totals all
// leave the same number over, and the least totals together leave none.
part plan_claims, plan_lemmas

import ./bidding
import ./cart { Cart, Eggs }
import ./caterers { Caterer }
import ./knapsack { among, completes, FarmCarts, is_choice, Knapsack, Part }
import ./ledger
import ./loads
import ./notebook { could_hold }
import ./state { Order, State }
import ./terms { CartId, Coins, grocer_price, Name, Price }
import ./traders

// A trader who wins a cart needs this long to hear of it, combine it and deliver it, at any pace.
pub const time_to_deliver = 15s

pub type When = now | later

pub data Load { carts: List<CartId>, eggs: Int, reserves: Int, gain: Int }
pub data Row { caterer: Caterer, when: When, load: Load }

// All that a plan may know about a cart. One that the trader owns has no `sale`.
pub data Entry {
  id: CartId,
  farm_carts: FarmCarts,
  least: Eggs,
  totals: List<Int>,
  sale: SaleTerms?,
}

pub data SaleTerms { closes: Moment, reserve: Price, own_bid: Coins }

// All that a plan may know about the market. `on_sale` has just the carts that the trader may bid
// on.
pub data Survey { own: List<Entry>, on_sale: List<Entry>, purse: Coins }

pub fn rows(state: State, now: Moment, name: Name) -> List<Row> {
  known = survey(state, now, name)
  state.open_orders(now).flat_map(order => known.rows_for(order))
}

pub fn survey(state: State, now: Moment, name: Name) -> Survey {
  claim is_survey(state, now, name, result)

  Survey {
    own: state.carts_of(name).map(id => entry(state, name, id)),
    on_sale: bidding.open_to(state, now, name).map(id => entry(state, name, id)),
    purse: traders.purse(state, name),
  }
}

pub fn entry(state: State, name: Name, id: CartId) -> Entry {
  claim result.id == id and tells(state, name, result)

  cart = state.cart(id)
  proof least_is_least(state, name, id, cart)
  sale = state.auctions.get(id).map(auction => {
    SaleTerms {
      closes: auction.closes,
      reserve: auction.reserve,
      own_bid: auction.bid_of(name) else 0,
    }
  })

  totals = notebook.totals(cart, name)
  Entry { id, farm_carts: cart.farm_carts, least: Eggs(totals[0]), totals, sale }
}

fn Survey.rows_for(self, order: Order) -> List<Row> {
  own = Knapsack(order.caterer.tray, parts_for(@own, order))
  best_rows(order.caterer, own, parts_for(@on_sale, order), @purse)
}

fn best_rows(caterer: Caterer, own: Knapsack, on_sale: [Part], purse: Coins) -> List<Row> {
  claim every row in result {
    row.caterer == caterer
      and not row.load.carts.is_empty()
      and is_found(row.load, row.when, own, on_sale, purse)
  }

  claim every ids: [CartId] { is_matched(result, own, on_sale, purse, ids) }

  // If no load of the trader's own is sure, this one is empty, and gains 0.
  own_load = best_with(own, []) else panic("no carts leave no eggs over")
  var rows = List<Row>()
  if not own_load.carts.is_empty() { rows.push(Row { caterer, when: :now, load: own_load }) }
  if best_later(own, on_sale, purse) is some(later_load) and later_load.gain > own_load.gain {
    rows.push(Row { caterer, when: :later, load: later_load })
  }

  rows
}

fn parts_for(entries: [Entry], order: Order) -> List<Part> {
  entries.filter_map(entry => entry.part_for(order))
}

// Returns none if the cart can't be in a sure load for this order.
fn Entry.part_for(self, order: Order) -> Part? {
  (tray, eggs) = (order.caterer.tray, @least)
  if @totals.any(total => total % tray != eggs % tray) { return none }
  if @sale is some(sale) and order.closes - sale.closes < time_to_deliver { return none }
  cost = @sale?.reserve else (grocer_price * eggs)
  Part {
    id: @id,
    farm_carts: @farm_carts,
    eggs,
    gain: order.caterer.price * eggs - cost,
    reserve: @sale?.reserve else 0,
    own_bid: @sale?.own_bid else 0,
  }
}

// Only five carts are on sale, so every choice of them is tried.
fn best_later(own: Knapsack, on_sale: [Part], purse: Coins) -> Load? {
  claim if result is some(load) { is_found(load, :later, own, on_sale, purse) }
  claim every ids: [CartId] {
    spec bought = among(on_sale, ids)
    if not bought.is_empty() and is_affordable(bought, purse) {
      is_unbeaten(result, own, bought, ids)
    }
  }

  choices = subsets(on_sale).filter(bought => not bought.is_empty() and can_afford(bought, purse))
  var found = List<Load>()
  for at, bought in choices {
    invariant every load in found { is_found(load, :later, own, on_sale, purse) }
    invariant every earlier in choices[..at], ids: [CartId] {
      spec parts = among(own.parts, ids) + earlier
      if completes(parts, 0, 0, own.tray) {
        any load in found { parts.sum(part => part.gain) <= load.gain }
      }
    }

    load = best_with(own, bought) else continue
    proof choice_is_found(load, own, on_sale, purse, bought)
    found.push(load)
  }

  found.min_by(load => (-load.gain, load.reserves, load.carts.size, load.carts[..]))
}

fn subsets(parts: [Part]) -> List<List<Part>> {
  claim every ids: [CartId] { result.has(among(parts, ids)) }
  claim every subset in result { is_choice(subset, parts) }

  var found: List<List<Part>> = [[]]
  for at, part in parts {
    // Whichever carts a load has, its choice of the parts so far is among those found.
    invariant every ids: [CartId] { found.has(among(parts[..at], ids)) }
    invariant every subset in found { is_choice(subset, parts[..at]) }

    found += found.map(subset => subset + [part])
  }

  found
}

fn can_afford(bought: [Part], purse: Coins) -> Bool {
  bought.sum(part => part.reserve) <= purse + bought.sum(part => part.own_bid)
}

// Returns the best sure load whose carts on sale are just these.
fn best_with(own: Knapsack, bought: [Part]) -> Load? {
  claim if result is some(load) {
    any added: [Part] { is_built(load, own, added, bought) }
  }

  claim every ids: [CartId] { is_unbeaten(result, own, bought, ids) }

  added = try own.top_up(bought.sum(part => part.eggs), bought.sum(part => part.farm_carts))
  parts = added + bought
  Load {
    carts: parts.map(part => part.id).sorted(),
    eggs: parts.sum(part => part.eggs),
    reserves: parts.sum(part => part.reserve),
    gain: parts.sum(part => part.gain),
  }
}
