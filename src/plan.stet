// Plans the loads that are sure to fill each caterer's trays.
//
// A load's totals are the sums of its carts' totals. So it's sure just when each cart's totals all
// leave the same number over, and the least totals together leave none.
import ./cart { Cart, Eggs }
import ./caterers { Caterer }
import ./knapsack { FarmCarts, Knapsack, Part }
import ./notebook
import ./state { Order, State }
import ./terms { CartId, grocer_price, Name }

pub type When = now

pub data Load { carts: List<CartId>, eggs: Int, reserves: Int, gain: Int }
pub data Row { caterer: Caterer, when: When, load: Load }

// All that a plan may know about a cart.
data Entry { id: CartId, farm_carts: FarmCarts, totals: List<Int> }

pub fn rows(state: State, now: Moment, name: Name) -> List<Row> {
  entries = state.carts_of(name).map(id => entry(state.cart(id), name, id))
  state.open_orders(now).flat_map(order => rows_for(order, entries))
}

fn entry(cart: Cart, name: Name, id: CartId) -> Entry {
  Entry { id, farm_carts: cart.farm_carts, totals: notebook.totals(cart, name) }
}

fn rows_for(order: Order, entries: [Entry]) -> List<Row> {
  caterer = order.caterer
  own = Knapsack(caterer.tray, entries.filter_map(entry => entry.part_for(caterer)))
  best_now = load_of(own.top_up(0, 0) else panic("no carts leave nothing over"))
  if best_now.carts.is_empty() { [] } else { [Row { caterer, when: :now, load: best_now }] }
}

// Returns none if the cart can't be in a sure load for this caterer.
fn Entry.part_for(self, caterer: Caterer) -> Part? {
  eggs = Eggs(@totals[0])
  if @totals.any(total => total % caterer.tray != eggs % caterer.tray) { return none }
  Part { id: @id, farm_carts: @farm_carts, eggs, gain: (caterer.price - grocer_price) * eggs }
}

fn load_of(parts: [Part]) -> Load {
  Load {
    carts: parts.map(part => part.id).sorted(),
    eggs: parts.sum(part => part.eggs),
    reserves: 0,
    gain: parts.sum(part => part.gain),
  }
}
