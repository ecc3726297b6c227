// The saved tables, and the rules that every change to them has to follow.
import server/saved_state
import server/store
import ./auction { Auction }
import ./cart { Cart }
import ./caterers { Caterer }
import ./loads
import ./news { News }
import ./stall { Stall }
import ./terms { BoxSize, CartId, CartIds, Coins, Name }

pub const max_traders = 100_000

pub data Trader {
  key_hash: [u8; 32],
  coins: Coins,
  score: Int = 0,  // the eggs that they've delivered in full trays
  last_swept: Moment? = none,
}

pub data TraderIndexes { score: store.Index<Int>, last_swept: store.Index<Moment> }

pub TraderIndexes is store.Indexes<Name, Trader> {
  fn add_keys(edit self, _name: Name, trader: Trader) {
    if trader.score > 0 { @score.add(trader.score) }
    if trader.last_swept is some(time) { @last_swept.add(time) }
  }
}

pub data Order { caterer: Caterer, closes: Moment }
pub data Owner { name: Name }
pub data OwnerIndexes { name: store.Index<Name> }

pub OwnerIndexes is store.Indexes<CartId, Owner> {
  fn add_keys(edit self, _id: CartId, owner: Owner) { @name.add(owner.name) }
}

pub type State {
  pub traders: store.Table<Name, Trader, store.InMemory, TraderIndexes> =
    store.Table(max_rows: max_traders),
  pub carts: store.Table<CartId, Cart> = store.Table(),
  pub auctions: store.Table<CartId, Auction> = store.Table(),
  pub owners: store.Table<CartId, Owner, store.InMemory, OwnerIndexes> = store.Table(),
  pub stalls: store.Table<(CartId, BoxSize), Stall> = store.Table(),
  pub orders: store.Table<Text, Order> = store.Table(),  // by the caterer's name
  pub news: News = News.new(),
  // What the packers, farmers and buyers have taken in, less what they've paid out. It's one row
  // and not a field, since editing a field would wake every connection.
  town: store.Table<Text, Int> = store.Table(),
  pub readonly last_cart_id: CartId = 0,
}

pub State is store.Tables

pub const database = saved_state.Database<State>.new()

pub State is saved_state.Stored {
  // This runs after every change, and nothing is saved if a rule is broken.
  fn rules(before: State, after: State, edit tx: saved_state.Tx) {
    new_coins = after.traders.total_change(before.traders, trader => trader.coins)
      + after.auctions.total_change(before.auctions, auction => auction.held())
      + after.town.total_change(before.town, coins => coins)
    tx.guard_rule("every coin comes from somewhere", new_coins == 0)

    are_placed = after.carts.all_changes(before.carts, (id, _, _) => after.is_placed(id))
      and after.auctions.all_changes(before.auctions, (id, _, _) => after.is_placed(id))
      and after.owners.all_changes(before.owners, (id, _, _) => after.is_placed(id))
    tx.guard_rule("a cart is either on sale or has one owner", are_placed)

    // These are proved of every change, so they don't have to run.
    if not tx.skips_proof {
      proved require if before.is_valid() { after.is_valid() }
      proved require if before.is_valid() { after.keeps_carts_of(before) }
      proved require after.keeps_keys_of(before)
    }
  }
}

// Each cart is saved under its own number, which has been given out.
pub spec fn State.is_valid(self) -> Bool {
  every id: CartId {
    if @carts.row(id) is some(cart) { cart.id == id and id <= @last_cart_id }
  }
}

pub proof fn new_state_is_valid() { claim State.new().is_valid() }

// **Lasting carts.** A cart keeps its count and its clues, and a number never comes back. A new
// load is made of different carts just as they were saved, and uses all of them up.
pub spec fn State.keeps_carts_of(self, before: State) -> Bool {
  @last_cart_id >= before.last_cart_id and every id: CartId {
    match (before.carts.row(id), @carts.row(id)) {
      (_, none) => true
      (some(was), some(cart)) => cart.continues(was)
      (none, some(cart)) => id > before.last_cart_id
        and (cart.origin is :farm or any ids: CartIds { @has_made(before, cart, ids) })
    }
  }
}

spec fn State.has_made(self, before: State, load: Cart, ids: [CartId]) -> Bool {
  loads.is_load_of(before, load, ids)
    and ids.all_distinct(id => id)
    and every id in ids { @carts.row(id) is none }
}

// **Keys.** A trader is never removed, and nothing replaces their key.
pub spec fn State.keeps_keys_of(self, before: State) -> Bool {
  every name: Name {
    if before.traders.row(name) is some(trader) { @traders.row(name)?.key_hash == trader.key_hash }
  }
}

fn State.is_placed(self, id: CartId) -> Bool {
  if @carts.has(id) { return @auctions.has(id) != @owners.has(id) }
  not @auctions.has(id) and not @owners.has(id)
}

pub fn State.new() -> State { State {} }

// A number is never used twice, so a clue or a late command can't reach the wrong cart.
pub fn State.new_cart_id(edit self) -> CartId {
  @last_cart_id += 1
  @last_cart_id
}

// Marks every number up to this one as given out.
pub fn State.use_cart_ids_through(edit self, id: CartId) {
  require id >= @last_cart_id

  @last_cart_id = id
}

pub fn State.cart(self, id: CartId) -> Cart {
  @carts.get(id) else panic("a cart that's on sale or owned is in the table")
}

pub fn State.carts_of(self, name: Name) -> List<CartId> {
  @owners.all_with_key(it => it.name, name).keys()
}

// Returns the carts on sale, and then this trader's own.
pub fn State.carts_of_interest(self, name: Name) -> List<CartId> {
  claim every id: CartId {
    result.has(id) == (@auctions.row(id) is not none or @owners.row(id)?.name == name)
  }

  @auctions.all().keys() + @carts_of(name)
}

pub fn State.held_for_bids(self, name: Name) -> Int {
  claim result == @auctions.entries().map(((_, auction)) => auction.bid_of(name) else 0).sum()

  @auctions.all().to_list().map(((_, auction)) => auction.bid_of(name) else 0).sum()
}

pub fn State.remove_cart(edit self, id: CartId) -> Cart {
  claim identical((old @carts).row(id), some(result))
  claim @carts.row(id) is none and @carts.differs_only_at(old @carts, id)
  claim @owners.row(id) is none and @owners.differs_only_at(old @owners, id)
  claim every other: CartId, box: BoxSize {
    if other != id {
      identical(@stalls.row((other, box)), (old @stalls).row((other, box)))
    }
  }

  cart = @cart(id)
  @carts.remove(id)
  @owners.remove(id)
  for key in @stalls.all().under(id).keys() { @stalls.remove(key) }

  cart
}

pub fn State.add_to_town(edit self, coins: Int) {
  @town.put("coins", (@town.get("coins") else 0) + coins)
}

pub fn Order.is_open(self, now: Moment) -> Bool { now < @closes }

pub fn State.open_orders(self, now: Moment) -> List<Order> {
  @orders.all().values().filter(order => order.is_open(now))
}
