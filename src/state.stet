// The saved tables, and the rules that every change to them has to follow.
import server/saved_state
import server/store
import ./auction { Auction }
import ./cart { Cart }
import ./news { News }
import ./terms { CartId, Coins, Name }

pub const max_traders = 100_000

pub data Trader { key_hash: [u8; 32], coins: Coins }

pub type State {
  pub traders: store.Table<Name, Trader> = store.Table(max_rows: max_traders),
  pub carts: store.Table<CartId, Cart> = store.Table(),
  pub auctions: store.Table<CartId, Auction> = store.Table(),
  pub news: News = News.new(),
  // What the packers, farmers and buyers have taken in, less what they've paid out. It's one row
  // and not a field, since editing a field would wake every connection.
  town: store.Table<Text, Int> = store.Table(),
  last_cart_id: CartId = 0,
}

pub State is store.Tables

pub const database = saved_state.Database<State>.new()

pub State is saved_state.Stored {
  // This runs after every change, and nothing is saved if a rule is broken.
  fn rules(before: State, after: State, edit tx: saved_state.Tx) {
    new_coins = after.traders.total_change(before.traders, trader => trader.coins)
      + after.town.total_change(before.town, coins => coins)
    tx.guard_rule("every coin comes from somewhere", new_coins == 0)
  }
}

pub fn State.new() -> State { State {} }

// A number is never used twice, so a clue or a late command can't reach the wrong cart.
pub fn State.new_cart_id(edit self) -> CartId {
  @last_cart_id += 1
  @last_cart_id
}

pub fn State.cart(self, id: CartId) -> Cart {
  @carts.get(id) else panic("a cart that's on sale or owned is in the table")
}

pub fn State.remove_cart(edit self, id: CartId) -> Cart {
  cart = @cart(id)
  @carts.remove(id)
  cart
}

pub fn State.add_to_town(edit self, coins: Int) {
  @town.put("coins", (@town.get("coins") else 0) + coins)
}
