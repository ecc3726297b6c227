// The saved tables, and the rules that every change to them has to follow.
import server/saved_state
import server/store
import ./terms { Coins, Name }

pub const max_traders = 100_000

pub data Trader { key_hash: [u8; 32], coins: Coins }

pub type State { pub traders: store.Table<Name, Trader> = store.Table(max_rows: max_traders) }

pub State is store.Tables

pub const database = saved_state.Database<State>.new()

pub State is saved_state.Stored {
  fn rules(_before: State, _after: State, edit _tx: saved_state.Tx) {}
}
