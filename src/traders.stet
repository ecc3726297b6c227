// Traders' accounts and purses.
import sha256
import ./refusal { Refusal }
import ./state { max_traders, State, Trader }
import ./terms { Coins, Name }

const starting_coins = 3_000

// Only a hash of the key is saved, so the data folder doesn't give anyone's key away.
pub fn join(edit state: State, name: Name, key: Str) {
  if state.traders.has(name) { fail Refusal.name_taken }
  if state.traders.size() >= max_traders { fail Refusal.market_full }
  state.traders.insert(name, Trader { key_hash: sha256.sha256(key), coins: 0 })
  earn_from_town(edit state, name, starting_coins)
}

pub fn has_key(state: State, name: Name, key: Str) -> Bool {
  trader = state.traders.get(name) else return false
  sha256.constant_time_eq(trader.key_hash, sha256.sha256(key))
}

pub fn purse(state: State, name: Name) -> Coins {
  state.traders.get(name)?.coins else panic("a trader is never removed")
}

pub fn debit(edit state: State, name: Name, coins: Coins) {
  if coins > purse(state, name) { fail Refusal.too_poor(coins) }
  _ = state.traders.update(name, trader => { trader.coins -= coins })
}

pub fn credit(edit state: State, name: Name, coins: Coins) {
  is_known = state.traders.update(name, trader => { trader.coins += coins })
  if not is_known { panic("a trader is never removed") }
}

pub fn pay_town(edit state: State, name: Name, coins: Coins) {
  debit(edit state, name, coins)
  state.add_to_town(coins)
}

pub fn earn_from_town(edit state: State, name: Name, coins: Coins) {
  state.add_to_town(-coins)
  credit(edit state, name, coins)
}
