// Traders' accounts and purses.
import sha256
import ./ledger
import ./refusal { Refusal }
import ./state { max_traders, State, Trader }
import ./terms { CartId, Coins, coins_text, Name }

const starting_coins = 3_000
pub const fresh_start_coins = 500  // enough for the smallest carts, and some clues
const time_between_sweeps = 10m

// Only a hash of the key is saved, so the data folder doesn't give anyone's key away.
pub fn join(edit state: State, name: Name, key: Str) {
  claim succeeds == ((old state).traders.row(name) is none and (old state).traders.size() < 100_000)
  claim if succeeds {
    state.traders.row(name) is some(trader)
      and trader.coins == 3_000
      and trader.key_hash == sha256.sha256(key)
  }

  // Joining touches nobody else's property.
  claim every other: Name {
    other == name or identical(state.traders.row(other), (old state).traders.row(other))
  }

  claim every id: CartId { ledger.is_untouched(old state, state, id) }

  if state.traders.has(name) { fail Refusal.name_taken }
  if state.traders.size() >= max_traders { fail Refusal.market_full }
  state.traders.insert(name, Trader { key_hash: sha256.sha256(key), coins: 0 })
  earn_from_town(edit state, name, starting_coins)
}

pub fn has_key(state: State, name: Name, key: Str) -> Bool {
  claim result == (state.traders.row(name)?.key_hash == sha256.sha256(key))

  trader = state.traders.get(name) else return false
  sha256.constant_time_eq(trader.key_hash, sha256.sha256(key))
}

pub fn account(state: State, name: Name) -> Trader {
  state.traders.get(name) else panic("a trader is never removed")
}

fn update(edit state: State, name: Name, make_edit: fn(edit Trader)) {
  if not state.traders.update(name, make_edit) { panic("a trader is never removed") }
}

pub fn purse(state: State, name: Name) -> Coins { account(state, name).coins }

pub fn debit(edit state: State, name: Name, coins: Coins) {
  if coins > purse(state, name) { fail Refusal.too_poor(coins) }
  update(edit state, name, trader => { trader.coins -= coins })
}

pub fn credit(edit state: State, name: Name, coins: Coins) {
  update(edit state, name, trader => { trader.coins += coins })
}

pub fn pay_town(edit state: State, name: Name, coins: Coins) {
  debit(edit state, name, coins)
  state.add_to_town(coins)
}

pub fn earn_from_town(edit state: State, name: Name, coins: Coins) {
  state.add_to_town(-coins)
  credit(edit state, name, coins)
}

pub fn add_score(edit state: State, name: Name, eggs: Int) {
  update(edit state, name, trader => { trader.score += eggs })
}

// A sweep in the future was made before the clock was set back, so its wait is over. The trader may
// ask before `forget_future_sweeps` has cleared it, since that runs at most once a second.
fn is_too_soon(last_swept: Moment, now: Moment) -> Bool {
  last_swept <= now < last_swept + time_between_sweeps
}

// Gives a ruined trader a way back into the game.
pub fn sweep(edit state: State, now: Moment, name: Name) -> Text {
  Trader { coins, last_swept, .. } = account(state, name)
  has_stake = state.held_for_bids(name) > 0 or not state.carts_of(name).is_empty()
  if has_stake or coins >= fresh_start_coins { fail Refusal.not_ruined }
  if last_swept is some(last) and is_too_soon(last, now) { fail Refusal.swept_lately }

  wage = fresh_start_coins - coins
  earn_from_town(edit state, name, wage)
  update(edit state, name, trader => { trader.last_swept = now })
  "OK You sweep the market for {coins_text(wage)}, and now have {fresh_start_coins}."
}

pub fn swept_after(state: State, time: Moment) -> List<Name> {
  state.traders.all_by(it => it.last_swept).after(time).keys()
}

// `is_too_soon` ignores a sweep only while it's in the future. Without this, its wait would return
// as the clock caught up.
pub fn forget_future_sweeps(edit state: State, now: Moment) {
  for name in swept_after(state, now) {
    update(edit state, name, trader => { trader.last_swept = none })
  }
}
