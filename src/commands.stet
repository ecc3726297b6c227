// Carries out a signed-in trader's requests, and returns the replies. Nothing here waits.
import unicode
import ./bidding
import ./clue_table
import ./clues
import ./ledger
import ./listings
import ./loads
import ./pages
import ./plan
import ./protocol { Command, Query }
import ./state { State }
import ./terms { CartId, Name }
import ./traders
import ./wording
import ./yard

pub fn look(state: State, now: Moment, name: Name, query: Query) -> Text {
  // **Shown notebooks.** `notebook` and `market` show this trader's totals for each saved cart.
  claim if query is :notebook_page(id) {
    if state.carts.row(id) is some(cart) {
      succeeds and result.contains(wording.possible_totals(cart, name))
    } else {
      fails
    }
  }

  claim if query is :notebook {
    succeeds and every id in state.carts_of_interest(name) {
      state.carts.row(id) is some(cart) and result.contains(wording.possible_totals(cart, name))
    }
  }

  // **Tried loads.** The totals shown are this trader's, for the load that `combine` would make.
  claim if query is :tried_load(ids) {
    if ids.all_distinct(id => id)
        and (every id in ids { state.carts.row(id) is not none })
        and loads.farm_carts(state, ids) <= 16 {
      succeeds and result.contains(wording.possible_totals(loads.combined(state, ids), name))
    } else {
      fails
    }
  }

  // **Shown plans.** The table is of this trader's rows, which plan_claims.stet is about.
  claim if query is :plan {
    succeeds and result == listings.plan_table(plan.rows(state, now, name))
  }

  claim if query is :market {
    succeeds
      and result.starts_with(unicode.format_table(listings.market_rows(state, now, name), []))
  }

  match query {
    :help => protocol.help()
    :market => listings.market(state, now, name)
    :me => listings.standing(state, name)
    :top => listings.best_traders(state)
    :orders => listings.orders(state, now)
    :notebook => pages.whole_notebook(state, now, name)
    :notebook_page(id) => pages.notebook_page(state, now, name, id)
    :tried_load(ids) => pages.tried_page(state, now, name, ids)
    :plan => listings.plan_table(plan.rows(state, now, name))
    :clues(id) => clue_table.reply(state, name, id)
  }
}

// The State is a draft, which is dropped if the command is refused. So a command doesn't have to
// undo its earlier edits.
pub fn run(edit state: State, now: Moment, name: Name, command: Command) -> Text {
  // **Fair play.** Nobody acts after a deadline, packs a rival's cart, or sweeps unless ruined.
  claim if succeeds { ledger.is_fair(old state, now, name, command) }

  // ## Coins and scores

  // **Payments.** Every purse and score changes just as the command says.
  claim if succeeds { ledger.has_right_purses(old state, state, name, command) }
  claim if succeeds { ledger.has_right_scores(old state, state, name, command) }

  // **Property.** Whatever I send, nobody else loses a coin.
  claim if succeeds {
    every other: Name {
      if other != name { ledger.purse(state, other) >= ledger.purse(old state, other) }
    }
  }

  // **Limits.** A clue never costs its buyer more than they agreed to.
  claim if succeeds and command is :buy(_, _, limit) {
    ledger.purse(state, name) >= ledger.purse(old state, name) - limit
  }

  // ## Carts

  // **Terms of sale.** Bids change just as the command says, and no end or reserve moves.
  claim if succeeds { ledger.has_right_bids(old state, state, name, command) }
  claim if succeeds { ledger.has_same_sale_terms(old state, state) }

  // **Carts.** A cart is gone just when its owner gives it up, and a new one is the sender's. So
  // whatever I send, nobody else loses a cart, and I get none of theirs.
  claim if succeeds and (old state).is_valid() {
    ledger.has_right_carts(old state, state, name, command)
  }

  // **Shown loads.** The new cart is made of the ones that were named, and is the very load
  // that the notebook would have tried. The reply begins with its owner's totals for it.
  claim if succeeds and command is :combine(ids) {
    state.carts.row(state.last_cart_id) is some(load)
      and state.last_cart_id == (old state).last_cart_id + ids.size - 1
      and load.id == state.last_cart_id
      and ids.all_distinct(id => id)
      and loads.is_load_of(old state, load, ids)
      and loads.combined(old state, ids) returns tried
      and identical(load, tried)
      and result.starts_with(wording.possible_totals(load, name))
      and result.ends_with("cart {state.last_cart_id}.")
  }

  // ## Clues

  // **Shown clues.** A clue that's paid for is the true remainder of the saved cart, and the reply
  // begins with the buyer's totals for it.
  claim if succeeds and command is :pack(id, box) | :buy(id, box, _) {
    state.carts.row(id) is some(cart)
      and result.starts_with(wording.possible_totals(cart, name))
      and result.ends_with("boxes of {box} leave {cart.count() % box}.")
      and (old state).carts.row(id) is some(was)
      and cart.clues_of(name).last() is some(clue)
      and clue.box == box
      and cart.only_told(was, name, clue)
  }

  // No other cart gains a clue, for anyone.
  claim if succeeds and (old state).is_valid() {
    ledger.has_no_unpaid_clues(old state, state, command)
  }

  // **Offers.** Every offer changes just as the command says.
  claim if succeeds and (old state).is_valid() {
    ledger.has_right_offers(old state, state, name, command)
  }

  match command {
    :pack(id, box) => clues.pack(edit state, name, id, box)
    :offer(id, box, price) => clues.offer(edit state, name, id, box, price)
    :withdraw(id, box) => clues.withdraw(edit state, name, id, box)
    :buy(id, box, limit) => clues.buy(edit state, name, id, box, limit)
    :bid(id, coins) => bidding.bid(edit state, now, name, id, coins)
    :retract(id) => bidding.retract(edit state, now, name, id)
    :combine(ids) => yard.combine(edit state, name, ids)
    :deliver(id, caterer) => yard.deliver(edit state, now, name, id, caterer)
    :sell(id) => yard.sell_to_grocer(edit state, name, id)
    :sweep => traders.sweep(edit state, now, name)
  }
}
