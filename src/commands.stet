// Carries out a signed-in trader's requests, and returns the replies. Nothing here waits.
import unicode
import ./bidding
import ./clue_table
import ./clues
import ./ledger
import ./listings
import ./loads
import ./pages
import ./plan
import ./protocol { Command, Query }
import ./state { State }
import ./terms { CartId, Name }
import ./traders
import ./wording
import ./yard

pub fn look(state: State, now: Moment, name: Name, query: Query) -> Text {
  // **Shown notebooks.** `notebook` and `market` show this trader's totals for each saved cart.
  claim if query is :notebook_page(id) {
    if state.carts.row(id) is some(cart) {
      succeeds and result.contains(wording.possible_totals(cart, name))
    } else {
      fails
    }
  }

  claim if query is :notebook {
    succeeds and every id in state.carts_of_interest(name) {
      state.carts.row(id) is some(cart) and result.contains(wording.possible_totals(cart, name))
    }
  }

  // **Tried loads.** The totals shown are this trader's, for the load that `combine` would make.
  claim if query is :tried_load(ids) {
    if ids.all_distinct(id => id)
        and (every id in ids { state.carts.row(id) is not none })
        and loads.farm_carts(state, ids) <= 16 {
      succeeds and result.contains(wording.possible_totals(loads.combined(state, ids), name))
    } else {
      fails
    }
  }

  // **Shown plans.** The table is of this trader's rows, which plan_claims.stet is about.
  claim if query is :plan {
    succeeds and result == listings.plan_table(plan.rows(state, now, name))
  }

  claim if query is :market {
    succeeds
      and result.starts_with(unicode.format_table(listings.market_rows(state, now, name), []))
  }

  match query {
    :help => protocol.help()
    :market => listings.market(state, now, name)
    :me => listings.standing(state, name)
    :top => listings.best_traders(state)
    :orders => listings.orders(state, now)
    :notebook => pages.whole_notebook(state, now, name)
    :notebook_page(id) => pages.notebook_page(state, now, name, id)
    :tried_load(ids) => pages.tried_page(state, now, name, ids)
    :plan => listings.plan_table(plan.rows(state, now, name))
    :clues(id) => clue_table.reply(state, name, id)
  }
}

// The State is a draft, which is dropped if the command is refused. So a command doesn't have to
// undo its earlier edits.
pub fn run(edit state: State, now: Moment, name: Name, command: Command) -> Text {
  // **Payments.** Every purse, bid and offer changes just as the command says.
  claim if succeeds {
    every trader: Name {
      ledger.purse(state, trader)
        == ledger.purse(old state, trader) + ledger.gain(old state, name, command, trader)
    }
  }

  claim if succeeds {
    every id: CartId {
      ledger.bids_on(state, id) == ledger.bids_after(old state, name, command, id)
    }
  }

  claim if succeeds and (old state).is_valid() {
    ledger.has_right_offers(old state, state, name, command)
  }

  // **Terms of sale.** No command moves an auction's end or its reserve.
  claim if succeeds {
    every id: CartId {
      state.auctions.row(id)?.closes == (old state).auctions.row(id)?.closes
        and state.auctions.row(id)?.reserve == (old state).auctions.row(id)?.reserve
    }
  }

  // **Fair play.** Nobody acts after a deadline, packs a rival's cart, or sweeps unless ruined.
  claim if succeeds { ledger.is_fair(old state, now, name, command) }

  // **Carts.** A cart is gone just when its owner gives it up, and a new one is the sender's.
  claim if succeeds and (old state).is_valid() {
    every id: CartId {
      if ledger.gives_up(command, id) {
        ledger.is_owner(old state, name, id) and state.carts.row(id) is none
      } else if (old state).carts.row(id) is not none {
        state.carts.row(id) is not none and state.owners.row(id) == (old state).owners.row(id)
      } else if state.carts.row(id) is not none {
        command is :combine(..) and ledger.is_owner(state, name, id)
      }
    }
  }

  // **Property.** Whatever I send, nobody else loses a coin or a cart, and I get no cart of theirs.
  claim if succeeds {
    every other: Name {
      if other != name { ledger.purse(state, other) >= ledger.purse(old state, other) }
    }
  }

  claim if succeeds and (old state).is_valid() {
    every id: CartId {
      if (old state).carts.row(id) is not none and not ledger.is_owner(old state, name, id) {
        state.carts.row(id) is not none and state.owners.row(id) == (old state).owners.row(id)
      }
    }
  }

  // **Scores.** Only the eggs of a load that fills its trays are scored, and for their owner.
  claim if succeeds {
    every trader: Name {
      ledger.score(state, trader)
        == ledger.score(old state, trader)
          + if trader == name { ledger.points(old state, command) } else { 0 }
    }
  }

  // **Shown clues.** A clue that's paid for is the true remainder of the saved cart, and the reply
  // begins with the buyer's totals for it.
  claim if succeeds and command is :pack(id, box) | :buy(id, box, _) {
    state.carts.row(id) is some(cart)
      and result.starts_with(wording.possible_totals(cart, name))
      and result.ends_with("boxes of {box} leave {cart.count() % box}.")
      and (old state).carts.row(id) is some(was)
      and cart.clues_of(name).last() is some(clue)
      and clue.box == box
      and cart.only_told(was, name, clue)
  }

  // No other cart gains a clue, for anyone.
  claim if succeeds and (old state).is_valid() {
    every id: CartId {
      spec is_paid_for = command is :pack(cart, _) | :buy(cart, _, _) and cart == id
      if (old state).carts.row(id) is some(was) and state.carts.row(id) is some(kept) {
        is_paid_for or identical(kept, was)
      }
    }
  }

  // **Shown loads.** The new cart is made of the ones that were named, and is the very load
  // that the notebook would have tried. The reply begins with its owner's totals for it.
  claim if succeeds and command is :combine(ids) {
    state.carts.row(state.last_cart_id) is some(load)
      and state.last_cart_id == (old state).last_cart_id + ids.size - 1
      and load.id == state.last_cart_id
      and ids.all_distinct(id => id)
      and loads.is_load_of(old state, load, ids)
      and loads.combined(old state, ids) returns tried
      and identical(load, tried)
      and result.starts_with(wording.possible_totals(load, name))
      and result.ends_with("cart {state.last_cart_id}.")
  }

  // **Limits.** A clue never costs its buyer more than they agreed to.
  claim if succeeds and command is :buy(_, _, limit) {
    ledger.purse(state, name) >= ledger.purse(old state, name) - limit
  }

  match command {
    :pack(id, box) => clues.pack(edit state, name, id, box)
    :offer(id, box, price) => clues.offer(edit state, name, id, box, price)
    :withdraw(id, box) => clues.withdraw(edit state, name, id, box)
    :buy(id, box, limit) => clues.buy(edit state, name, id, box, limit)
    :bid(id, coins) => bidding.bid(edit state, now, name, id, coins)
    :retract(id) => bidding.retract(edit state, now, name, id)
    :combine(ids) => yard.combine(edit state, name, ids)
    :deliver(id, caterer) => yard.deliver(edit state, now, name, id, caterer)
    :sell(id) => yard.sell_to_grocer(edit state, name, id)
    :sweep => traders.sweep(edit state, now, name)
  }
}
