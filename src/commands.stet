// Carries out a signed-in trader's requests, and returns the replies. Nothing here waits.
import ./bidding
import ./clues
import ./ledger
import ./protocol { Command, Query }
import ./state { State }
import ./terms { CartId, Name }
import ./traders
import ./views
import ./yard

pub fn look(state: State, now: Moment, name: Name, query: Query) -> Text {
  match query {
    :help => protocol.help()
    :market => views.market(state, now, name)
    :me => views.standing(state, name)
    :top => views.best_traders(state)
    :orders => views.orders(state, now)
    :notebook => views.whole_notebook(state, now, name)
    :notebook_page(id) => views.notebook_page(state, now, name, id)
    :clues(id) => views.clues_on_offer(state, name, id)
  }
}

// The State is a draft, which is dropped if the command is refused. So a command doesn't have to
// undo its earlier edits.
pub fn run(edit state: State, now: Moment, name: Name, command: Command) -> Text {
  // **Payments.** Every purse, bid and offer changes just as the command says.
  claim if succeeds {
    every trader: Name {
      ledger.purse(state, trader)
        == ledger.purse(old state, trader) + ledger.gain(old state, name, command, trader)
    }
  }

  claim if succeeds {
    every id: CartId {
      ledger.bids_on(state, id) == ledger.bids_after(old state, name, command, id)
    }
  }

  claim if succeeds and (old state).is_valid() {
    ledger.has_right_offers(old state, state, name, command)
  }

  // **Carts.** A cart is gone just when its owner gives it up, and a new one is the sender's.
  claim if succeeds and (old state).is_valid() {
    every id: CartId {
      if ledger.gives_up(command, id) {
        ledger.is_owner(old state, name, id) and state.carts.row(id) is none
      } else if (old state).carts.row(id) is not none {
        state.carts.row(id) is not none and state.owners.row(id) == (old state).owners.row(id)
      } else if state.carts.row(id) is not none {
        command is :combine(..) and ledger.is_owner(state, name, id)
      }
    }
  }

  // **Property.** Whatever I send, nobody else loses a coin or a cart, and I get no cart of theirs.
  claim if succeeds {
    every other: Name {
      if other != name { ledger.purse(state, other) >= ledger.purse(old state, other) }
    }
  }

  claim if succeeds and (old state).is_valid() {
    every id: CartId {
      if (old state).carts.row(id) is not none and not ledger.is_owner(old state, name, id) {
        state.carts.row(id) is not none and state.owners.row(id) == (old state).owners.row(id)
      }
    }
  }

  // **Limits.** A clue never costs its buyer more than they agreed to.
  claim if succeeds and command is :buy(_, _, limit) {
    ledger.purse(state, name) >= ledger.purse(old state, name) - limit
  }

  match command {
    :pack(id, box) => clues.pack(edit state, name, id, box)
    :offer(id, box, price) => clues.offer(edit state, name, id, box, price)
    :withdraw(id, box) => clues.withdraw(edit state, name, id, box)
    :buy(id, box, limit) => clues.buy(edit state, name, id, box, limit)
    :bid(id, coins) => bidding.bid(edit state, now, name, id, coins)
    :retract(id) => bidding.retract(edit state, now, name, id)
    :combine(first, second) => yard.combine(edit state, name, first, second)
    :deliver(id, caterer) => yard.deliver(edit state, now, name, id, caterer)
    :sell(id) => yard.sell_to_grocer(edit state, name, id)
    :sweep => traders.sweep(edit state, now, name)
  }
}
