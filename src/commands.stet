// Carries out a signed-in trader's requests, and returns the replies. Nothing here waits.
import ./bidding
import ./clues
import ./protocol { Command, Query }
import ./state { State }
import ./terms { Name }
import ./traders
import ./views
import ./yard

pub fn look(state: State, now: Moment, name: Name, query: Query) -> Text {
  match query {
    :help => protocol.help()
    :market => views.market(state, now, name)
    :me => views.standing(state, name)
    :top => views.best_traders(state)
    :orders => views.orders(state, now)
    :notebook => views.whole_notebook(state, now, name)
    :notebook_page(id) => views.notebook_page(state, now, name, id)
    :clues(id) => views.clues_on_offer(state, name, id)
  }
}

// The State is a draft, which is dropped if the command is refused. So a command doesn't have to
// undo its earlier edits.
pub fn run(edit state: State, now: Moment, name: Name, command: Command) -> Text {
  match command {
    :pack(id, box) => clues.pack(edit state, name, id, box)
    :offer(id, box, price) => clues.offer(edit state, name, id, box, price)
    :withdraw(id, box) => clues.withdraw(edit state, name, id, box)
    :buy(id, box, limit) => clues.buy(edit state, name, id, box, limit)
    :bid(id, coins) => bidding.bid(edit state, now, name, id, coins)
    :retract(id) => bidding.retract(edit state, now, name, id)
    :combine(first, second) => yard.combine(edit state, name, first, second)
    :deliver(id, caterer) => yard.deliver(edit state, now, name, id, caterer)
    :sell(id) => yard.sell_to_grocer(edit state, name, id)
    :sweep => traders.sweep(edit state, now, name)
  }
}
