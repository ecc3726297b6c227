// A market with chosen carts, for tests that need no server.
import server/saved_state
import ./cart { Cart, FarmEggs }
import ./caterers { Caterer }
import ./commands
import ./day
import ./protocol
import ./state { Order, State }
import ./terms { Name }
import ./traders

pub data Game { state: State, now: Moment }

// Ann, Bob and Cy have joined. Each cart is given as (fewest, most, eggs), and leaves in a minute.
pub fn new_game(carts: [(FarmEggs, FarmEggs, FarmEggs)]) -> Game {
  var game = Game { state: State.new(), now: Moment.epoch() }
  for name in ["ann", "bob", "cy"] {
    traders.join(edit game.state, Name(name), "key") catch _ { panic("a name was refused") }
  }

  for (fewest, most, eggs) in carts { game.roll_in(fewest, most, eggs) }
  game
}

pub fn Game.roll_in(edit self, fewest: FarmEggs, most: FarmEggs, eggs: FarmEggs) {
  cart = Cart.from_farm(@state.new_cart_id(), fewest, most, eggs)
  day.roll_in(edit @state, cart, @now + 1m)
}

// The order is open for ten minutes.
pub fn Game.order(edit self, caterer: Caterer) {
  day.place_order(edit @state, Order { caterer, closes: @now + 10m })
}

// Returns the reply to a line. As on the server, a refused command's edits are dropped.
pub fn Game.say(edit self, name: Name, line: Str) -> Text {
  {
    match protocol.parse(line) {
      :query(query) => commands.look(@state, @now, name, query)
      :command(command) => {
        var draft = copy @state
        reply = commands.run(edit draft, @now, name, command)
        @save(draft)
        reply
      }
      :quit => "OK"
    }
  } catch refusal {
    "NO {refusal.message()}"
  }
}

// Lets time pass without any new arrivals, and returns the news.
pub fn Game.wait(edit self, time: Duration) -> Text {
  heard = @state.news.latest()
  @now += time
  var draft = copy @state
  day.close_auctions(edit draft, @now)
  @save(draft)
  @state.news.since(heard, "ann")
}

// Buys every cart that's on sale, at its reserve.
pub fn Game.win_all(edit self, name: Name) {
  for (id, auction) in @state.auctions.all().to_list() {
    _ = @say(name, "bid {id} {auction.reserve}")
  }

  _ = @wait(1m)
}

fn Game.save(edit self, take draft: State) {
  if broken_rule(@state, draft) is some(rule) { panic("a change broke a rule: {rule}") }
  @state = draft
}

pub fn Game.purse(self, name: Name) -> Int { traders.purse(@state, name) }

pub fn Game.purses(self) -> List<Int> { [@purse("ann"), @purse("bob"), @purse("cy")] }

pub fn broken_rule(before: State, after: State) -> Text? {
  var tx = saved_state.fake_tx("", Moment.epoch())
  saved_state.run_rules(before, after, edit tx)
  tx.broken_rule.map(failure => "{failure.text()}")
}

// Reads the totals back from a page of the notebook.
pub fn listed_totals(page: Str) -> List<Int> {
  (_, after_count) = page.cut_text(" possible total")
  (_, listing) = (after_count else panic("no totals")).cut(':')
  var totals = List<Int>()
  for word in (listing else panic("no totals")).words() {
    (from, to) = word.cut('-')
    first = from.to_int() else break
    for total in first..=((to else from).to_int() else panic("a bad run")) { totals.push(total) }
  }

  totals
}
