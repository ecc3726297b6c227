// A market with chosen carts, for tests that need no server.
import server/saved_state
import ./cart { Cart, FarmEggs }
import ./caterers { Caterer }
import ./commands
import ./day
import ./protocol
import ./replies
import ./state { Order, State }
import ./terms { CartId, Coins, Name }
import ./traders

pub data Game { state: State, now: Moment }

// Ann, Bob and Cy have joined. Each cart is given as (fewest, most, eggs), and leaves in a minute.
pub fn new_game(carts: [(FarmEggs, FarmEggs, FarmEggs)]) -> Game {
  var game = Game { state: State.new(), now: Moment.epoch() }
  for name in ["ann", "bob", "cy"] {
    traders.join(edit game.state, Name(name), "key") catch _ { panic("a name was refused") }
  }

  for (fewest, most, eggs) in carts { game.roll_in(fewest, most, eggs) }
  game
}

// Ann owns carts 1 to 3 and has 1,000 coins. Carts 6 to 10 are on sale for a minute, and four
// orders outlast them. She knows that carts 1, 3 and 6 hold 53, 47 and 67.
pub fn anns_game(in_cart_2: FarmEggs = 259, boxes_for_cart_6: [Int] = [5, 8]) -> Game {
  var game = new_game([(28, 69, 53), (120, 268, in_cart_2), (30, 75, 47)])
  game.win_all("ann")
  game.skip_to_cart(6)
  game.roll_in(37, 71, 67)
  game.roll_in(160, 479, 162)
  for _ in 8..=10 { game.roll_in(25, 60, 30) }
  for caterer in [Caterer.bakery, :circus, :hospital, :wedding] { game.order(caterer) }
  for clue in ["1 5", "1 7", "2 12", "3 6", "3 7"] { game.play("ann", "pack {clue}") }
  for box in boxes_for_cart_6 { game.play("ann", "pack 6 {box}") }

  game.set_purse("ann", 1_000)
  game
}

pub fn Game.set_purse(edit self, name: Name, coins: Coins) {
  traders.pay_town(edit @state, name, Coins(@purse(name))) catch _ {
    panic("a purse covers itself")
  }

  traders.earn_from_town(edit @state, name, coins)
}

// Uses up numbers, so that the next cart gets this one.
pub fn Game.skip_to_cart(edit self, id: CartId) { @state.use_cart_ids_through(id - 1) }

pub fn Game.roll_in(
  edit self,
  fewest: FarmEggs,
  most: FarmEggs,
  eggs: FarmEggs,
  leaves_in: Duration = 1m,
) {
  cart = Cart.from_farm(@state.new_cart_id(), fewest, most, eggs)
  day.roll_in(edit @state, cart, @now + leaves_in)
}

pub fn Game.order(edit self, caterer: Caterer, leaves_in: Duration = 10m) {
  day.place_order(edit @state, Order { caterer, closes: @now + leaves_in })
}

// Returns the reply to a line. As on the server, a refused command's edits are dropped.
pub fn Game.say(edit self, name: Name, line: Str) -> Text {
  {
    match protocol.parse(line) {
      :query(query) => commands.look(@state, @now, name, query)
      :command(command) => {
        var draft = copy @state
        reply = commands.run(edit draft, @now, name, command)
        @save(draft)
        reply
      }
      :quit => "OK"
    }
  } catch refusal {
    "NO {refusal.message()}"
  }
}

// Makes a move that has to be accepted.
pub fn Game.play(edit self, name: Name, line: Str) {
  reply = @say(name, line)
  if not replies.is_ok(reply) { panic("`{line}` was refused: {reply}") }
}

// Makes a move that was chosen blindly, and so may be refused.
pub fn Game.attempt(edit self, name: Name, line: Str) { _ = @say(name, line) }

// Returns the rows of the table that a line brings, as `table_rows` reads them.
pub fn Game.rows(edit self, name: Name, line: Str, headings: [Str] = []) -> List<Text> {
  replies.table_rows(@say(name, line), headings)
}

// Lets time pass without any new arrivals, and returns the news.
pub fn Game.wait(edit self, time: Duration) -> Text {
  heard = @state.news.latest()
  @now += time
  var draft = copy @state
  day.close_auctions(edit draft, @now)
  @save(draft)
  @state.news.since(heard, "ann")
}

// Buys every cart that's on sale, at its reserve.
pub fn Game.win_all(edit self, name: Name) {
  for (id, auction) in @state.auctions.all().to_list() { @play(name, "bid {id} {auction.reserve}") }

  _ = @wait(1m)
}

fn Game.save(edit self, take draft: State) {
  if broken_rule(@state, draft) is some(rule) { panic("a change broke a rule: {rule}") }
  @state = draft
}

pub fn Game.purse(self, name: Name) -> Int { traders.purse(@state, name) }

pub fn Game.purses(self) -> List<Int> { [@purse("ann"), @purse("bob"), @purse("cy")] }

pub fn broken_rule(before: State, after: State) -> Text? {
  var tx = saved_state.fake_tx("", Moment.epoch())
  saved_state.run_rules(before, after, edit tx)
  tx.broken_rule.map(failure => "{failure.text()}")
}
