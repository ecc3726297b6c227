// Random games, played through the same lines that players type. They're compared with a plain
// model, whose notebook tries every way of filling the farm carts.
import random
import ./cart { FarmEggs }
import ./fixtures { Game, new_game }
import ./replies { listed_totals }
import ./terms { Coins }

const players: List<Name> = ["ann", "bob", "cy"]

data Farm { low: Int, high: Int, eggs: Int }
data Load { farms: List<Int>, owner: Int? = none }  // Farms and players are known by position.
data Fact { holder: Int, farms: List<Int>, box: Int }
data Ask { seller: Int, id: Int, box: Int, price: Int }
data Promise { bidder: Int, id: Int, coins: Int }

data Model {
  farms: List<Farm>,
  loads: Map<Int, Load>,
  next_id: Int,
  purses: List<Int>,
  scores: List<Int> = [0, 0, 0],
  minute: Int = 0,
  swept_at: Map<Int, Int> = Map(),
  facts: List<Fact> = [],
  asks: List<Ask> = [],
  promises: List<Promise> = [],
  bakery_waits: Bool = true,
  // How often a game has reached a tie, or a purse that's too light.
  rare_cases: Map<Text, Int> = Map(),
}

fn Model.eggs(self, farms: [Int]) -> Int { farms.sum(farm => @farms[farm].eggs) }

fn Model.reserve(self, id: Int) -> Int { 2 * (@farms[id - 1].low + @farms[id - 1].high) }

fn Model.possible(self, player: Int, load: Load) -> List<Int> {
  var guesses: List<List<Int>> = [List.filled(@farms.size, 0)]
  for farm in load.farms {
    var longer = List<List<Int>>()
    for guess in guesses {
      for eggs in @farms[farm].low..=@farms[farm].high {
        var next = copy guess
        next[farm] = eggs
        longer.push(next)
      }
    }

    guesses = longer
  }

  known =
    @facts.filter(fact => fact.holder == player and fact.farms.all(farm => load.farms.has(farm)))
  fitting = guesses.filter(guess => known.all(fact => {
    fact.farms.sum(farm => guess[farm]) % fact.box == @eggs(fact.farms) % fact.box
  }))

  Set.of(fitting.map(guess => guess.sum())).keys().sorted()
}

fn Model.set_aside(self, player: Int) -> Int {
  @promises.filter(each => each.bidder == player).sum(each => each.coins)
}

fn Model.owned(self, player: Int) -> List<Int> {
  @loads.keys().filter(id => @loads[id].owner == player).sorted()
}

// Returns how the reply should end, or none if the command should be refused.
fn Model.play(edit self, player: Int, verb: Str, id: Int, other: Int, coins: Int) -> Text? {
  var next = copy self
  ending = try if verb == "sweep" {
    next.sweep(player)
  } else {
    next.trade(player, verb, id, other, coins)
  }

  if next.purses[player] < 0 {
    @rare_cases.increment("too poor")
    return none
  }

  self = next
  ending
}

fn Model.sweep(edit self, player: Int) -> Text? {
  if @purses[player] >= 500 or @set_aside(player) > 0 or @owned(player).size > 0 { return none }
  if @swept_at.get(player) is some(last) and @minute - last < 10 { return none }
  @swept_at[player] = @minute
  @purses[player] = 500
  "and now have 500."
}

fn Model.trade(edit self, player: Int, verb: Str, id: Int, other: Int, coins: Int) -> Text? {
  load = copy try @loads.get(id)
  eggs = @eggs(load.farms)
  fact = Fact { holder: player, farms: load.farms, box: other }
  match verb {
    "pack" | "buy" => {
      if @facts.has(fact) { return none }
      if verb == "pack" {
        if load.owner is some(owner) and owner != player { return none }
        @purses[player] -= 2 * other
      } else {
        fair = @asks.filter(ask => ask.id == id and ask.box == other and ask.price <= coins)
        ask = try fair.sorted_by(each => each.price).first()
        if fair.count(each => each.price == ask.price) > 1 { @rare_cases.increment("tied offers") }
        @purses[player] -= ask.price
        @purses[ask.seller] += ask.price
      }

      @facts.push(fact)
      return "boxes of {other} leave {eggs % other}."
    }
    "offer" => {
      if not @facts.has(fact) { return none }
      @asks.retain(ask => (ask.seller, ask.id, ask.box) != (player, id, other))
      @asks.push(Ask { seller: player, id, box: other, price: coins })
    }
    "withdraw" => {
      at = try @asks.find_where(ask => (ask.seller, ask.id, ask.box) == (player, id, other))
      _ = @asks.remove(at)
    }
    "retract" => {
      at = try @promises.find_where(each => (each.bidder, each.id) == (player, id))
      @purses[player] += @promises.remove(at).coins
    }
    "bid" => {
      if load.owner is not none or coins < @reserve(id) { return none }
      for earlier in @promises.filter(each => (each.bidder, each.id) == (player, id)) {
        @purses[player] += earlier.coins
      }

      @promises.retain(each => (each.bidder, each.id) != (player, id))
      @promises.push(Promise { bidder: player, id, coins })
      @purses[player] -= coins
    }
    "combine" => {
      second = copy try @loads.get(other)
      if id == other or load.owner != player or second.owner != player { return none }
      @loads.retain((each, _) => each != id and each != other)
      @loads[@next_id] = Load { farms: load.farms + second.farms, owner: player }
      @next_id += 1
    }
    else => {
      if load.owner != player or (verb == "deliver" and not @bakery_waits) { return none }
      price = if verb == "sell" { 4 } else if eggs % 6 == 0 { 5 } else { 3 }
      if price == 5 {
        @bakery_waits = false
        @scores[player] += eggs
      }

      @purses[player] += price * eggs
      @loads.swap_remove(id)
    }
  }

  ""
}

fn Model.close_auctions(edit self) {
  for id in @loads.keys() {
    bids = @promises.filter(each => each.id == id).sorted_by(each => -each.coins)
    for bid in bids { @purses[bid.bidder] += bid.coins }

    if bids.first() is some(best) {
      if bids.get(1)?.coins == best.coins { @rare_cases.increment("tied bids") }
      @purses[best.bidder] -= bids.get(1)?.coins else @reserve(id)
      @loads[id] = Load { farms: [id - 1], owner: best.bidder }
    } else {
      @loads.swap_remove(id)
    }
  }

  @promises.clear()
}

// The numbers that `me` should show.
fn Model.standing(self, player: Int) -> List<Int> {
  [@purses[player], @set_aside(player)] + @owned(player) + [@scores[player]]
}

// The rows that `clues CART` should show.
fn Model.best_offers(self, player: Int, id: Int) -> List<Text> {
  load = @loads[id]
  var rows = List<Text>()
  for box in 2..=12 {
    asks = @asks.filter(ask => ask.id == id and ask.box == box).sorted_by(ask => ask.price)
    best = asks.first() else continue
    own = asks.first_where(ask => ask.seller == player).map(ask => "{ask.price}") else "-"
    totals = @possible(player, load)
    after = if @facts.has(Fact { holder: player, farms: load.farms, box }) {
      "-"
    } else {
      // Each total might be the true one, and would then leave those with its remainder.
      lefts = totals.map(truth => totals.count(total => total % box == truth % box))
      "{lefts.max() else panic("a cart has a total")}"
    }

    rows.push("{id} {box} {best.price} {players[best.seller]} {own} {totals.size} {after}")
  }

  rows
}

fn numbers_in(reply: Str) -> List<Int> {
  plain = reply.replace(",", "")
  plain.words().filter_map(word => word.to_int())
}

fn line_for(verb: Str, id: Int, other: Int, coins: Int) -> Text {
  match verb {
    "pack" | "withdraw" | "combine" => "{verb} {id} {other}"
    "offer" | "buy" => "{verb} {id} {other} {coins}"
    "bid" => "bid {id} {coins}"
    "deliver" => "deliver {id} bakery"
    "sweep" => "sweep"
    else => "{verb} {id}"
  }
}

fn random_farms(edit rng: random.Rng) -> List<Farm> {
  List.filled_by(4, _ => {
    low = 1 + rng.below(20)
    width = 1 + rng.below(7)
    Farm { low, high: low + width - 1, eggs: low + rng.below(width) }
  })
}

fn game_with(farms: [Farm]) -> Game {
  var game =
    new_game(farms.map(farm => (FarmEggs(farm.low), FarmEggs(farm.high), FarmEggs(farm.eggs))))
  game.order(:bakery)
  game
}

// The last two come late in a game, so that there are carts left to combine.
const move_verbs: List<Text> = [
  "pack", "pack", "offer", "offer", "offer", "withdraw", "buy", "buy", "bid", "bid", "bid",
  "retract", "combine", "combine", "sweep", "sell", "deliver",
]

fn expect_same_views(edit game: Game, model: Model) {
  for viewer, name in players {
    expect numbers_in(game.say(name, "me")) == model.standing(viewer)
    for id, load in model.loads {
      expect listed_totals(game.say(name, "notebook {id}")) == model.possible(viewer, load)
      expect game.rows(name, "clues {id}") == model.best_offers(viewer, id)
    }
  }
}

fn expect_same_tried_load(edit game: Game, model: Model, viewer: Int, id: Int, other: Int) {
  page = game.say(players[viewer], "notebook {id} {other}")
  if id != other and model.loads.get(id) is some(first) and model.loads.get(other) is some(second) {
    expect listed_totals(page) == model.possible(viewer, Load { farms: first.farms + second.farms })
  } else {
    expect page.starts_with("NO")
  }
}

test "the market agrees with a plain model" {
  var reached = Map<Text, Int>()
  for seed in 0..180 {
    var rng = random.new(seed)
    farms = random_farms(edit rng)
    var game = game_with(farms)

    // In every other game, Bob and Cy are nearly ruined.
    purses: List<Int> = if seed % 2 == 0 { [3_000, 3_000, 3_000] } else { [3_000, 499, 20] }
    for player, name in players { game.set_purse(name, Coins(purses[player])) }

    loads = Map.of([0, 1, 2, 3], farm => (farm + 1, Load { farms: [farm] }))
    var model = Model { farms, loads, next_id: 5, purses }

    // In the later games, everyone deals in one size of box at few prices, so offers often tie.
    (boxes, prices, anns_extra_share) = if seed < 60 { (3, 3, 0.5) } else { (1, 2, 0.0) }
    for step in 0..270 {
      if step == 80 {
        _ = game.wait(1m)
        model.minute = 1
        model.close_auctions()
      } else if step == 240 {
        _ = game.wait(9m)
        model.minute = 10
        model.bakery_waits = false
      }

      verb = move_verbs[rng.below(if step < 190 { move_verbs.size - 2 } else { move_verbs.size })]
      player = if rng.chance(anns_extra_share) { 0 } else { rng.below(3) }
      id = 1 + rng.below(model.next_id)
      other = if verb == "combine" { 1 + rng.below(model.next_id) } else { 2 + rng.below(boxes) }
      coins = if verb == "bid" { 40 * (1 + rng.below(4)) } else { 1 + rng.below(prices) }

      if verb == "combine" { expect_same_tried_load(edit game, model, player, id, other) }

      reply = game.say(players[player], line_for(verb, id, other, coins))
      ending = model.play(player, verb, id, other, coins)
      expect reply.starts_with("NO") == (ending is none)
      expect game.purses() == model.purses
      expect reply.ends_with(ending else continue)
      reached.increment(verb)
      expect_same_views(edit game, model)
    }

    for case, count in model.rare_cases { reached.get_or_insert(case, 0) += count }
  }

  // The games have to reach every command, and each rare case.
  for verb in move_verbs { expect (reached.get(verb) else 0) >= 20 }
  for case in ["tied bids", "tied offers", "too poor"] { expect (reached.get(case) else 0) >= 5 }
}

test "a trader with no clues sees the same, whatever the carts hold and others know" (seed: u32) {
  var rng = random.new(seed)
  farms = random_farms(edit rng)
  var plain = game_with(farms)
  var other = game_with(farms.map(farm => Farm { ..farm, eggs: farm.low + farm.high - farm.eggs }))
  for id in 1..=4 { other.play("bob", "pack {id} {2 + rng.below(11)}") }

  // Bob's bid on cart 4 differs too, and is sealed.
  plain.play("bob", "bid 4 200")
  other.play("bob", "bid 4 300")

  looks = [
    "market", "notebook", "clues", "orders", "me", "top", "notebook 4", "buy 1 2 99", "sell 1",
  ]
  for move in ["bid 1 200", "bid 2 200", "bid 3 200", "wait", "combine 1 2", "combine 3 5"] {
    if move == "wait" {
      expect plain.wait(1m) == other.wait(1m)
    } else {
      expect plain.say("ann", move) == other.say("ann", move)
    }

    for look in looks { expect plain.say("cy", look) == other.say("cy", look) }

    expect plain.say("ann", "notebook") == other.say("ann", "notebook")
  }

  expect plain.state.news.since(0, "ann") == other.state.news.since(0, "ann")
}

test "any line gets a reply that ends in one verdict" (
  verb: u8,
  words: List<Text>,
  numbers: List<Int>,
) {
  var game = game_with([Farm { low: 1, high: 9, eggs: 6 }])
  verbs = [
    "pack", "offer", "withdraw", "buy", "bid", "retract", "combine", "sell", "deliver", "notebook",
    "clues", "help",
  ]
  line = "{verbs[verb % verbs.size]} {(numbers.map(n => "{n}") + words).join(" ")}"
  lines = game.say("ann", line).lines()
  expect lines.find_where(each => each.starts_with("OK") or each.starts_with("NO"))
    == lines.size - 1
}
