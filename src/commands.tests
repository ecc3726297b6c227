// Random games, played through the same lines that players type. They're compared with a plain
// model, whose notebook tries every way of filling the farm carts.
import random
import ./cart { FarmEggs }
import ./fixtures { Game, new_game }

const players: List<Name> = ["ann", "bob", "cy"]

data Farm { low: Int, high: Int, eggs: Int }
data Load { farms: List<Int>, owner: Int? = none }  // Farms and players are known by position.
data Fact { holder: Int, farms: List<Int>, box: Int }
data Ask { seller: Int, id: Int, box: Int, price: Int }
data Promise { bidder: Int, id: Int, coins: Int }

data Model {
  farms: List<Farm>,
  loads: Map<Int, Load>,
  next_id: Int,
  purses: List<Int> = [3_000, 3_000, 3_000],
  facts: List<Fact> = [],
  asks: List<Ask> = [],
  promises: List<Promise> = [],
  bakery_waits: Bool = true,
}

fn Model.eggs(self, farms: [Int]) -> Int { farms.sum(farm => @farms[farm].eggs) }

fn Model.reserve(self, id: Int) -> Int { 2 * (@farms[id - 1].low + @farms[id - 1].high) }

fn Model.possible(self, player: Int, load: Load) -> List<Int> {
  var guesses: List<List<Int>> = [List.filled(@farms.size, 0)]
  for farm in load.farms {
    var longer = List<List<Int>>()
    for guess in guesses {
      for eggs in @farms[farm].low..=@farms[farm].high {
        var next = copy guess
        next[farm] = eggs
        longer.push(next)
      }
    }

    guesses = longer
  }

  known =
    @facts.filter(fact => fact.holder == player and fact.farms.all(farm => load.farms.has(farm)))
  fitting = guesses.filter(guess => known.all(fact => {
    fact.farms.sum(farm => guess[farm]) % fact.box == @eggs(fact.farms) % fact.box
  }))

  Set.of(fitting.map(guess => guess.sum())).keys().sorted()
}

// Returns how the reply should end, or none if the command should be refused.
fn Model.play(edit self, player: Int, verb: Str, id: Int, other: Int, coins: Int) -> Text? {
  load = copy try @loads.get(id)
  eggs = @eggs(load.farms)
  fact = Fact { holder: player, farms: load.farms, box: other }
  match verb {
    "pack" | "buy" => {
      if @facts.has(fact) { return none }
      if verb == "pack" {
        if load.owner is some(owner) and owner != player { return none }
        @purses[player] -= 2 * other
      } else {
        fair = @asks.filter(ask => ask.id == id and ask.box == other and ask.price <= coins)
        ask = try fair.sorted_by(each => each.price).first()
        @purses[player] -= ask.price
        @purses[ask.seller] += ask.price
      }

      @facts.push(fact)
      return "boxes of {other} leave {eggs % other}."
    }
    "offer" => {
      if not @facts.has(fact) { return none }
      @asks.retain(ask => (ask.seller, ask.id, ask.box) != (player, id, other))
      @asks.push(Ask { seller: player, id, box: other, price: coins })
    }
    "bid" => {
      if load.owner is not none or coins < @reserve(id) { return none }
      for earlier in @promises.filter(each => (each.bidder, each.id) == (player, id)) {
        @purses[player] += earlier.coins
      }

      @promises.retain(each => (each.bidder, each.id) != (player, id))
      @promises.push(Promise { bidder: player, id, coins })
      @purses[player] -= coins
    }
    "combine" => {
      second = copy try @loads.get(other)
      if id == other or load.owner != player or second.owner != player { return none }
      @loads.retain((each, _) => each != id and each != other)
      @loads[@next_id] = Load { farms: load.farms + second.farms, owner: player }
      @next_id += 1
    }
    else => {
      if load.owner != player or (verb == "deliver" and not @bakery_waits) { return none }
      price = if verb == "sell" { 4 } else if eggs % 6 == 0 { 5 } else { 3 }
      if price == 5 { @bakery_waits = false }
      @purses[player] += price * eggs
      @loads.swap_remove(id)
    }
  }

  ""
}

fn Model.close_auctions(edit self) {
  for id in @loads.keys() {
    bids = @promises.filter(each => each.id == id).sorted_by(each => -each.coins)
    for bid in bids { @purses[bid.bidder] += bid.coins }

    if bids.first() is some(best) {
      @purses[best.bidder] -= bids.get(1)?.coins else @reserve(id)
      @loads[id] = Load { farms: [id - 1], owner: best.bidder }
    } else {
      @loads.swap_remove(id)
    }
  }
}

// Reads the totals back from a page of the notebook.
fn listed_totals(page: Str) -> List<Int> {
  (_, after_count) = page.cut_text(" possible total")
  (_, listing) = (after_count else panic("no totals")).cut(':')
  var totals = List<Int>()
  for word in (listing else panic("no totals")).words() {
    (from, to) = word.cut('-')
    first = from.to_int() else break
    for total in first..=((to else from).to_int() else panic("a bad run")) { totals.push(total) }
  }

  totals
}

fn line_for(verb: Str, id: Int, other: Int, coins: Int) -> Text {
  match verb {
    "pack" | "combine" => "{verb} {id} {other}"
    "offer" | "buy" => "{verb} {id} {other} {coins}"
    "bid" => "bid {id} {coins}"
    "deliver" => "deliver {id} bakery"
    else => "{verb} {id}"
  }
}

fn random_farms(edit rng: random.Rng) -> List<Farm> {
  List.filled_by(4, _ => {
    low = 1 + rng.below(20)
    width = 1 + rng.below(7)
    Farm { low, high: low + width - 1, eggs: low + rng.below(width) }
  })
}

fn game_with(farms: [Farm]) -> Game {
  var game =
    new_game(farms.map(farm => (FarmEggs(farm.low), FarmEggs(farm.high), FarmEggs(farm.eggs))))
  game.order(:bakery)
  game
}

test "the market agrees with a plain model" {
  var accepted = Map<Text, Int>()
  for seed in 0..60 {
    var rng = random.new(seed)
    farms = random_farms(edit rng)
    var game = game_with(farms)
    loads = Map.of([0, 1, 2, 3], farm => (farm + 1, Load { farms: [farm] }))
    var model = Model { farms, loads, next_id: 5 }
    for step in 0..150 {
      if step == 50 {
        _ = game.wait(1m)
        model.close_auctions()
      }

      verbs = [
        "pack", "offer", "offer", "buy", "buy", "bid", "bid", "combine", "combine", "sell",
        "deliver",
      ]
      verb = verbs[rng.below(if step < 120 { 9 } else { 11 })]
      player = if rng.chance(0.5) { 0 } else { rng.below(3) }
      id = 1 + rng.below(model.next_id)
      other = if verb == "combine" { 1 + rng.below(model.next_id) } else { 2 + rng.below(3) }
      coins = if verb == "bid" { 40 * (1 + rng.below(4)) } else { 1 + rng.below(3) }

      reply = game.say(players[player], line_for(verb, id, other, coins))
      ending = model.play(player, verb, id, other, coins)
      expect reply.starts_with("NO") == (ending is none)
      expect game.purses() == model.purses
      expect reply.ends_with(ending else continue)
      accepted.increment(verb)
      for viewer, name in players {
        for each, load in model.loads {
          expect listed_totals(game.say(name, "notebook {each}")) == model.possible(viewer, load)
        }
      }
    }
  }

  // The games have to reach every command.
  expect accepted.size == 7 and accepted.all((_, count) => count >= 20)
}

test "a trader with no clues sees the same, whatever the carts hold and others know" (seed: u32) {
  var rng = random.new(seed)
  farms = random_farms(edit rng)
  var plain = game_with(farms)
  var other = game_with(farms.map(farm => Farm { ..farm, eggs: farm.low + farm.high - farm.eggs }))
  for id in 1..=4 { _ = other.say("bob", "pack {id} {2 + rng.below(11)}") }

  // Bob's bid on cart 4 differs too, and is sealed.
  _ = plain.say("bob", "bid 4 200")
  _ = other.say("bob", "bid 4 300")

  looks = [
    "market", "notebook", "clues", "orders", "me", "top", "notebook 4", "buy 1 2 99", "sell 1",
  ]
  for move in ["bid 1 200", "bid 2 200", "bid 3 200", "wait", "combine 1 2", "combine 3 5"] {
    if move == "wait" {
      expect plain.wait(1m) == other.wait(1m)
    } else {
      expect plain.say("ann", move) == other.say("ann", move)
    }

    for look in looks { expect plain.say("cy", look) == other.say("cy", look) }

    expect plain.say("ann", "notebook") == other.say("ann", "notebook")
  }

  expect plain.state.news.since(0, "ann") == other.state.news.since(0, "ann")
}

test "any line gets a reply that ends in one verdict" (
  verb: u8,
  words: List<Text>,
  numbers: List<Int>,
) {
  var game = game_with([Farm { low: 1, high: 9, eggs: 6 }])
  verbs = [
    "pack", "offer", "withdraw", "buy", "bid", "retract", "combine", "sell", "deliver", "notebook",
    "clues", "help",
  ]
  line = "{verbs[verb % verbs.size]} {(numbers.map(n => "{n}") + words).join(" ")}"
  lines = game.say("ann", line).lines()
  expect lines.find_where(each => each.starts_with("OK") or each.starts_with("NO"))
    == lines.size - 1
}
