import random
import ./cart { FarmEggs }
import ./fixtures { anns_game, Game, new_game }
import ./replies { listed_totals, table_rows }

const no_plan = "OK No sure load would gain anything. More clues may show one."

const now_rows: List<Text> = [
  "bakery now 180 0 180 1 2",
  "circus now 100 0 500 1 3",
  "wedding now 180 0 540 1 2",
]

const all_rows: List<Text> = [
  "bakery now 180 0 180 1 2",
  "bakery later 294 216 346 1 2 3 6",
  "circus now 100 0 500 1 3",
  "circus later 120 216 652 1 6",
  "wedding now 180 0 540 1 2",
]

// Returns the rows of a trader's plan, whose last line has to say whether there are any.
fn Game.plan(edit self, name: Name) -> List<Text> {
  reply = @say(name, "plan")
  planned = table_rows(reply)
  expect if planned.is_empty() { reply == no_plan } else { reply.ends_with("\nOK") }
  planned
}

test "a plan has the best of a trader's own loads for each order" {
  var game = anns_game(boxes_for_cart_6: [5])
  expect game.plan("ann") == now_rows
  expect game.say("bob", "plan") == no_plan

  _ = game.wait(10m)
  expect game.say("ann", "plan") == no_plan
}

test "ties go to fewer carts and then to lower numbers, and a load has sixteen farm carts at most" {
  var game = new_game(List.filled(16, (40, 40, 40)))
  game.skip_to_cart(18)
  for _ in 18..=19 { game.roll_in(40, 40, 40) }

  game.win_all("cy")
  game.play("cy", "combine 18 19")
  game.order(:circus)
  expect game.plan("cy") == ["circus now 640 0 3200 1 2 3 4 5 6 7 8 9 10 11 12 13 14 20"]
}

test "a plan adds carts on sale where they gain more, whatever is under the covers" {
  var game = anns_game(in_cart_2: FarmEggs(each(259, 127)))
  expect game.say("ann", "plan") == """
    CATERER  WHEN   EGGS  RESERVES  GAIN  CARTS
    bakery   now    180   0         180   1 2
    bakery   later  294   216       346   1 2 3 6
    circus   now    100   0         500   1 3
    circus   later  120   216       652   1 6
    wedding  now    180   0         540   1 2
    OK
    """
  expect game.purse("ann") == 1_000
}

test "the reserves have to be covered by the purse, and by bids on the same carts" {
  var game = anns_game()
  game.set_purse("ann", 2_000)
  game.play("ann", "bid 7 1278")
  game.set_purse("ann", 215)
  expect game.plan("ann") == now_rows

  game.set_purse("ann", 216)
  expect game.plan("ann") == all_rows

  game.play("ann", "bid 6 216")
  expect game.purse("ann") == 0 and game.plan("ann") == all_rows
}

test "a cart on sale has to leave 15 seconds before the order does" {
  var game = anns_game()
  game.state.orders.put("circus", Order { caterer: :circus, closes: game.now + 75s - 1ms })
  expect game.plan("ann") == all_rows.filter(row => not row.starts_with("circus later"))

  game.state.orders.put("circus", Order { caterer: :circus, closes: game.now + 75s })
  expect game.plan("ann") == all_rows

  // Cart 6's time is up, though it hasn't been sent off yet.
  game.now += 1m
  expect game.plan("ann") == now_rows
}

// Ann has 3,000 coins. She knows that cart 24, which leaves in 0:30, holds 200 eggs, and that cart
// 26, which leaves in 2:00, holds 240.
fn two_solved_carts() -> Game {
  var game = new_game([])
  game.skip_to_cart(24)
  game.roll_in(120, 220, 200, leaves_in: 30s)
  game.skip_to_cart(26)
  game.roll_in(136, 258, 240, leaves_in: 2m)
  for id in [24, 26] {
    for box in [11, 12] { game.play("ann", "pack {id} {box}") }
  }

  game.set_purse("ann", 3_000)
  game
}

fn plan_if_school_leaves_in(time: Duration) -> List<Text> {
  var game = two_solved_carts()
  game.order(:school, leaves_in: time)
  game.plan("ann")
}

test plan_if_school_leaves_in {
  135s       => ["school later 440 1468 1172 24 26"]
  135s - 1ms => ["school later 200 680 520 24"]
  45s        => ["school later 200 680 520 24"]
  45s - 1ms  => []
}

test "a trader's own load is planned and delivered in an order's last second" {
  var game = two_solved_carts()
  game.play("ann", "bid 24 680")
  _ = game.wait(30s)
  game.order(:school, leaves_in: 1s)
  expect game.plan("ann") == ["school now 200 0 400 24"]
  expect game.say("ann", "deliver 24 school").contains("pays you 1,200 coins.")
}

test "a rival's clue counts only once it's bought" {
  var game = anns_game(boxes_for_cart_6: [5])
  for line in ["pack 6 8", "offer 6 8 10"] { game.play("bob", line) }

  expect game.plan("ann") == now_rows
  game.play("ann", "buy 6 8 10")
  expect game.plan("ann") == all_rows
}

test "a sure load that gains nothing isn't shown" {
  var game = anns_game()
  for box in [7, 9, 11] { game.play("bob", "pack 7 {box}") }

  game.set_purse("bob", 3_000)
  expect game.say("bob", "notebook 7").contains("total: 162\n  fills trays: bakery for sure\n")
  expect game.say("bob", "plan") == no_plan
}

test "a trader who owns too many carts to bid gets no later row" {
  var game = new_game(List.filled(50, (1, 2, 1)))
  game.win_all("ann")
  game.roll_in(6, 6, 6)
  game.order(:bakery)
  expect game.plan("ann") == []

  game.play("ann", "sell 1")
  expect game.plan("ann") == ["bakery later 6 24 6 51"]
}

// ## A plain model, which adds up every total of every set of carts

// A cart as Ann sees it. One of her own has no `leaves`.
data Seen { id: Int, farm_carts: Int, totals: List<Int>, reserve: Int, bid: Int, leaves: Moment? }
data Trial { carts: List<Seen>, totals: List<Int> }
data Candidate { gain: Int, reserves: Int, ids: List<Int>, eggs: Int }

fn Game.seen_carts(edit self) -> List<Seen> {
  (@state.carts_of("ann") + @state.auctions.all().keys()).sorted().map(id => {
    auction = @state.auctions.get(id)
    Seen {
      id,
      farm_carts: @state.cart(id).farm_carts,
      totals: listed_totals(@say("ann", "notebook {id}")),
      reserve: auction?.reserve else 0,
      bid: auction?.bid_of("ann") else 0,
      leaves: auction?.closes,
    }
  })
}

fn every_trial(carts: [Seen]) -> List<Trial> {
  var trials: List<Trial> = [Trial { carts: [], totals: [0] }]
  for cart in carts {
    trials += trials.map(trial => {
      sums = trial.totals.flat_map(total => cart.totals.map(eggs => total + eggs))
      Trial { carts: trial.carts + [cart], totals: Set.of(sums).keys().sorted() }
    })
  }

  trials.filter(trial => 1 <= trial.carts.sum(cart => cart.farm_carts) <= 16)
}

// Returns the loads that are allowed in one row, best first.
fn candidates(trials: [Trial], order: Order, purse: Int, is_later: Bool) -> List<Candidate> {
  var found = List<Candidate>()
  for trial in trials {
    if trial.totals.any(total => total % order.caterer.tray != 0) { continue }
    if trial.carts.any(cart => cart.leaves is not none) != is_later { continue }
    if trial.carts.any(cart => cart.leaves is some(end) and end + 15s > order.closes) { continue }
    reserves = trial.carts.sum(cart => cart.reserve)
    if reserves > purse + trial.carts.sum(cart => cart.bid) { continue }
    own_eggs = trial.carts.filter(cart => cart.leaves is none).sum(cart => cart.totals[0])
    eggs = trial.totals[0]
    gain = order.caterer.price * eggs - reserves - 4 * own_eggs
    found.push(Candidate { gain, reserves, ids: trial.carts.map(cart => cart.id), eggs })
  }

  found.sorted_by(each => (-each.gain, each.reserves, each.ids.size, each.ids[..]))
}

// Also counts what settled each row.
fn Game.model_plan(edit self, edit reached: Map<Text, Int>) -> List<Text> {
  trials = every_trial(@seen_carts())
  var lines = List<Text>()
  for order in @state.open_orders(@now) {
    var to_beat = 0
    for when in ["now", "later"] {
      found = candidates(trials, order, @purse("ann"), when == "later")
      best = found.first() else continue
      if best.gain == to_beat { reached.increment("later gains no more") }
      if best.gain <= to_beat { continue }
      to_beat = best.gain
      ids = best.ids.map(id => "{id}").join(" ")
      lines.push("{order.caterer.name} {when} {best.eggs} {best.reserves} {best.gain} {ids}")
      if found.get(1) is some(next) and next.gain == best.gain {
        by_size = if next.ids.size != best.ids.size { "size" } else { "number" }
        reached.increment(
          "{when} by {if next.reserves != best.reserves { "reserves" } else { by_size }}"
        )
      }
    }
  }

  lines
}

// The counts are few and small, so loads often tie.
fn Game.roll_in_any(edit self, edit rng: random.Rng) {
  fewest = 1 + rng.below(6)
  spread = if rng.chance(0.6) { 0 } else { rng.below(14) }
  @roll_in(FarmEggs(fewest), FarmEggs(fewest + spread), FarmEggs(fewest + rng.below(spread + 1)))
  for _ in 0..rng.below(4) {
    @attempt("ann", "pack {@state.last_cart_id} {2 + rng.below(11)}")
  }
}

fn random_market(edit rng: random.Rng) -> Game {
  var game = new_game([])
  for _ in 0..rng.below(7) {
    size = if rng.chance(0.6) { 1 } else { 2 + rng.below(7) }
    for _ in 0..size { game.roll_in_any(edit rng) }

    parts = game.state.auctions.all().keys()
    game.win_all("ann")
    if size > 1 { game.play("ann", "combine {terms.ids_text(parts)}") }
  }

  for _ in 0..rng.below(6) {
    game.roll_in_any(edit rng)
    game.attempt("ann", "bid {game.state.last_cart_id} {rng.below(40)}")
    game.now += 5s
  }

  // This gives one of her own carts a higher number than those on sale.
  if rng.chance(0.3) and game.state.carts_of("ann") is [first, second, ..] {
    game.attempt("ann", "combine {first} {second}")
  }

  for caterer in Caterer.all {
    closes = game.now + 5s * rng.below(24)
    if rng.chance(0.6) {
      game.state.orders.put(caterer.name, Order { caterer, closes })
    }
  }

  game.set_purse("ann", Coins(rng.below(80)))
  game
}

test "the plan agrees with a plain model" {
  var reached = Map<Text, Int>()
  for seed in 0..400 {
    var rng = random.new(seed)
    var game = random_market(edit rng)
    expect game.plan("ann") == game.model_plan(edit reached)
  }

  for tie in [
    "now by size", "now by number", "later by reserves", "later by size", "later by number",
  ] {
    expect (reached.get(tie) else 0) >= 5
  }

  expect (reached.get("later gains no more") else 0) >= 5
}

test "a trader who follows any row fills the trays, and gains at least what it showed" (seed: u32) {
  var rng = random.new(seed)
  market = random_market(edit rng)
  for row in rows(market.state, market.now, "ann") {
    var game = copy market
    (own, on_sale) = (game.state.carts_of("ann"), game.state.auctions.all().to_list())
    grocers_pay =
      row.load.carts.filter(id => own.has(id)).sum(id => 4 * game.state.cart(id).uncover())
    before = game.purse("ann") + game.state.held_for_bids("ann")

    // Lowering her own bids comes first, since that frees coins.
    for (id, auction) in on_sale.sorted_by(((_, auction)) => auction.bid_of("ann") is none) {
      if not row.load.carts.has(id) { continue }
      game.play("ann", "bid {id} {auction.reserve}")
    }

    for (id, auction) in on_sale {
      if row.load.carts.has(id) {
        _ = game.wait(auction.closes - game.now)
      } else if auction.bid_of("ann") is not none {
        game.play("ann", "retract {id}")
      }
    }

    // She needs time to hear that she has won, and to type.
    if row.when is :later { _ = game.wait(15s - 1ms) }

    var load = row.load.carts[0]
    if row.load.carts.size > 1 {
      game.play("ann", "combine {terms.ids_text(row.load.carts)}")
      load = game.state.last_cart_id
    }

    expect listed_totals(game.say("ann", "notebook {load}"))[0] == row.load.eggs
    expect game.say("ann", "deliver {load} {row.caterer.name}").ends_with("Every tray is full!")
    expect game.purse("ann") - before - grocers_pay >= row.load.gain
  }
}
