// Plays one game in two markets that differ only in what's hidden from Ann and Cy, and has those
// two try every command on every cart along the way.
import random
import ./cart { FarmEggs }
import ./fixtures { Game, new_game }
import ./terms { Name }
import ./traders

// The two markets' counts are a multiple of 60 apart, so these boxes can't tell them apart.
const blind_boxes = [2, 3, 4, 5, 6, 10, 12]

data Markets { first: Game, second: Game }

fn two_markets(edit rng: random.Rng) -> Markets {
  counts = List.filled_by(5, _ => 20 + rng.below(60))
  var markets = Markets {
    first: new_game(counts.map(eggs => (20, 199, FarmEggs(eggs)))),
    second: new_game(counts.map(eggs => (20, 199, FarmEggs(eggs + 60 * (1 + rng.below(2)))))),
  }

  markets.first.order(:school)
  markets.second.order(:school)

  // Bob is on the list of the best traders, which mustn't show what his bids leave in his purse.
  traders.add_score(edit markets.first.state, "bob", 24)
  traders.add_score(edit markets.second.state, "bob", 24)

  // Bob holds different clues in each.
  for id in 1..=5 {
    markets.first.play("bob", "pack {id} 7")
    markets.second.play("bob", "pack {id} {8 + rng.below(2)}")
  }

  markets
}

// Makes a move that has to succeed in both markets.
fn Markets.play(edit self, name: Name, line: Str) {
  @first.play(name, line)
  @second.play(name, line)
}

fn every_line(box: Int) -> List<Text> {
  var lines: List<Text> = [
    "help", "market", "orders", "notebook", "clues", "me", "top", "sweep", "plan",
  ]
  for id in 1..=7 {
    for verb in ["notebook", "clues", "retract", "sell"] { lines.push("{verb} {id}") }
    for caterer in ["school", "bakery"] { lines.push("deliver {id} {caterer}") }
    for coins in [437, 438, 650, 9_000] { lines.push("bid {id} {coins}") }
    for other in 1..=7 {
      lines.extend(["combine {id} {other}", "combine {id} {other} 4", "notebook {id} {other} 4"])
    }

    for size in [box, 7, 11] {
      lines.extend(["pack {id} {size}", "withdraw {id} {size}", "offer {id} {size} 9"])
      for limit in [1, 9] { lines.push("buy {id} {size} {limit}") }
    }
  }

  lines
}

// True if the line, when it's accepted, rightly tells something that differs between the markets.
fn earns_a_secret(line: Str) -> Bool {
  match line.words().list() {
    ["sell" | "deliver", ..] => true
    ["pack" | "buy", _, box, ..] => not blind_boxes.any(blind => "{blind}" == box)
    else => false
  }
}

// Tries each line on a copy of the markets, and notes the refusals that were seen.
fn Markets.expect_alike(self, box: Int, edit refusals: Set<Text>) {
  for name in [Name("ann"), Name("cy")] {
    for line in every_line(box) {
      var trial = copy self
      reply = trial.first.say(name, line)
      other_reply = trial.second.say(name, line)
      if reply.starts_with("NO") {
        refusals.add(reply)
      } else if earns_a_secret(line) {
        expect not other_reply.starts_with("NO")
        continue
      }

      expect reply == other_reply
      expect trial.first.state.news.since(0, name) == trial.second.state.news.since(0, name)
      expect trial.first.purse(name) == trial.second.purse(name)
    }
  }
}

test "no reply or news gives away a count, a rival's clue or a sealed bid" {
  var refusals = Set<Text>()
  for seed, box in blind_boxes {
    var rng = random.new(seed)
    var markets = two_markets(edit rng)
    for id in 1..=4 { markets.play("ann", "pack {id} {box}") }
    for line in ["offer 1 {box} 9", "offer 3 {box} 9"] { markets.play("ann", line) }
    for line in ["pack 3 11", "offer 3 11 9"] { markets.play("bob", line) }

    markets.play("cy", "buy 1 {box} 9")
    for line in ["bid 1 500", "bid 2 500", "bid 4 500"] { markets.play("ann", line) }

    // Bob's sealed bid is on either side of the 650 that the others try.
    markets.first.play("bob", "bid 3 600")
    markets.second.play("bob", "bid 3 700")
    markets.play("bob", "bid 5 500")
    markets.expect_alike(box, edit refusals)

    expect markets.first.wait(1m) == markets.second.wait(1m)
    markets.expect_alike(box, edit refusals)

    markets.play("ann", "combine 1 2")
    markets.play("ann", "pack 6 {blind_boxes[rng.below(blind_boxes.size)]}")
    markets.expect_alike(box, edit refusals)

    markets.play("bob", "combine 3 5")
    for name in [Name("ann"), Name("cy")] {
      markets.first.set_purse(name, 5)
      markets.second.set_purse(name, 5)
    }

    markets.expect_alike(box, edit refusals)
  }

  // The lines have to meet each refusal that a small market can give.
  for start in [
    "You need",
    "There's no such cart",
    "You already hold",
    "You don't hold",
    "You aren't offering",
    "Nobody offers",
    "That cart isn't on sale",
    "The least you can bid",
    "You have no bid",
    "That cart isn't yours",
    "That takes two",
    "Cart 4 is named twice",
    "No such caterer",
    "Sweeping is for",
  ] {
    expect refusals.any(refusal => refusal.starts_with("NO {start}"))
  }
}
