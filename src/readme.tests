// Plays the games that README.md shows.
import server/scenarios { wait }
import ./cart { FarmEggs }
import ./caterers { Caterer }
import ./day
import ./fixtures { new_game }
import ./replies { listed_totals }
import ./scenes { play, send, with_server }

const readme: [u8] = embed "../README.md"

fn is_shown(text: Str) -> Bool {
  readme.contains(text.lines().map(line => "    {line}\n").join(""))
}

// The first game's lines, between joining and waiting.
const first_moves: List<Text> = ["market", "pack 4 7", "pack 4 9", "pack 4 11", "bid 4 2000"]

test "the first game goes as README.md says" {
  var game = new_game([])
  carts: List<(FarmEggs, FarmEggs, FarmEggs)> = [
    (117, 195, 193),
    (193, 458, 238),
    (46, 93, 58),
    (72, 142, 136),
    (46, 78, 50),
  ]
  for ahead, (fewest, most, eggs) in carts { game.roll_in(fewest, most, eggs, 29s + 45s * ahead) }
  for line in first_moves { expect is_shown("{line}\n{game.say("ann", line)}") }

  _ = game.wait(2m)
  expect is_shown(game.wait(44s))
  expect is_shown("sell 4\n{game.say("ann", "sell 4")}")
}

test "the first game works whichever carts a new market draws" {
  for _ in 0..1_000 {
    var game = new_game([])
    day.advance(edit game.state, game.now, 45s)
    for line in first_moves { game.play("ann", line) }

    expect listed_totals(game.say("ann", "notebook 4")).size == 1
    _ = game.wait(3m)
    game.play("ann", "sell 4")
  }
}

test "a player of the first game has three minutes to bid" with scenarios {
  with_server(() => {
    welcome = send("ann", "join ann").lines()
    expect readme.contains("join ann\n    {welcome[2].cut_last(' ').0} ") and is_shown(welcome[3])

    wait(178s)
    for line in first_moves { play("ann", line) }

    wait(3s)
    expect send("ann", "").contains("* Cart 4 goes to ann for ")
    play("ann", "sell 4")
  })
}

test "the sample game goes as README.md says" {
  var game = new_game([(28, 69, 53), (120, 268, 259), (30, 75, 60)])
  for caterer in [Caterer.bakery, :circus, :hospital, :wedding] { game.order(caterer) }
  game.skip_to_cart(9)

  for line in [
    "pack 1 5", "pack 1 7", "pack 2 12", "notebook 1 2", "pack 3 12", "plan", "bid 1 214",
    "bid 2 796", "bid 3 230", "wait", "plan", "combine 1 2 3", "deliver 10 wedding",
  ] {
    shown = if line == "wait" { game.wait(1m) } else { "{line}\n{game.say("ann", line)}" }
    expect is_shown(shown)
  }
}
