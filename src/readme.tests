import ./caterers { Caterer }
import ./fixtures { new_game }

const readme: [u8] = embed "../README.md"

test "the sample game goes as README.md says" {
  var game = new_game([(28, 69, 53), (120, 268, 259), (30, 75, 60)])
  for caterer in [Caterer.bakery, :circus, :hospital, :wedding] { game.order(caterer) }
  game.skip_to_cart(9)

  for line in [
    "pack 1 5", "pack 1 7", "pack 2 12", "notebook 1 2", "pack 3 12", "plan", "bid 1 214",
    "bid 2 796", "bid 3 230", "wait", "plan", "combine 1 2 3", "deliver 10 wedding",
  ] {
    shown = if line == "wait" { game.wait(1m) } else { "{line}\n{game.say("ann", line)}" }
    expect readme.contains(shown.lines().map(each => "    {each}\n").join(""))
  }
}
