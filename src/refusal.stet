// Why the market refused a command. A refused command changes nothing, and no refusal depends on
// how many eggs a cart holds.
import ./terms { Coins, coins_text }

pub type Refusal =
  | unknown_command
  | usage(Text)
  | name_taken
  | market_full
  | too_poor(Coins)
  | no_such_cart
  | no_such_box
  | clue_held

pub fn Refusal.message(self) -> Text {
  match self {
    :unknown_command => "There's no such command. Try `help`."
    :usage(form) => "Write it as `{form}`."
    :name_taken => "That name is taken."
    :market_full => "The market has no room for another trader."
    :too_poor(coins) => "You need {coins_text(coins)} for that."
    :no_such_cart => "There's no such cart. It may have left."
    :no_such_box => "Boxes hold {terms.smallest_box} to {terms.largest_box} eggs."
    :clue_held => "You already hold that clue."
  }
}
