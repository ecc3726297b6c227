// Why the market refused a command. A refused command changes nothing, and no refusal depends on
// how many eggs a cart holds.

pub type Refusal = unknown_command | usage(Text) | name_taken | market_full

pub fn Refusal.message(self) -> Text {
  match self {
    :unknown_command => "There's no such command. Try `help`."
    :usage(form) => "Write it as `{form}`."
    :name_taken => "That name is taken."
    :market_full => "The market has no room for another trader."
  }
}
