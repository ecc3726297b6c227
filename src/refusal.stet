// Why the market refused a command. A refused command changes nothing, and no refusal depends on
// how many eggs a cart holds.
import ./cart
import ./terms { CartId, Coins, coins_text }
import ./traders

pub type Refusal =
  | unknown_command
  | usage(Text)
  | name_taken
  | market_full
  | too_poor(Coins)
  | no_such_cart
  | no_such_box
  | clue_held
  | clue_not_held
  | not_offering
  | no_offer
  | no_such_price
  | not_on_sale
  | below_reserve(Coins)
  | no_bid
  | yard_full
  | not_yours
  | same_cart
  | repeated_cart(CartId)
  | load_too_large
  | no_order
  | not_ruined
  | swept_lately

pub fn Refusal.message(self) -> Text {
  match self {
    :unknown_command => "There's no such command. Try `help`."
    :usage(form) => "Write it as `{form}`."
    :name_taken => "That name is taken."
    :market_full => "The market has no room for another trader."
    :too_poor(coins) => "You need {coins_text(coins)} for that."
    :no_such_cart => "There's no such cart. It may have left."
    :no_such_box => "Boxes hold {terms.smallest_box} to {terms.largest_box} eggs."
    :clue_held => "You already hold that clue."
    :clue_not_held => "You don't hold that clue."
    :not_offering => "You aren't offering that clue."
    :no_offer => "Nobody offers that clue at that price."
    :no_such_price => "A price is 1 to {coins_text(terms.max_price)}."
    :not_on_sale => "That cart isn't on sale."
    :below_reserve(coins) => "The least you can bid is {coins_text(coins)}."
    :no_bid => "You have no bid on that cart."
    :yard_full => "Your yard is full. Sell or combine some carts first."
    :not_yours => "That cart isn't yours."
    :same_cart => "That takes two different carts."
    :repeated_cart(id) => "Cart {id} is named twice."
    :load_too_large => "One load can be made of at most {cart.max_farm_carts} carts."
    :no_order => "No such caterer has an order open. Try `orders`."
    :not_ruined => "Sweeping is for traders with no carts, no bids and under {coins_text(traders.fresh_start_coins)}."
    :swept_lately => "The market is still clean from last time. Try later."
  }
}
