// Getting clues.
import ./refusal { Refusal }
import ./state { State }
import ./terms { BoxSize, CartId, coins_text, Name }
import ./traders
import ./views

// A larger box tells more, so it costs more.
fn packing_fee(box: BoxSize) -> terms.Coins { 2 * box }

pub fn pack(edit state: State, name: Name, id: CartId, box: BoxSize) -> Text {
  var cart = state.carts.get(id) else fail Refusal.no_such_cart
  if state.owners.get(id) is some(owner) and owner.name != name { fail Refusal.not_yours }
  if cart.clue_of(name, box) is not none { fail Refusal.clue_held }
  fee = packing_fee(box)
  traders.pay_town(edit state, name, fee)
  clue = cart.pack(name, box)
  state.carts.put(id, cart)
  "{views.possible_totals(cart, name)}OK For {coins_text(fee)}, the packer whispers: "
    + "{views.clue_text(clue)}."
}
