// Getting clues, from a packer or from another trader.
import ./refusal { Refusal }
import ./stall { Offer, Stall }
import ./state { State }
import ./terms { BoxSize, CartId, coins_text, Name, Price }
import ./traders
import ./wording

// A larger box tells more, so it costs more.
fn packing_fee(box: BoxSize) -> terms.Coins { 2 * box }

pub fn pack(edit state: State, name: Name, id: CartId, box: BoxSize) -> Text {
  var cart = state.carts.get(id) else fail Refusal.no_such_cart
  if state.owners.get(id) is some(owner) and owner.name != name { fail Refusal.not_yours }
  if cart.clue_of(name, box) is not none { fail Refusal.clue_held }
  fee = packing_fee(box)
  traders.pay_town(edit state, name, fee)
  clue = cart.pack(name, box)
  state.carts.put(id, cart)
  "{wording.possible_totals(cart, name)}OK For {coins_text(fee)}, the packer whispers: "
    + "{wording.clue_text(clue)}."
}

// The offer stands until it's withdrawn or the cart is gone, and can be bought many times.
pub fn offer(edit state: State, name: Name, id: CartId, box: BoxSize, price: Price) -> Text {
  cart = state.carts.get(id) else fail Refusal.no_such_cart
  if cart.clue_of(name, box) is none { fail Refusal.clue_not_held }

  // A stall stays even when it's empty, so each is announced once and nobody can flood the news.
  if not state.stalls.has((id, box)) {
    state.news.announce("{name} offers cart {id} in boxes of {box}, for {coins_text(price)}.")
  }

  var stall = state.stalls.get((id, box)) else Stall.new()
  stall.add(Offer { seller: name, price })
  state.stalls.put((id, box), stall)
  "OK Your clue is on offer for {coins_text(price)}."
}

pub fn withdraw(edit state: State, name: Name, id: CartId, box: BoxSize) -> Text {
  var stall = state.stalls.get((id, box)) else fail Refusal.not_offering
  if stall.price_of(name) is none { fail Refusal.not_offering }
  stall.withdraw(name)
  state.stalls.put((id, box), stall)
  "OK Your offer is withdrawn."
}

// The buyer names a limit, since a seller may raise the price after the buyer has looked.
pub fn buy(edit state: State, name: Name, id: CartId, box: BoxSize, limit: Price) -> Text {
  var cart = state.carts.get(id) else fail Refusal.no_such_cart
  if cart.clue_of(name, box) is not none { fail Refusal.clue_held }
  Offer { seller, price } = state.stalls.get((id, box))?.cheapest(limit) else fail Refusal.no_offer
  traders.debit(edit state, name, price)
  traders.credit(edit state, seller, price)
  clue = cart.copy_clue(seller, name, box) else panic("a seller holds the clue on offer")
  state.carts.put(id, cart)
  state.news.tell(seller, "{name} pays you {coins_text(price)} for cart {id} in boxes of {box}.")
  "{wording.possible_totals(cart, name)}OK For {coins_text(price)}, {seller}'s certificate says: "
    + "{wording.clue_text(clue)}."
}
