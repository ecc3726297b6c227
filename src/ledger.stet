// What each command and each auction may do to traders' property. These are terms for the claims in
// commands.stet, bidding.stet and day.stet. They repeat the prices on purpose, so that a slip in
// the code doesn't change them too.
import ./auction { Bid }
import ./protocol { Command }
import ./stall { Offer }
import ./state { State }
import ./terms { BoxSize, CartId, Name }

pub spec fn purse(state: State, name: Name) -> Int { state.traders.row(name)?.coins else 0 }

pub spec fn bids_on(state: State, id: CartId) -> [Bid] { state.auctions.row(id)?.bids else [] }

pub spec fn staked(bids: [Bid], name: Name) -> Int {
  bids.filter(bid => bid.bidder == name).sum(bid => bid.coins)
}

pub spec fn is_owner(state: State, name: Name, id: CartId) -> Bool {
  state.owners.row(id)?.name == name
}

spec fn eggs_in(state: State, id: CartId) -> Int {
  if state.carts.row(id) is some(cart) { cart.count() } else { 0 }
}

// What a trader's purse gains when `sender`'s command is accepted.
pub spec fn gain(state: State, sender: Name, command: Command, name: Name) -> Int {
  if command is :buy(id, box, limit) {
    stall = state.stalls.row((id, box)) else return 0
    offer = stall.cheapest(limit) else return 0
    earned = if name == offer.seller { offer.price } else { 0 }
    return if name == sender { earned - offer.price } else { earned }
  }

  if name != sender { return 0 }
  match command {
    :pack(_, box) => -2 * box
    :bid(id, coins) => staked(bids_on(state, id), name) - coins
    :retract(id) => staked(bids_on(state, id), name)
    :sell(id) => 4 * eggs_in(state, id)
    :deliver(id, caterer) => eggs_in(state, id)
      * if eggs_in(state, id) % caterer.tray == 0 { caterer.price } else { 3 }
    :sweep => 500 - purse(state, name)
    :offer(..) | :withdraw(..) | :combine(..) | :buy(..) => 0
  }
}

// True if the command sells this cart, or tips it into another.
pub spec fn gives_up(command: Command, id: CartId) -> Bool {
  match command {
    :sell(cart) | :deliver(cart, _) => cart == id
    :combine(first, second) => first == id or second == id
    else => false
  }
}

// The bids on a cart, earliest first, once `sender`'s command is accepted.
pub spec fn bids_after(state: State, sender: Name, command: Command, id: CartId) -> [Bid] {
  others = bids_on(state, id).filter(bid => bid.bidder != sender)
  match command {
    :bid(cart, coins) if cart == id => others + [Bid { bidder: sender, coins }]
    :retract(cart) if cart == id => others
    else => bids_on(state, id)
  }
}

spec fn offers_of(state: State, id: CartId, box: BoxSize) -> [Offer] {
  state.stalls.row((id, box))?.offers else []
}

// The offers of a clue, earliest first, once `sender`'s command is accepted.
pub spec fn has_right_offers(before: State, after: State, sender: Name, command: Command) -> Bool {
  every id: CartId, box: BoxSize {
    spec offers = offers_of(before, id, box)
    spec others = offers.filter(offer => offer.seller != sender)
    after.carts.row(id) is none
      or offers_of(after, id, box) == match command {
        :offer(cart, size, price) if cart == id and size == box =>
          others + [Offer { seller: sender, price }]
        :withdraw(cart, size) if cart == id and size == box => others
        else => offers
      }
  }
}
