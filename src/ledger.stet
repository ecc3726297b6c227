// What each command and each auction may do to traders' property. These are terms for the claims in
// commands.stet, bidding.stet and day.stet. They repeat the prices on purpose, so that a slip in
// the code doesn't change them too. The caterers' trays and prices are shared with the code.
import ./auction { Auction, Bid }
import ./protocol { Command }
import ./stall { Offer }
import ./state { State }
import ./terms { BoxSize, CartId, Name }

pub spec fn purse(state: State, name: Name) -> Int { state.traders.row(name)?.coins else 0 }

pub spec fn score(state: State, name: Name) -> Int { state.traders.row(name)?.score else 0 }

pub spec fn bids_on(state: State, id: CartId) -> [Bid] { state.auctions.row(id)?.bids else [] }

pub spec fn staked(bids: [Bid], name: Name) -> Int {
  bids.filter(bid => bid.bidder == name).sum(bid => bid.coins)
}

pub spec fn is_owner(state: State, name: Name, id: CartId) -> Bool {
  state.owners.row(id)?.name == name
}

pub spec fn eggs_in(state: State, id: CartId) -> Int {
  if state.carts.row(id) is some(cart) { cart.count() } else { 0 }
}

pub spec fn may_bid(state: State, now: Moment, name: Name, id: CartId) -> Bool {
  state.auctions.row(id) is some(auction)
    and now < auction.closes
    and state.owners.rows_with(it => it.name, name).size() < 50
}

// False for a command that has to be refused, although the sender could pay for it.
pub spec fn is_fair(state: State, now: Moment, sender: Name, command: Command) -> Bool {
  match command {
    :bid(id, _) | :retract(id) => state.auctions.row(id) is some(auction) and now < auction.closes
    :deliver(_, caterer) => state.orders.row(caterer.name) is some(order) and now < order.closes
    :pack(id, _) => state.owners.row(id) is none or is_owner(state, sender, id)
    :sweep => purse(state, sender) < 500 and every id: CartId {
      not is_owner(state, sender, id) and every bid in bids_on(state, id) { bid.bidder != sender }
    }
    else => true
  }
}

// ## Coins and scores

// What a trader's purse gains when `sender`'s command is accepted.
spec fn gain(state: State, sender: Name, command: Command, name: Name) -> Int {
  if command is :buy(id, box, limit) {
    stall = state.stalls.row((id, box)) else return 0
    offer = stall.cheapest(limit) else return 0
    earned = if name == offer.seller { offer.price } else { 0 }
    return if name == sender { earned - offer.price } else { earned }
  }

  if name != sender { return 0 }
  match command {
    :pack(_, box) => -2 * box
    :bid(id, coins) => staked(bids_on(state, id), name) - coins
    :retract(id) => staked(bids_on(state, id), name)
    :sell(id) => 4 * eggs_in(state, id)
    :deliver(id, caterer) => eggs_in(state, id)
      * if eggs_in(state, id) % caterer.tray == 0 { caterer.price } else { 3 }
    :sweep => 500 - purse(state, name)
    :offer(..) | :withdraw(..) | :combine(..) | :buy(..) => 0
  }
}

pub spec fn has_right_purses(before: State, after: State, sender: Name, command: Command) -> Bool {
  every name: Name {
    purse(after, name) == purse(before, name) + gain(before, sender, command, name)
  }
}

// What the sender's score gains when their command is accepted: the eggs of a load that fills its
// trays.
spec fn points(state: State, command: Command) -> Int {
  :deliver(id, caterer) = command else return 0
  if eggs_in(state, id) % caterer.tray == 0 { eggs_in(state, id) } else { 0 }
}

pub spec fn has_right_scores(before: State, after: State, sender: Name, command: Command) -> Bool {
  every name: Name {
    score(after, name)
      == score(before, name) + if name == sender { points(before, command) } else { 0 }
  }
}

// ## Carts

// True if the command sells this cart, or tips it into another.
spec fn gives_up(command: Command, id: CartId) -> Bool {
  match command {
    :sell(cart) | :deliver(cart, _) => cart == id
    :combine(ids) => ids.has(id)
    else => false
  }
}

// True if the carts that are gone are just those that the sender owned and gave up, the rest have
// the owners that they had, and a new one is a load of the sender's.
pub spec fn has_right_carts(before: State, after: State, sender: Name, command: Command) -> Bool {
  every id: CartId {
    if gives_up(command, id) {
      is_owner(before, sender, id) and after.carts.row(id) is none
    } else if before.carts.row(id) is not none {
      after.carts.row(id) is not none and after.owners.row(id) == before.owners.row(id)
    } else if after.carts.row(id) is not none {
      command is :combine(..) and is_owner(after, sender, id)
    }
  }
}

// The bids on a cart, earliest first, once `sender`'s command is accepted.
spec fn bids_after(state: State, sender: Name, command: Command, id: CartId) -> [Bid] {
  others = bids_on(state, id).filter(bid => bid.bidder != sender)
  match command {
    :bid(cart, coins) if cart == id => others + [Bid { bidder: sender, coins }]
    :retract(cart) if cart == id => others
    else => bids_on(state, id)
  }
}

pub spec fn has_right_bids(before: State, after: State, sender: Name, command: Command) -> Bool {
  every id: CartId {
    bids_on(after, id) == bids_after(before, sender, command, id)
  }
}

pub spec fn has_same_sale_terms(before: State, after: State) -> Bool {
  every id: CartId {
    after.auctions.row(id)?.closes == before.auctions.row(id)?.closes
      and after.auctions.row(id)?.reserve == before.auctions.row(id)?.reserve
  }
}

// ## Clues

// True if each cart that's left is just as it was, unless the command pays for a clue about it.
pub spec fn has_no_unpaid_clues(before: State, after: State, command: Command) -> Bool {
  every id: CartId {
    spec is_paid_for = command is :pack(cart, _) | :buy(cart, _, _) and cart == id
    if before.carts.row(id) is some(was) and after.carts.row(id) is some(kept) {
      is_paid_for or identical(kept, was)
    }
  }
}

spec fn offers_of(state: State, id: CartId, box: BoxSize) -> [Offer] {
  state.stalls.row((id, box))?.offers else []
}

// True if `sender`'s command has changed just the offer that it names, among the carts that are
// left.
pub spec fn has_right_offers(before: State, after: State, sender: Name, command: Command) -> Bool {
  every id: CartId, box: BoxSize {
    spec offers = offers_of(before, id, box)
    spec others = offers.filter(offer => offer.seller != sender)
    after.carts.row(id) is none
      or offers_of(after, id, box) == match command {
        :offer(cart, size, price) if cart == id and size == box =>
          others + [Offer { seller: sender, price }]
        :withdraw(cart, size) if cart == id and size == box => others
        else => offers
      }
  }
}

// ## Auctions

// What a trader gets back when an auction ends: their bid, less the price if they won.
pub spec fn refund(auction: Auction, name: Name) -> Int {
  price = if auction.sale() is some(sale) and sale.winner == name { sale.price } else { 0 }
  staked(auction.bids, name) - price
}

pub spec fn refunds_due(auctions: [(CartId, Auction)], now: Moment, name: Name) -> Int {
  auctions.sum(((_, auction)) => if now >= auction.closes { refund(auction, name) } else { 0 })
}

// True if the auction is over, and the cart is its winner's, or has left if nobody bid.
pub spec fn is_settled(before: State, after: State, id: CartId, auction: Auction) -> Bool {
  after.auctions.row(id) is none
    and if auction.sale() is some(sale) {
      is_owner(after, sale.winner, id) and identical(after.carts.row(id), before.carts.row(id))
    } else {
      after.owners.row(id) is none and after.carts.row(id) is none
    }
}

pub spec fn is_untouched(before: State, after: State, id: CartId) -> Bool {
  identical(after.carts.row(id), before.carts.row(id))
    and identical(after.auctions.row(id), before.auctions.row(id))
    and identical(after.owners.row(id), before.owners.row(id))
}

// The next cart to leave has place 1. A cart whose time is up is out of the line.
pub spec fn place_in_line(state: State, now: Moment, id: CartId) -> Int {
  1 + state.auctions.entries().count(((other, auction)) => other < id and now < auction.closes)
}

// True if nothing has happened to the cart, except that its auction's end has moved to one pace
// away for each place in the line, if it was further off than that.
pub spec fn has_kept_place(
  before: State,
  after: State,
  now: Moment,
  pace: Duration,
  id: CartId,
) -> Bool {
  identical(after.carts.row(id), before.carts.row(id))
    and identical(after.owners.row(id), before.owners.row(id))
    and match (before.auctions.row(id), after.auctions.row(id)) {
      (some(was), some(auction)) => auction.bids == was.bids
        and auction.reserve == was.reserve
        and auction.closes == min(was.closes, now + pace * place_in_line(before, now, id))
      (none, none) => true
      else => false
    }
}

// True if the cart's auction has been settled if its time is up, and else nothing has happened to
// it.
pub spec fn is_settled_if_due(before: State, after: State, now: Moment, id: CartId) -> Bool {
  if before.auctions.row(id) is some(auction) and now >= auction.closes {
    is_settled(before, after, id, auction)
  } else {
    is_untouched(before, after, id)
  }
}
