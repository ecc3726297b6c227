// Bidding for carts. A bid's coins leave the purse at once, so a winner can always pay.
import ./auction { Auction, Bid }
import ./ledger
import ./refusal { Refusal }
import ./state { Owner, State }
import ./terms { CartId, coins_text, Name, Price }
import ./traders

const max_owned_carts = 50

fn has_full_yard(state: State, name: Name) -> Bool { state.carts_of(name).size >= max_owned_carts }

// Returns the carts that this trader may bid on.
pub fn open_to(state: State, now: Moment, name: Name) -> List<CartId> {
  claim result.strictly_sorted((a, b) => a < b)
  claim every id: CartId { result.has(id) == ledger.may_bid(state, now, name, id) }

  if has_full_yard(state, name) { return [] }
  state.auctions.all().keys().filter(id => state.auctions.get(id)?.is_open(now) == true)
}

// The clock decides, so a bid is late even if the cart hasn't been sent off yet.
fn open_auction(state: State, now: Moment, id: CartId) -> Auction {
  auction = state.auctions.get(id) else fail Refusal.not_on_sale
  if not auction.is_open(now) { fail Refusal.not_on_sale }
  auction
}

pub fn bid(edit state: State, now: Moment, name: Name, id: CartId, coins: Price) -> Text {
  var auction = open_auction(state, now, id)
  if has_full_yard(state, name) { fail Refusal.yard_full }
  traders.credit(edit state, name, auction.place(Bid { bidder: name, coins }))
  traders.debit(edit state, name, coins)
  state.auctions.put(id, auction)
  "OK Your sealed bid on cart {id} is {coins_text(coins)}."
}

pub fn retract(edit state: State, now: Moment, name: Name, id: CartId) -> Text {
  var auction = open_auction(state, now, id)
  if auction.bid_of(name) is none { fail Refusal.no_bid }
  coins = auction.retract(name)
  traders.credit(edit state, name, coins)
  state.auctions.put(id, auction)
  "OK You take back {coins_text(coins)}."
}

// Hands the cart to the winner, still covered, or sends it away if nobody bid.
pub fn settle(edit state: State, id: CartId, auction: Auction) {
  claim every name: Name {
    ledger.purse(state, name) == ledger.purse(old state, name) + ledger.refund(auction, name)
  }

  claim every name: Name { ledger.purse(state, name) >= ledger.purse(old state, name) }
  claim state.keeps_keys_of(old state)
  claim ledger.is_settled(old state, state, id, auction)
  claim every other: CartId { other == id or ledger.is_untouched(old state, state, other) }

  // Everyone hears just the winner and the price, or the count of a cart that has left.
  claim if auction.sale() is some(sale) {
    identical(
      state.news,
      (old state).news.followed_by("Cart {id} goes to {sale.winner} for {coins_text(sale.price)}."),
    )
  } else {
    identical(
      state.news,
      (old state).news.followed_by(
        "Cart {id} leaves unsold. It held {ledger.eggs_in(old state, id)} eggs."
      ),
    )
  }

  state.auctions.remove(id)
  for done, bid in auction.bids {
    invariant every name: Name {
      ledger.purse(state, name)
        == ledger.purse(old state, name) + ledger.staked(auction.bids[..done], name)
    }

    invariant state.keeps_keys_of(old state)

    traders.credit(edit state, bid.bidder, bid.coins)
  }

  sale = auction.sale() else {
    eggs = state.remove_cart(id).uncover()
    return state.news.announce("Cart {id} leaves unsold. It held {eggs} eggs.")
  }

  traders.pay_town(edit state, sale.winner, sale.price) catch _ {
    panic("the winner's bid, which was just returned, covers the price")
  }

  state.owners.insert(id, Owner { name: sale.winner })
  state.news.announce("Cart {id} goes to {sale.winner} for {coins_text(sale.price)}.")
}
