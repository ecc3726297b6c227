// The offers to sell one clue: what one cart leaves over in boxes of one size.
import server/store
import ./terms { Name, Price }

pub data Offer { seller: Name, price: Price }
pub type Stall { pub readonly offers: List<Offer> = [] }  // earliest first

pub Stall is store.Row

pub fn Stall.new() -> Stall { Stall {} }

pub fn Stall.price_of(self, seller: Name) -> Price? {
  @offers.first_where(offer => offer.seller == seller)?.price
}

pub fn Stall.withdraw(edit self, seller: Name) {
  claim @offers == (old @offers).filter(offer => offer.seller != seller)

  @offers.retain(offer => offer.seller != seller)
}

// Replaces the seller's earlier offer.
pub fn Stall.add(edit self, offer: Offer) {
  claim @offers == (old @offers).filter(each => each.seller != offer.seller) + [offer]

  @withdraw(offer.seller)
  @offers.push(offer)
}

// Returns the earliest of the cheapest offers, unless it costs more than the limit.
pub fn Stall.cheapest(self, limit: Price = terms.max_price) -> Offer? {
  // **Clue prices.** A buyer gets the best price, and never one over their limit.
  claim (result is none) == every offer in @offers { offer.price > limit }
  claim if result is some(best) {
    @offers.has(best)
      and best.price <= limit
      and every offer in @offers { best.price <= offer.price }
  }

  // **Tied offers.** An offer is chosen if it undercuts all the earlier ones, and no later one
  // undercuts it.
  claim every at, offer in @offers {
    if offer.price <= limit
        and (every i in 0..at { @offers[i].price > offer.price })
        and every rival in @offers { rival.price >= offer.price } {
      result == offer
    }
  }

  best = try @offers.min_by(offer => offer.price)
  if best.price <= limit { best } else { none }
}
