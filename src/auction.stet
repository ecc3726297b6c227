// The sale of one cart. Bids are sealed, so they give no clue away. The winner pays only what it
// took to win, so a trader does best by bidding what the cart is worth to them.
import server/store
import ./refusal { Refusal }
import ./terms { Coins, Name, Price }

pub data Bid { bidder: Name, coins: Price }
pub data Sale { winner: Name, price: Coins }

pub type Auction {
  pub readonly closes: Moment,
  pub readonly reserve: Price,
  pub readonly bids: List<Bid> = [],  // earliest first
}
  claim every bid in @bids { bid.coins >= @reserve }

pub Auction is store.Row

pub fn Auction.new(closes: Moment, reserve: Price) -> Auction { Auction { closes, reserve } }

pub fn Auction.is_open(self, now: Moment) -> Bool { now < @closes }

pub fn Auction.close_by(edit self, latest: Moment) { @closes = min(@closes, latest) }

// The coins that are set aside for all of the bids.
pub fn Auction.held(self) -> Int { @bids.sum(bid => bid.coins) }

pub fn Auction.bid_of(self, name: Name) -> Price? {
  @bids.first_where(bid => bid.bidder == name)?.coins
}

// Removes a trader's bid, if there is one, and returns the coins to give back.
pub fn Auction.retract(edit self, name: Name) -> Coins {
  claim @bids == (old @bids).filter(bid => bid.bidder != name)
  claim result == (old self).held() - @held()

  coins = @bids.filter(bid => bid.bidder == name).sum(bid => bid.coins)
  @bids.retain(bid => bid.bidder != name)
  coins
}

// Replaces the trader's earlier bid, and returns the coins to give back for that.
pub fn Auction.place(edit self, bid: Bid) -> Coins {
  claim succeeds == (bid.coins >= old @reserve)
  claim if succeeds {
    @bids == (old @bids).filter(each => each.bidder != bid.bidder) + [bid]
  }

  if bid.coins < @reserve { fail Refusal.below_reserve(@reserve) }
  returned = @retract(bid.bidder)
  @bids.push(bid)
  returned
}

// The earliest of the highest bids wins. It pays the best rival bid, or the reserve if it has none.
pub fn Auction.sale(self) -> Sale? {
  claim (result is none) == @bids.is_empty()
  claim if result is some(sale) {
    // **Bids.** Nobody bid more than the winner, who pays no more than they bid.
    any won in @bids {
      won.bidder == sale.winner
        and sale.price <= won.coins
        and every bid in @bids { bid.coins <= won.coins }
    }
  }

  claim if result is some(sale) {
    spec rivals = @bids.filter(bid => bid.bidder != sale.winner)
    (every rival in rivals { rival.coins <= sale.price })
      and (sale.price == @reserve or any rival in rivals { rival.coins == sale.price })
  }

  // **Tied bids.** A bid wins if it beats all the earlier ones, and no later one beats it.
  claim every at, bid in @bids {
    if (every i in 0..at { @bids[i].coins < bid.coins })
        and every rival in @bids { rival.coins <= bid.coins } {
      result?.winner == bid.bidder
    }
  }

  best = try @bids.max_by(bid => bid.coins)
  runner_up = @bids.filter(bid => bid.bidder != best.bidder).max_by(bid => bid.coins)
  Sale { winner: best.bidder, price: runner_up?.coins else @reserve }
}
