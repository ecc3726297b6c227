// The sale of one cart.
import server/store

pub type Auction { pub readonly closes: Moment }

pub Auction is store.Row

pub fn Auction.new(closes: Moment) -> Auction { Auction { closes } }

pub fn Auction.is_open(self, now: Moment) -> Bool { now < @closes }
