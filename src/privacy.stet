// Proves that no reply gives away a cart's count, a rival's clues or a sealed bid. Each proof takes
// two markets that differ in any of those, and shows that a trader is told the same in both.
// Nothing calls this code.
import ./auction { Auction }
import ./cart { Cart }
import ./commands
import ./notebook
import ./protocol { Query }
import ./refusal { Refusal }
import ./state { State }
import ./terms { CartId, Name }
import ./views

// True if two carts differ only in their counts and in other traders' clues.
spec fn carts_alike(a: Cart, b: Cart, name: Name) -> Bool {
  claim if result { notebook.look_alike(a, b, name) }

  a.id == b.id
    and a.fewest == b.fewest
    and a.most == b.most
    and a.farm_carts == b.farm_carts
    and a.clues_of(name) == b.clues_of(name)
    and match (a.origin, b.origin) {
      (:farm, :farm) => true
      (:combined(a1, a2), :combined(b1, b2)) =>
        carts_alike(a1, b1, name) and carts_alike(a2, b2, name)
      else => false
    }
}

// True if two auctions differ only in who the rival bidders are, and what they bid.
spec fn auctions_alike(a: Auction, b: Auction, name: Name) -> Bool {
  a.closes == b.closes
    and a.reserve == b.reserve
    and a.bids.size == b.bids.size
    and a.bids.filter(bid => bid.bidder == name) == b.bids.filter(bid => bid.bidder == name)
}

// True if two markets differ only in what's hidden from this trader: the counts, and other traders'
// clues, bids and accounts.
spec fn markets_alike(a: State, b: State, name: Name) -> Bool {
  spec (a_auctions, b_auctions) = (a.auctions.entries(), b.auctions.entries())
  identical(a.traders.row(name), b.traders.row(name))
    and identical(a.owners, b.owners)
    and identical(a.stalls, b.stalls)
    and identical(a.orders, b.orders)
    and a.last_cart_id == b.last_cart_id
    and a_auctions.size == b_auctions.size
    and (every i in 0..a_auctions.size {
      a_auctions[i].0 == b_auctions[i].0 and auctions_alike(a_auctions[i].1, b_auctions[i].1, name)
    })
    and every id: CartId {
      match (a.carts.row(id), b.carts.row(id)) {
        (some(in_a), some(in_b)) => carts_alike(in_a, in_b, name)
        (none, none) => true
        else => false
      }
    }
}

type Outcome = replied(Text) | refused(Refusal)

fn answer(state: State, now: Moment, name: Name, query: Query) -> Outcome {
  :replied(commands.look(state, now, name, query) catch refusal { return :refused(refusal) })
}

pub proof fn looking_tells_nothing(a: State, b: State, now: Moment, name: Name, query: Query) {
  require markets_alike(a, b, name)
  require query is not :top or identical(a.traders, b.traders)
  claim if answer(a, now, name, query) returns in_a and answer(b, now, name, query) returns in_b {
    in_a == in_b
  }

  match query {
    :market => same_market_rows(a, b, now, name)
    :me => same_stakes(a, b, name)
    :notebook => same_notebook(a, b, now, name)
    :notebook_page(_) => same_pages(a, b, now, name)
    :clues(_) => same_carts_of_interest(a, b, name)
    else => {}
  }
}

proof fn same_totals(a: Cart, b: Cart, name: Name) {
  require carts_alike(a, b, name)
  claim notebook.totals(a, name) == notebook.totals(b, name)

  notebook.uses_only_own_clues(a, b, name)
  same_members_sorted(notebook.totals(a, name), notebook.totals(b, name), (x, y) => x < y)
}

proof fn same_clue_lines(a: Cart, b: Cart, name: Name) {
  require carts_alike(a, b, name)
  claim views.clue_lines(a, name) == views.clue_lines(b, name)

  if a.origin is :combined(a1, a2) and b.origin is :combined(b1, b2) {
    same_clue_lines(a1, b1, name)
    same_clue_lines(a2, b2, name)
  }
}

proof fn same_own_bid(a: Auction, b: Auction, name: Name) {
  require auctions_alike(a, b, name)
  claim a.bid_of(name) == b.bid_of(name)
}

proof fn same_market_rows(a: State, b: State, now: Moment, name: Name) {
  require markets_alike(a, b, name)
  claim if views.market_rows(a, now, name) returns x and views.market_rows(b, now, name) returns y {
    x == y
  }

  spec (in_a, in_b) = (a.auctions.entries(), b.auctions.entries())
  prove every i in 0..in_a.size { in_a[i].1.bid_of(name) == in_b[i].1.bid_of(name) } by {
    same_own_bid(in_a[i].1, in_b[i].1, name)
  }

  all_same_totals(a, b, name)
}

proof fn all_same_totals(a: State, b: State, name: Name) {
  require markets_alike(a, b, name)
  claim every id: CartId {
    if a.carts.row(id) is some(in_a) and b.carts.row(id) is some(in_b) {
      notebook.totals(in_a, name) == notebook.totals(in_b, name)
    }
  } by {
    if a.carts.row(id) is some(in_a) and b.carts.row(id) is some(in_b) {
      same_totals(in_a, in_b, name)
    }
  }
}

proof fn same_stakes(a: State, b: State, name: Name) {
  require markets_alike(a, b, name)
  claim if a.held_for_bids(name) returns x and b.held_for_bids(name) returns y { x == y }

  spec (in_a, in_b) = (a.auctions.entries(), b.auctions.entries())
  prove every i in 0..in_a.size { in_a[i].1.bid_of(name) == in_b[i].1.bid_of(name) } by {
    same_own_bid(in_a[i].1, in_b[i].1, name)
  }
}

proof fn same_carts_of_interest(a: State, b: State, name: Name) {
  require markets_alike(a, b, name)
  claim views.carts_of_interest(a, name) == views.carts_of_interest(b, name)
}

proof fn same_page(a: State, b: State, now: Moment, name: Name, in_a: Cart, in_b: Cart) {
  require markets_alike(a, b, name), carts_alike(in_a, in_b, name)
  claim views.page(a, now, name, in_a) == views.page(b, now, name, in_b)

  same_totals(in_a, in_b, name)
  same_clue_lines(in_a, in_b, name)
}

proof fn same_pages(a: State, b: State, now: Moment, name: Name) {
  require markets_alike(a, b, name)
  claim every id: CartId {
    if a.carts.row(id) is some(in_a) and b.carts.row(id) is some(in_b) {
      views.page(a, now, name, in_a) == views.page(b, now, name, in_b)
    }
  } by {
    if a.carts.row(id) is some(in_a) and b.carts.row(id) is some(in_b) {
      same_page(a, b, now, name, in_a, in_b)
    }
  }
}

proof fn same_notebook(a: State, b: State, now: Moment, name: Name) {
  require markets_alike(a, b, name)
  claim if views.whole_notebook(a, now, name) returns x
      and views.whole_notebook(b, now, name) returns y {
    x == y
  }

  same_carts_of_interest(a, b, name)
  same_pages(a, b, now, name)
}
