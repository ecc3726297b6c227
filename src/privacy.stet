// Proves that no reply gives away a cart's count, a rival's clues or a sealed bid. Each proof takes
// two markets that differ in any of those, and shows that a trader is told the same in both.
// Nothing calls this code.
part privacy_lemmas

import ./auction { Auction }
import ./bidding
import ./cart { Cart, Clue }
import ./clue_table
import ./commands
import ./day
import ./ledger { eggs_in }
import ./listings
import ./loads
import ./notebook
import ./pages
import ./plan
import ./protocol { Command, Query }
import ./refusal { Refusal }
import ./state { State }
import ./terms { CartId, CartIds, Name }

// True if two carts differ only in their counts and in other traders' clues.
spec fn carts_alike(a: Cart, b: Cart, name: Name) -> Bool {
  notebook.look_alike(a, b, name) and labeled_alike(a, b)
}

// True if two carts, and their parts, agree on the public facts that totals don't depend on.
spec fn labeled_alike(a: Cart, b: Cart) -> Bool {
  a.id == b.id
    and a.farm_carts == b.farm_carts
    and if a.origin is :combined(a1, a2) and b.origin is :combined(b1, b2) {
      labeled_alike(a1, b1) and labeled_alike(a2, b2)
    }
}

// True if two auctions differ only in who the rival bidders are, and what they bid.
spec fn auctions_alike(a: Auction, b: Auction, name: Name) -> Bool {
  a.closes == b.closes
    and a.reserve == b.reserve
    and a.bids.size == b.bids.size
    and a.bids.filter(bid => bid.bidder == name) == b.bids.filter(bid => bid.bidder == name)
}

// True if two markets differ only in what's hidden from this trader: the counts, and other traders'
// clues, bids and accounts.
spec fn markets_alike(a: State, b: State, name: Name) -> Bool {
  spec (a_auctions, b_auctions) = (a.auctions.entries(), b.auctions.entries())
  identical(a.traders.row(name), b.traders.row(name))
    and identical(a.owners, b.owners)
    and identical(a.stalls, b.stalls)
    and identical(a.orders, b.orders)
    and a.last_cart_id == b.last_cart_id
    and a_auctions.size == b_auctions.size
    and (every i in 0..a_auctions.size {
      a_auctions[i].0 == b_auctions[i].0 and auctions_alike(a_auctions[i].1, b_auctions[i].1, name)
    })
    and every id: CartId {
      match (a.carts.row(id), b.carts.row(id)) {
        (some(in_a), some(in_b)) => carts_alike(in_a, in_b, name)
        (none, none) => true
        else => false
      }
    }
}

type Outcome = replied(Text) | refused(Refusal)

fn answer(state: State, now: Moment, name: Name, query: Query) -> Outcome {
  :replied(commands.look(state, now, name, query) catch refusal { return :refused(refusal) })
}

// **Covered views.** No view, and no refusal of one, tells anything that's hidden. `top` is the
// only one that reads other traders' accounts, so for that one they have to be the same.
pub proof fn looking_tells_nothing(a: State, b: State, now: Moment, name: Name, query: Query) {
  require markets_alike(a, b, name)
  require query is not :top or identical(a.traders, b.traders)
  claim if answer(a, now, name, query) returns in_a and answer(b, now, name, query) returns in_b {
    in_a == in_b
  }

  match query {
    :market => same_market_rows(a, b, now, name)
    :me => same_stakes(a, b, name)
    :notebook => same_notebook(a, b, now, name)
    :notebook_page(_) => same_pages(a, b, now, name)
    :tried_load(ids) => same_tried_page(a, b, now, name, ids)
    :plan => same_plan(a, b, now, name)
    :clues(only) => same_clue_table(a, b, now, name, only)
    else => {}
  }
}

fn reply(state: State, now: Moment, name: Name, command: Command) -> Outcome {
  var draft = copy state

  // allow(lost-edit): Only the reply matters here.
  :replied(commands.run(edit draft, now, name, command) catch refusal { return :refused(refusal) })
}

// True if the markets agree on what the command is meant to tell: the remainder that's paid for, or
// the count of a cart that leaves the game.
spec fn earns_the_same(a: State, b: State, command: Command) -> Bool {
  match command {
    :pack(id, box) | :buy(id, box, _) => eggs_in(a, id) % box == eggs_in(b, id) % box
    :sell(id) | :deliver(id, _) => eggs_in(a, id) == eggs_in(b, id)
    else => true
  }
}

// **Covered commands.** A refusal tells nothing that's hidden, and nor does a reply, beyond what
// the command is meant to tell.
pub proof fn acting_tells_no_more(a: State, b: State, now: Moment, name: Name, command: Command) {
  require markets_alike(a, b, name)
  claim if reply(a, now, name, command) returns in_a and reply(b, now, name, command) returns in_b {
    in_a == in_b
      or (in_a is :replied(_) and in_b is :replied(_) and not earns_the_same(a, b, command))
  }

  match command {
    :pack(..) | :buy(..) => same_purchase(a, b, now, name, command)
    :combine(ids) => same_load(a, b, now, name, ids)
    :bid(..) | :retract(_) => same_bidding(a, b, now, name, command)
    :sell(_) | :deliver(..) => same_sale(a, b, now, name, command)
    :offer(..) | :withdraw(..) => same_offering(a, b, now, name, command)
    :sweep => same_sweep(a, b, now, name)
  }
}

// ## What a change tells everyone else

// True if two markets have the same news, orders, scores and terms of sale. What a command does to
// the rest that's public is claimed exactly, in commands.stet.
spec fn show_the_same(a: State, b: State) -> Bool {
  identical(a.news, b.news)
    and identical(a.orders, b.orders)
    and a.last_cart_id == b.last_cart_id
    and (every name: Name { ledger.score(a, name) == ledger.score(b, name) })
    and every id: CartId {
      a.auctions.row(id)?.closes == b.auctions.row(id)?.closes
        and a.auctions.row(id)?.reserve == b.auctions.row(id)?.reserve
    }
}

fn after_command(state: State, now: Moment, name: Name, command: Command) -> State? {
  var draft = copy state
  _ = commands.run(edit draft, now, name, command) catch _ { return none }
  draft
}

// **Covered news.** What a command makes public doesn't depend on what its sender bid, on anyone's
// clues, or on the count of a cart that stays in the game.
pub proof fn commands_publish_nothing(
  a: State,
  b: State,
  now: Moment,
  name: Name,
  in_a: Command,
  in_b: Command,
) {
  require show_the_same(a, b), identical(a.stalls, b.stalls)
  require in_a == in_b or (in_a is :bid(id, _) and in_b is :bid(same_id, _) and id == same_id)
  require if in_a is :sell(id) | :deliver(id, _) { eggs_in(a, id) == eggs_in(b, id) }
  claim if after_command(a, now, name, in_a) returns some(next_a)
      and after_command(b, now, name, in_b) returns some(next_b) {
    show_the_same(next_a, next_b)
  } by {
    cases in_a
  }
}

fn after_arrival(state: State, cart: Cart, closes: Moment) -> State {
  var draft = copy state
  day.roll_in(edit draft, cart, closes)
  draft
}

// A new cart's announcement and reserve don't depend on its count.
pub proof fn arrivals_publish_only_the_range(state: State, a: Cart, b: Cart, closes: Moment) {
  require a.id == b.id, a.fewest == b.fewest, a.most == b.most
  claim if after_arrival(state, a, closes) returns next_a
      and after_arrival(state, b, closes) returns next_b {
    show_the_same(next_a, next_b)
  }
}
