// Steps toward the proofs in privacy.stet. Each says that one value is the same in both markets.
part of privacy

proof fn same_auction(a: State, b: State, name: Name, id: CartId) {
  require markets_alike(a, b, name)
  claim match (a.auctions.row(id), b.auctions.row(id)) {
    (some(in_a), some(in_b)) =>
      auctions_alike(in_a, in_b, name) and in_a.bid_of(name) == in_b.bid_of(name)
    (none, none) => true
    else => false
  }

  if a.auctions.row(id) is some(in_a) and b.auctions.row(id) is some(in_b) {
    same_own_bid(in_a, in_b, name)
  }
}

proof fn same_totals(a: Cart, b: Cart, name: Name) {
  require notebook.look_alike(a, b, name)
  claim notebook.totals(a, name) == notebook.totals(b, name)

  notebook.uses_only_own_clues(a, b, name)
  same_members_sorted(notebook.totals(a, name), notebook.totals(b, name), (x, y) => x < y)
}

proof fn same_clue_lines(a: Cart, b: Cart, name: Name) {
  require carts_alike(a, b, name)
  claim pages.clue_lines(a, name) == pages.clue_lines(b, name)

  if a.origin is :combined(a1, a2) and b.origin is :combined(b1, b2) {
    same_clue_lines(a1, b1, name)
    same_clue_lines(a2, b2, name)
  }
}

proof fn same_own_bid(a: Auction, b: Auction, name: Name) {
  require auctions_alike(a, b, name)
  claim a.bid_of(name) == b.bid_of(name)
}

proof fn same_market_rows(a: State, b: State, now: Moment, name: Name) {
  require markets_alike(a, b, name)
  claim if listings.market_rows(a, now, name) returns x
      and listings.market_rows(b, now, name) returns y {
    x == y
  }

  spec (in_a, in_b) = (a.auctions.entries(), b.auctions.entries())
  prove every i in 0..in_a.size { in_a[i].1.bid_of(name) == in_b[i].1.bid_of(name) } by {
    same_own_bid(in_a[i].1, in_b[i].1, name)
  }

  all_same_totals(a, b, name)
}

proof fn all_same_totals(a: State, b: State, name: Name) {
  require markets_alike(a, b, name)
  claim every id: CartId {
    if a.carts.row(id) is some(in_a) and b.carts.row(id) is some(in_b) {
      notebook.totals(in_a, name) == notebook.totals(in_b, name)
    }
  } by {
    if a.carts.row(id) is some(in_a) and b.carts.row(id) is some(in_b) {
      same_totals(in_a, in_b, name)
    }
  }
}

proof fn same_stakes(a: State, b: State, name: Name) {
  require markets_alike(a, b, name)
  claim if a.held_for_bids(name) returns x and b.held_for_bids(name) returns y { x == y }

  spec (in_a, in_b) = (a.auctions.entries(), b.auctions.entries())
  prove every i in 0..in_a.size { in_a[i].1.bid_of(name) == in_b[i].1.bid_of(name) } by {
    same_own_bid(in_a[i].1, in_b[i].1, name)
  }
}

proof fn same_carts_of_interest(a: State, b: State, name: Name) {
  require markets_alike(a, b, name)
  claim a.carts_of_interest(name) == b.carts_of_interest(name)
}

proof fn same_page(a: State, b: State, now: Moment, name: Name, in_a: Cart, in_b: Cart) {
  require markets_alike(a, b, name), carts_alike(in_a, in_b, name)
  claim pages.page(a, now, name, in_a) == pages.page(b, now, name, in_b)

  same_totals(in_a, in_b, name)
  same_clue_lines(in_a, in_b, name)
}

proof fn same_pages(a: State, b: State, now: Moment, name: Name) {
  require markets_alike(a, b, name)
  claim every id: CartId {
    if a.carts.row(id) is some(in_a) and b.carts.row(id) is some(in_b) {
      pages.page(a, now, name, in_a) == pages.page(b, now, name, in_b)
    }
  } by {
    if a.carts.row(id) is some(in_a) and b.carts.row(id) is some(in_b) {
      same_page(a, b, now, name, in_a, in_b)
    }
  }
}

proof fn same_notebook(a: State, b: State, now: Moment, name: Name) {
  require markets_alike(a, b, name)
  claim if pages.whole_notebook(a, now, name) returns x
      and pages.whole_notebook(b, now, name) returns y {
    x == y
  }

  same_carts_of_interest(a, b, name)
  same_pages(a, b, now, name)
}

proof fn same_clue_rows(a: State, b: State, name: Name, id: CartId) {
  require markets_alike(a, b, name)
  claim if clue_table.rows_for_cart(a, name, id) returns x
      and clue_table.rows_for_cart(b, name, id) returns y {
    x == y
  }

  all_same_totals(a, b, name)
}

proof fn same_clue_table(a: State, b: State, now: Moment, name: Name, only: CartId?) {
  require markets_alike(a, b, name)
  claim if answer(a, now, name, :clues(only)) returns in_a
      and answer(b, now, name, :clues(only)) returns in_b {
    in_a == in_b
  }

  same_carts_of_interest(a, b, name)
  prove every id: CartId {
    if clue_table.rows_for_cart(a, name, id) returns x
        and clue_table.rows_for_cart(b, name, id) returns y {
      x == y
    }
  } by {
    same_clue_rows(a, b, name, id)
  }
}

proof fn same_totals_after_clue(a: Cart, b: Cart, name: Name) {
  require carts_alike(a, b, name)
  claim every told_a: Cart, told_b: Cart, clue: Clue {
    if told_a.only_told(a, name, clue) and told_b.only_told(b, name, clue) {
      notebook.totals(told_a, name) == notebook.totals(told_b, name)
    }
  } by {
    same_totals(told_a, told_b, name)
  }
}

proof fn same_purchase(a: State, b: State, now: Moment, name: Name, command: Command) {
  require markets_alike(a, b, name), command is :pack(..) | :buy(..)
  claim if reply(a, now, name, command) returns in_a and reply(b, now, name, command) returns in_b {
    in_a == in_b
      or (in_a is :replied(_) and in_b is :replied(_) and not earns_the_same(a, b, command))
  }

  if command is :pack(id, _) | :buy(id, _, _)
      and a.carts.row(id) is some(cart_a)
      and b.carts.row(id) is some(cart_b) {
    same_totals_after_clue(cart_a, cart_b, name)
  }
}

proof fn loads_alike(a: State, b: State, name: Name, ids: [CartId], in_a: Cart, in_b: Cart) {
  require markets_alike(a, b, name), loads.is_load_of(a, in_a, ids), loads.is_load_of(b, in_b, ids)
  claim carts_alike(in_a, in_b, name)

  if ids.size > 1 and in_a.origin is :combined(a1, _) and in_b.origin is :combined(b1, _) {
    loads_alike(a, b, name, ids[..ids.size - 1], a1, b1)
  }
}

proof fn same_combined(a: State, b: State, name: Name, ids: CartIds) {
  require markets_alike(a, b, name)
  claim loads.farm_carts(a, ids) == loads.farm_carts(b, ids)
  claim if loads.combined(a, ids) returns in_a and loads.combined(b, ids) returns in_b {
    carts_alike(in_a, in_b, name)
      and notebook.totals(in_a, name) == notebook.totals(in_b, name)
      and pages.clue_lines(in_a, name) == pages.clue_lines(in_b, name)
  }

  if loads.combined(a, ids) returns in_a and loads.combined(b, ids) returns in_b {
    loads_alike(a, b, name, ids, in_a, in_b)
    same_totals(in_a, in_b, name)
    same_clue_lines(in_a, in_b, name)
  }
}

proof fn same_tried_page(a: State, b: State, now: Moment, name: Name, ids: CartIds) {
  require markets_alike(a, b, name)
  claim if answer(a, now, name, :tried_load(ids)) returns in_a
      and answer(b, now, name, :tried_load(ids)) returns in_b {
    in_a == in_b
  }

  same_combined(a, b, name, ids)
}

proof fn same_load(a: State, b: State, now: Moment, name: Name, ids: CartIds) {
  require markets_alike(a, b, name)
  claim if reply(a, now, name, :combine(ids)) returns in_a
      and reply(b, now, name, :combine(ids)) returns in_b {
    in_a == in_b
  }

  same_combined(a, b, name, ids)
}

proof fn same_plan(a: State, b: State, now: Moment, name: Name) {
  require markets_alike(a, b, name)
  claim if plan.rows(a, now, name) returns x and plan.rows(b, now, name) returns y { x == y }

  same_survey(a, b, now, name)
}

proof fn same_survey(a: State, b: State, now: Moment, name: Name) {
  require markets_alike(a, b, name)
  claim if plan.survey(a, now, name) returns x and plan.survey(b, now, name) returns y {
    x.own == y.own and x.on_sale == y.on_sale and x.purse == y.purse
  }

  all_same_totals(a, b, name)
  prove every id: CartId {
    if plan.entry(a, name, id) returns x and plan.entry(b, name, id) returns y { x == y }
  } by {
    same_auction(a, b, name, id)
  }

  same_open_carts(a, b, now, name)
}

proof fn same_open_carts(a: State, b: State, now: Moment, name: Name) {
  require markets_alike(a, b, name)
  claim bidding.open_to(a, now, name) == bidding.open_to(b, now, name)

  prove every id: CartId {
    ledger.may_bid(a, now, name, id) == ledger.may_bid(b, now, name, id)
  }

  spec (x, y) = (bidding.open_to(a, now, name), bidding.open_to(b, now, name))
  prove every id in x { y.has(id) }
  prove every id in y { x.has(id) }
  same_members_sorted(x, y, (first, second) => first < second)
}

proof fn same_bidding(a: State, b: State, now: Moment, name: Name, command: Command) {
  require markets_alike(a, b, name), command is :bid(..) | :retract(_)
  claim if reply(a, now, name, command) returns in_a and reply(b, now, name, command) returns in_b {
    in_a == in_b
  }

  if command is :bid(id, _) | :retract(id) { same_auction(a, b, name, id) }
}

proof fn same_sale(a: State, b: State, now: Moment, name: Name, command: Command) {
  require markets_alike(a, b, name), command is :sell(_) | :deliver(..)
  claim if reply(a, now, name, command) returns in_a and reply(b, now, name, command) returns in_b {
    in_a == in_b
      or (in_a is :replied(_) and in_b is :replied(_) and not earns_the_same(a, b, command))
  }
}

proof fn same_offering(a: State, b: State, now: Moment, name: Name, command: Command) {
  require markets_alike(a, b, name), command is :offer(..) | :withdraw(..)
  claim if reply(a, now, name, command) returns in_a and reply(b, now, name, command) returns in_b {
    in_a == in_b
  }
}

proof fn same_sweep(a: State, b: State, now: Moment, name: Name) {
  require markets_alike(a, b, name)
  claim if reply(a, now, name, :sweep) returns in_a and reply(b, now, name, :sweep) returns in_b {
    in_a == in_b
  }

  same_stakes(a, b, name)
}
