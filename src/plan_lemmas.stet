// Steps toward the proofs in plan_claims.stet.
part of plan

// ## A load's totals, from those of its carts

// True if all of the cart's possible totals leave the same number over.
spec fn is_steady(state: State, name: Name, id: CartId, tray: Int) -> Bool {
  tray > 0 and state.carts.row(id) is some(cart) and every total: Int {
    if could_hold(cart, name, total) { total % tray == least_total(state, name, id) % tray }
  }
}

proof fn least_is_least(state: State, name: Name, id: CartId, cart: Cart) {
  require identical(state.carts.row(id), some(cart))
  claim is_least(cart, name, least_total(state, name, id))

  notebook.true_count_is_listed(cart, name)
  spec range = range_list(cart.fewest, cart.most + 1)
  prove every total: Int {
    if could_hold(cart, name, total) { range[total - cart.fewest] == total }
  }
}

proof fn least_totals_add(state: State, name: Name, load: Cart, ids: [CartId]) {
  require loads.is_load_of(state, load, ids)
  claim 1 <= ids.sum(id => least_total(state, name, id)) <= load.most
  claim is_least(load, name, ids.sum(id => least_total(state, name, id)))

  if ids.size > 1 and load.origin is :combined(first, second) {
    least_totals_add(state, name, first, ids[..ids.size - 1])
    least_is_least(state, name, ids[ids.size - 1], second)
  } else {
    least_is_least(state, name, ids[0], load)
  }
}

proof fn steady_carts_add(
  state: State,
  name: Name,
  load: Cart,
  ids: [CartId],
  tray: Int,
  total: Int,
) {
  require loads.is_load_of(state, load, ids), could_hold(load, name, total), tray > 0
  require every id in ids { is_steady(state, name, id, tray) }
  claim total % tray == ids.sum(id => least_total(state, name, id)) % tray

  if ids.size > 1 and load.origin is :combined(first, second) {
    spec (earlier, last) = (ids[..ids.size - 1], ids[ids.size - 1])
    spec (least_first, least_second) =
      (earlier.sum(id => least_total(state, name, id)), least_total(state, name, last))
    least_totals_add(state, name, first, earlier)
    least_is_least(state, name, last, second)
    prove every share: Int {
      if could_hold(first, name, share) and could_hold(second, name, total - share) {
        total % tray == (least_first + least_second) % tray
      }
    } by {
      steady_carts_add(state, name, first, earlier, tray, share)
    }
  }
}

proof fn only_steady_carts_add(state: State, name: Name, load: Cart, ids: [CartId], tray: Int) {
  require loads.is_load_of(state, load, ids), tray > 0
  require every total: Int {
    if could_hold(load, name, total) {
      total % tray == ids.sum(id => least_total(state, name, id)) % tray
    }
  }

  claim every id in ids { is_steady(state, name, id, tray) }

  if ids.size > 1 and load.origin is :combined(first, second) {
    spec (earlier, last) = (ids[..ids.size - 1], ids[ids.size - 1])
    spec (least_first, least_second) =
      (earlier.sum(id => least_total(state, name, id)), least_total(state, name, last))
    least_totals_add(state, name, first, earlier)
    least_is_least(state, name, last, second)
    prove every share: Int {
      if could_hold(first, name, share) { share % tray == least_first % tray }
    } by {
      prove could_hold(load, name, share + least_second)
    }

    prove every share: Int {
      if could_hold(second, name, share) { share % tray == least_second % tray }
    } by {
      prove could_hold(load, name, least_first + share)
    }

    only_steady_carts_add(state, name, first, earlier, tray)
  }
}

// ## What the parts say of the market

// True if the entry says what the market does about its cart.
spec fn tells(state: State, name: Name, known: Entry) -> Bool {
  state.carts.row(known.id) is some(cart)
    and known.farm_carts == cart.farm_carts
    and (every total: Int { known.totals.has(total) == could_hold(cart, name, total) })
    and known.least == least_total(state, name, known.id)
    and known.sale?.closes == state.auctions.row(known.id)?.closes
    and (known.sale?.reserve else 0) == reserve(state, known.id)
    and (known.sale?.own_bid else 0) == own_bid(state, name, known.id)
}

spec fn is_survey(state: State, now: Moment, name: Name, known: Survey) -> Bool {
  known.purse == ledger.purse(state, name)
    and (every each in known.own {
      tells(state, name, each) and ledger.is_owner(state, name, each.id)
    })
    and (every each in known.on_sale {
      tells(state, name, each) and ledger.may_bid(state, now, name, each.id)
    })
    and known.own.all_distinct(each => each.id)
    and known.on_sale.all_distinct(each => each.id)
    and (every id: CartId {
      if ledger.is_owner(state, name, id) {
        any each in known.own { each.id == id }
      }
    })
    and every id: CartId {
      if ledger.may_bid(state, now, name, id) {
        any each in known.on_sale { each.id == id }
      }
    }
}

// True if the part is for a steady cart, and has that cart's figures.
spec fn describes(state: State, name: Name, caterer: Caterer, part: Part) -> Bool {
  is_steady(state, name, part.id, caterer.tray)
    and part.farm_carts == state.carts.row(part.id)?.farm_carts
    and part.eggs == least_total(state, name, part.id)
    and part.gain == cart_gain(state, name, caterer, part.id)
    and part.reserve == reserve(state, part.id)
    and part.own_bid == own_bid(state, name, part.id)
}

spec fn suits(state: State, name: Name, order: Order, id: CartId) -> Bool {
  is_steady(state, name, id, order.caterer.tray)
    and if state.auctions.row(id) is some(auction) { order.closes - auction.closes >= 15s }
}

proof fn part_is_right(state: State, name: Name, order: Order, known: Entry) {
  require tells(state, name, known)
  require ledger.is_owner(state, name, known.id) == (state.auctions.row(known.id) is none)
  claim (known.part_for(order) is not none) == suits(state, name, order, known.id)
  claim if known.part_for(order) is some(part) {
    part.id == known.id and describes(state, name, order.caterer, part)
  }
}

spec fn are_parts_of(
  state: State,
  name: Name,
  order: Order,
  parts: [Part],
  entries: [Entry],
) -> Bool {
  parts.all_distinct(part => part.id)
    and (every part in parts {
      describes(state, name, order.caterer, part)
        and suits(state, name, order, part.id)
        and any each in entries { each.id == part.id }
    })
    and every each in entries {
      if suits(state, name, order, each.id) {
        any part in parts { part.id == each.id }
      }
    }
}

proof fn parts_are_right(state: State, name: Name, order: Order, entries: [Entry]) {
  require entries.all_distinct(each => each.id)
  require every each in entries {
    tells(state, name, each)
      and ledger.is_owner(state, name, each.id) == (state.auctions.row(each.id) is none)
  }

  claim if parts_for(entries, order) returns parts {
    are_parts_of(state, name, order, parts, entries)
  }

  prove every each in entries {
    (each.part_for(order) is not none) == suits(state, name, order, each.id)
      and if each.part_for(order) is some(part) {
        part.id == each.id and describes(state, name, order.caterer, part)
      }
  } by {
    part_is_right(state, name, order, each)
  }
}

// True if these are the parts for just the carts that could go in a sure load for the order.
spec fn is_stock(
  state: State,
  now: Moment,
  name: Name,
  order: Order,
  own: [Part],
  on_sale: [Part],
) -> Bool {
  own.all_distinct(part => part.id)
    and on_sale.all_distinct(part => part.id)
    and (every part in own {
      describes(state, name, order.caterer, part)
        and ledger.is_owner(state, name, part.id)
        and part.reserve == 0
        and part.own_bid == 0
    })
    and (every part in on_sale {
      describes(state, name, order.caterer, part)
        and can_buy_for(state, now, name, order, part.id)
        and not ledger.is_owner(state, name, part.id)
    })
    and every id: CartId {
      if is_steady(state, name, id, order.caterer.tray) {
        (not ledger.is_owner(state, name, id) or any part in own { part.id == id })
          and (not can_buy_for(state, now, name, order, id)
            or any part in on_sale { part.id == id })
      }
    }
}

proof fn stock_is_right(
  state: State,
  now: Moment,
  name: Name,
  order: Order,
  known: Survey,
  own: [Part],
) {
  require has_one_place_each(state), is_survey(state, now, name, known)
  claim if parts_for(known.own, order) returns unsorted
      and parts_for(known.on_sale, order) returns on_sale
      and is_permutation(own, unsorted) {
    is_stock(state, now, name, order, own, on_sale)
  }

  parts_are_right(state, name, order, known.own)
  parts_are_right(state, name, order, known.on_sale)
}

proof fn same_sums(state: State, name: Name, caterer: Caterer, parts: [Part], ids: [CartId]) {
  require is_permutation(ids, parts.map(part => part.id))
  require every part in parts { describes(state, name, caterer, part) }
  claim parts.sum(part => part.farm_carts) == loads.farm_carts(state, ids)
  claim parts.sum(part => part.eggs) == ids.sum(id => least_total(state, name, id))
  claim parts.sum(part => part.gain) == gain(state, name, caterer, ids)
  claim parts.sum(part => part.reserve) == ids.sum(id => reserve(state, id))
  claim parts.sum(part => part.own_bid) == ids.sum(id => own_bid(state, name, id))
}

// ## The search

spec fn is_affordable(bought: [Part], purse: Int) -> Bool {
  bought.sum(part => part.reserve) <= purse + bought.sum(part => part.own_bid)
}

// True if the load is the bought parts, topped up from the knapsack.
spec fn is_built(load: Load, own: Knapsack, added: [Part], bought: [Part]) -> Bool {
  parts = added + bought
  is_choice(added, own.parts)
    and completes(parts, 0, 0, own.tray)
    and is_permutation(load.carts, parts.map(part => part.id))
    and load.eggs == parts.sum(part => part.eggs)
    and load.reserves == parts.sum(part => part.reserve)
    and load.gain == parts.sum(part => part.gain)
}

// True if the load gains as much as any that has these numbers and the bought parts.
spec fn is_unbeaten(found: Load?, own: Knapsack, bought: [Part], ids: [CartId]) -> Bool {
  parts = among(own.parts, ids) + bought
  if completes(parts, 0, 0, own.tray) {
    found is some(load) and parts.sum(part => part.gain) <= load.gain
  }
}

// True if the load is built from some choice of carts on sale that the trader can afford.
spec fn is_found(load: Load, when: When, own: Knapsack, on_sale: [Part], purse: Int) -> Bool {
  any added: [Part], bought: [Part] {
    is_built(load, own, added, bought)
      and is_choice(bought, on_sale)
      and is_affordable(bought, purse)
      and bought.is_empty() == (when is :now)
  }
}

// True if a row gains as much as the parts with these numbers, should they make a load that counts.
spec fn is_matched(
  planned: [Row],
  own: Knapsack,
  on_sale: [Part],
  purse: Int,
  ids: [CartId],
) -> Bool {
  bought = among(on_sale, ids)
  parts = among(own.parts, ids) + bought
  if completes(parts, 0, 0, own.tray)
      and is_affordable(bought, purse)
      and parts.sum(part => part.gain) > 0 {
    any row in planned {
      parts.sum(part => part.gain) <= row.load.gain and (row.when is :now or not bought.is_empty())
    }
  }
}

proof fn choice_is_found(load: Load, own: Knapsack, on_sale: [Part], purse: Int, bought: [Part]) {
  require any added: [Part] { is_built(load, own, added, bought) }
  require is_choice(bought, on_sale), is_affordable(bought, purse)
  claim is_found(load, if bought.is_empty() { :now } else { :later }, own, on_sale, purse)
}

proof fn built_row_is_right(
  state: State,
  now: Moment,
  name: Name,
  order: Order,
  own: Knapsack,
  on_sale: [Part],
  row: Row,
  added: [Part],
  bought: [Part],
) {
  require is_stock(state, now, name, order, own.parts, on_sale), own.tray == order.caterer.tray
  require row.caterer == order.caterer, not row.load.carts.is_empty()
  require is_built(row.load, own, added, bought), is_choice(bought, on_sale)
  require is_affordable(bought, ledger.purse(state, name)), bought.is_empty() == (row.when is :now)
  claim is_right(state, now, name, order, row)

  spec (ids, parts) = (row.load.carts, added + bought)
  prove every part in parts {
    describes(state, name, order.caterer, part) and ids.has(part.id)
  }

  prove every id in ids {
    any part in parts { part.id == id }
  }

  same_sums(state, name, order.caterer, parts, ids)
  prove parts.all_distinct(part => part.id)
  prove parts.map(part => part.id).all_distinct(id => id)
  prove ids.all_distinct(id => id)
  prove added.sum(part => part.reserve) == 0 and added.sum(part => part.own_bid) == 0
  prove is_allowed(state, now, name, order, ids)
  prove if not bought.is_empty() { ids.has(bought[0].id) }
  prove (row.when is :now) == are_all_own(state, name, ids)
  prove every id in ids { is_steady(state, name, id, own.tray) }
  prove every load: Cart {
    if loads.is_load_of(state, load, ids) {
      is_sure(load, name, order.caterer)
        and load.count() % own.tray == 0
        and is_least(load, name, row.load.eggs)
    }
  } by {
    least_totals_add(state, name, load, ids)
    notebook.true_count_is_listed(load, name)
    prove every total: Int {
      if could_hold(load, name, total) { total % own.tray == 0 }
    } by {
      steady_carts_add(state, name, load, ids, own.tray, total)
    }
  }
}

proof fn same_numbers(parts: [Part], ids: [CartId]) {
  require parts.all_distinct(part => part.id), ids.all_distinct(id => id)
  require every part in parts { ids.has(part.id) }
  require every id in ids {
    any part in parts { part.id == id }
  }

  claim is_permutation(ids, parts.map(part => part.id))

  spec numbers = parts.map(part => part.id)
  prove numbers.all_distinct(id => id)
}

proof fn sure_load_is_searched(
  state: State,
  now: Moment,
  name: Name,
  order: Order,
  own: [Part],
  on_sale: [Part],
  ids: [CartId],
  load: Cart,
) {
  require is_stock(state, now, name, order, own, on_sale), is_allowed(state, now, name, order, ids)
  require loads.is_load_of(state, load, ids), is_sure(load, name, order.caterer)
  claim completes(among(own, ids) + among(on_sale, ids), 0, 0, order.caterer.tray)
  claim is_affordable(among(on_sale, ids), ledger.purse(state, name))
  claim (among(own, ids) + among(on_sale, ids)).sum(part => part.gain)
    == gain(state, name, order.caterer, ids)
  claim if are_all_own(state, name, ids) {
    among(on_sale, ids).is_empty() and gain(state, name, order.caterer, ids) > 0
  }

  spec (added, bought) = (among(own, ids), among(on_sale, ids))
  spec parts = added + bought
  least_totals_add(state, name, load, ids)
  only_steady_carts_add(state, name, load, ids, order.caterer.tray)
  prove every part in parts {
    describes(state, name, order.caterer, part) and ids.has(part.id)
  }

  prove every id in ids {
    any part in parts { part.id == id }
  }

  prove added.all_distinct(part => part.id) and bought.all_distinct(part => part.id)
  prove parts.all_distinct(part => part.id)
  same_numbers(parts, ids)
  same_sums(state, name, order.caterer, parts, ids)
  prove added.sum(part => part.reserve) == 0 and added.sum(part => part.own_bid) == 0
  prove every part in added { part.gain >= 1 }
}

proof fn order_rows_are_right(state: State, now: Moment, name: Name, order: Order, known: Survey) {
  require has_one_place_each(state), is_survey(state, now, name, known)
  claim if known.rows_for(order) returns planned {
    every row in planned { is_right(state, now, name, order, row) }
  }

  if known.rows_for(order) returns planned
      and parts_for(known.own, order) returns unsorted
      and Knapsack(order.caterer.tray, unsorted) returns own
      and parts_for(known.on_sale, order) returns on_sale {
    stock_is_right(state, now, name, order, known, own.parts)
    prove every row in planned { is_right(state, now, name, order, row) } by {
      prove every added: [Part], bought: [Part] {
        if is_built(row.load, own, added, bought)
            and is_choice(bought, on_sale)
            and is_affordable(bought, known.purse)
            and bought.is_empty() == (row.when is :now) {
          is_right(state, now, name, order, row)
        }
      } by {
        built_row_is_right(state, now, name, order, own, on_sale, row, added, bought)
      }
    }
  }
}
