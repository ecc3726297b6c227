// Steps toward the claim on deadlines in day.stet.
part of day

// While every auction is running, the line is just the table's order.
proof fn place_is_position(state: State, now: Moment, at: Int) {
  require 0 <= at < state.auctions.entries().size
  require every (_, auction) in state.auctions.entries() { now < auction.closes }
  claim ledger.place_in_line(state, now, state.auctions.entries()[at].0) == at + 1
}

// Settling the auctions whose time is up changes no cart's place.
proof fn settling_keeps_places(before: State, after: State, now: Moment) {
  require every id: CartId { ledger.is_settled_if_due(before, after, now, id) }
  claim every id: CartId {
    ledger.place_in_line(after, now, id) == ledger.place_in_line(before, now, id)
  } by {
    same_members_sorted(
      before.auctions.entries().filter(((other, auction)) => other < id and now < auction.closes),
      after.auctions.entries().filter(((other, auction)) => other < id and now < auction.closes),
      (a, b) => a.0 < b.0,
    )
  }
}
