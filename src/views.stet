// The commands that only look.
import unicode
import ./state { State }

fn time_left(now: Moment, end: Moment) -> Text {
  seconds = max((end - now).ms().ceil_div(1_000), 0)
  "{seconds / 60}:{(seconds % 60).zero_pad(2)}"
}

pub fn market(state: State, now: Moment) -> Text {
  var rows: List<List<Text>> = [["CART", "EGGS", "LEAVES IN"]]
  for (id, auction) in state.auctions.all().to_list() {
    cart = state.cart(id)
    rows.push(["{id}", "{cart.fewest}-{cart.most}", time_left(now, auction.closes)])
  }

  "{unicode.format_table(rows, [])}OK"
}
