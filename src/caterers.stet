// The caterers, and what they pay.
import ./cart { Eggs }
import ./terms { Coins, grocer_price }

// For an egg in a load that doesn't fill the trays. It's less than the grocer pays, so that
// guessing is a loss on average.
pub const ragged_price = 3

// `price` is for an egg in a load that fills the trays exactly. No packer has boxes as large as the
// last three trays, so those take two clues together.
pub table Caterer | tray: Int | price: Int {
  bakery          | 6         | 5
  school          | 8         | 6
  hotel           | 9         | 6
  diner           | 10        | 6
  wedding         | 12        | 7
  hospital        | 14        | 7
  palace          | 15        | 8
  circus          | 20        | 9
}

pub fn Caterer.is_filled_by(self, eggs: Int) -> Bool { eggs % @tray == 0 }

pub fn Caterer.payment(self, eggs: Eggs) -> Coins {
  // **Caterers.** A caterer beats the grocer exactly when no egg is left over.
  claim (result > grocer_price * eggs) == (eggs % @tray == 0)
  claim result == eggs * if eggs % @tray == 0 { @price } else { ragged_price }

  eggs * if @is_filled_by(eggs) { @price } else { ragged_price }
}

test "delivering blind pays less than the grocer, on average" {
  for caterer in Caterer.all {
    loads = List.filled_by(840, i => Eggs(i + 1))
    expect loads.sum(eggs => caterer.payment(eggs)) < loads.sum(eggs => grocer_price * eggs)
  }
}
