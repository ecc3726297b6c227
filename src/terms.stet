// The names and amounts that the whole market uses. Each one's range is part of its type, so it's
// checked once, where it's read from a player or from the disk.

pub const smallest_box = 2
pub const largest_box = 12
pub const max_price = 1_000_000
pub const grocer_price = 4  // for an egg

pub type BoxSize = Int where smallest_box <= it <= largest_box
pub type CartId = Int
pub type CartIds = List<CartId> where it.size >= 2  // the carts that are named for one load
pub type Coins = Int where 0 <= it
pub type Price = Int where 1 <= it <= max_price
pub type Name = Text where is_name(it)

// Everyone sees a name, so it mustn't be able to pass for anything else.
fn is_name(text: Str) -> Bool {
  1 <= text.size <= 16 and text.bytes.all(c => c is 'a'..='z' | '0'..='9')
}

pub fn coins_text(coins: Int) -> Text { coins.with_noun("coin", "coins") }
pub fn eggs_text(eggs: Int) -> Text { eggs.with_noun("egg", "eggs") }
pub fn ids_text(ids: [CartId]) -> Text { ids.map(id => "{id}").join(" ") }
