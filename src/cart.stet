// A covered cart, and the certified clues that traders hold about it. The count is private to this
// module, and only a packer can make a new clue.
import server/store
import ./terms { BoxSize, CartId, Name }

// These two bound the work of writing a notebook and the size of a saved cart.
pub const max_farm_carts = 16
const max_farm_eggs = 1_000

pub type FarmEggs = Int where 1 <= it <= max_farm_eggs
pub type Eggs = Int where 1 <= it <= max_farm_carts * max_farm_eggs

// When the cart's eggs were packed in boxes of this size, that many were left over.
pub data Clue { box: BoxSize, left_over: Int }

// A combined cart keeps both of its parts, with every clue that anyone had about them.
pub type Origin = farm | combined(Cart, Cart)

pub type Cart {
  pub readonly id: CartId,
  // Everyone can see that the count is in this range.
  pub readonly fewest: Eggs,
  pub readonly most: Eggs,
  pub readonly origin: Origin = :farm,
  pub readonly farm_carts: Int = 1,  // how many were tipped together to make this one
  eggs: Eggs,
  clues: Map<Name, List<Clue>> = Map(),
}
  // **True clues.** Every certified remainder is true of the cart it names.
  claim every _, held in @clues {
    every clue in held { @eggs % clue.box == clue.left_over }
  }
  claim @fewest <= @eggs <= @most
  claim 1 <= @farm_carts <= max_farm_carts and @most <= @farm_carts * max_farm_eggs
  claim if @origin is :combined(first, second) {
    @eggs == first.eggs + second.eggs
      and @fewest == first.fewest + second.fewest
      and @most == first.most + second.most
  }

pub Cart is store.Row

// The true count, for claims. Running code can't call this.
pub spec fn Cart.count(self) -> Int { @eggs }

pub fn Cart.from_farm(id: CartId, fewest: FarmEggs, most: FarmEggs, eggs: FarmEggs) -> Cart {
  require fewest <= eggs <= most
  claim result.count() == eggs and every name: Name { result.clues_of(name).is_empty() }

  Cart { id, fewest, most, eggs }
}

// Returns a trader's clues about this cart as a whole, leaving out those about its parts.
pub fn Cart.clues_of(self, name: Name) -> List<Clue> {
  claim every clue in result { @count() % clue.box == clue.left_over }

  @clues.get(name) else []
}

pub fn Cart.clue_of(self, name: Name, box: BoxSize) -> Clue? {
  @clues_of(name).first_where(clue => clue.box == box)
}

spec fn Cart.is_same_but_for_clues(self, other: Cart) -> Bool {
  @id == other.id
    and @count() == other.count()
    and @fewest == other.fewest
    and @most == other.most
    and identical(@origin, other.origin)
}

// True if this is the same cart at a later time, when traders may hold more clues about it.
pub spec fn Cart.continues(self, before: Cart) -> Bool {
  @is_same_but_for_clues(before)
    and every name: Name { before.clues_of(name).is_prefix_of(@clues_of(name)) }
}

// True if the cart is as it was, except that this one trader has gained this one clue.
pub spec fn Cart.only_told(self, before: Cart, name: Name, clue: Clue) -> Bool {
  @is_same_but_for_clues(before)
    and @clues_of(name) == before.clues_of(name) + [clue]
    and every other: Name {
      if other != name { @clues_of(other) == before.clues_of(other) }
    }
}

// A packer tries the cart in boxes of one size, and tells one trader what was left over.
pub fn Cart.pack(edit self, name: Name, box: BoxSize) -> Clue {
  claim result.box == box and result.left_over == @count() % box
  claim @only_told(old self, name, result)

  clue = Clue { box, left_over: @eggs % box }
  @clues[name] = @clues_of(name) + [clue]
  clue
}

// Gives the buyer a copy of the seller's clue. Returns none if the seller doesn't hold it.
pub fn Cart.copy_clue(edit self, seller: Name, buyer: Name, box: BoxSize) -> Clue? {
  claim result == (old self).clue_of(seller, box)
  claim if result is some(clue) {
    @only_told(old self, buyer, clue)
  } else {
    identical(self, old self)
  }

  clue = try @clue_of(seller, box)
  @clues[buyer] = @clues_of(buyer) + [clue]
  clue
}

// Returns none if the two are made of too many farm carts already.
pub fn combine(id: CartId, take first: Cart, take second: Cart) -> Cart? {
  claim (result is none) == (first.farm_carts + second.farm_carts > max_farm_carts)

  // **Combining.** The eggs add up exactly, and both parts are kept just as they were.
  claim if result is some(cart) {
    cart.count() == first.count() + second.count()
      and identical(cart.origin, :combined(first, second))
      and every name: Name { cart.clues_of(name).is_empty() }
  }

  farm_carts = first.farm_carts + second.farm_carts
  if farm_carts > max_farm_carts { return none }
  Cart {
    id,
    fewest: first.fewest + second.fewest,
    most: first.most + second.most,
    origin: :combined(first, second),
    farm_carts,
    eggs: first.eggs + second.eggs,
  }
}

// Takes the cover off and counts the eggs. This is only for a cart that's leaving the game.
pub fn Cart.uncover(take self) -> Eggs {
  claim result == (old self).count()

  @eggs
}
