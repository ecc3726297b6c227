// Chooses the carts that make the best load for one size of tray. A yard has far too many sets of
// carts to try, so this is dynamic programming, over the eggs left over and the room in the load.
part knapsack_lemmas

import ./cart { Eggs, max_farm_carts }
import ./terms { CartId, Coins }

pub type FarmCarts = Int where 1 <= it <= max_farm_carts

// A cart whose possible totals all leave the same number over. `eggs` is the least of them.
pub data Part {
  id: CartId,
  farm_carts: FarmCarts,
  eggs: Eggs,
  gain: Int,
  // These are 0 for a cart that the trader owns.
  reserve: Coins,
  own_bid: Coins,
}

// Of two loads, the one whose parts are rated higher gains more, or gains the same with fewer
// carts. That's because a coin counts for more than all the carts in a load.
fn Part.rating(self) -> Int { @gain * (max_farm_carts + 1) - 1 }

// `layer[left_over][room]` is the top rating of any parts that have at most `room` farm carts, and
// that fill the trays when `left_over` eggs are added. It's none if no parts do.
type Layer = List<Ratings>
type Ratings = [Int?; max_farm_carts + 1]

pub type Knapsack {
  pub readonly tray: Int,
  pub readonly parts: List<Part>,  // highest number first
  layers: List<Layer>,             // `layers[n]` chooses among the first n parts
}
  claim @tray > 0 and are_layers(@layers, @parts, @tray)

// True if `chosen` is some of the parts, with none taken twice.
pub spec fn is_choice(chosen: [Part], parts: [Part]) -> Bool {
  (every part in chosen { parts.has(part) })
    and if parts.all_distinct(part => part.id) { chosen.all_distinct(part => part.id) }
}

// The parts that have one of these numbers.
pub spec fn among(parts: [Part], ids: [CartId]) -> [Part] { parts.filter(part => ids.has(part.id)) }

// True if the parts and some other eggs make a load that fills the trays, and isn't too large.
pub spec fn completes(parts: [Part], eggs: Int, farm_carts: Int, tray: Int) -> Bool {
  tray > 0
    and (eggs + parts.sum(part => part.eggs)) % tray == 0
    and farm_carts + parts.sum(part => part.farm_carts) <= 16
}

pub fn Knapsack.new(tray: Int, own: [Part]) -> Knapsack {
  require tray > 0
  claim result.tray == tray and is_permutation(result.parts, own)

  parts = own.sorted_by(part => -part.id)
  var layers: List<Layer> = [first_layer(tray)]
  for at, part in parts { layers.push(next_layer(layers[at], part)) }

  Knapsack { tray, parts, layers }
}

fn first_layer(tray: Int) -> Layer {
  require tray > 0
  claim is_first_layer(result, tray)

  List.filled_by(
    tray,
    left_over => [if left_over == 0 { some(0) } else { none }; max_farm_carts + 1],
  )
}

fn next_layer(layer: Layer, part: Part) -> Layer {
  claim is_next_layer(result, layer, part)

  List.filled_by(layer.size, left_over => {
    next_ratings(layer[left_over], layer[(left_over + part.eggs) % layer.size], part)
  })
}

// For each amount of room, it's best either to leave the part out or to add it to the rest.
fn next_ratings(without: Ratings, rests: Ratings, part: Part) -> Ratings {
  claim every room in 0..=max_farm_carts { is_better_of(result, without, rests, part, room) }

  var ratings = without
  for room in part.farm_carts..max_farm_carts + 1 {
    rest = rests[room - part.farm_carts] else continue
    rating = rest + part.rating()
    ratings[room] = max(without[room] else rating, rating)
  }

  ratings
}

// Returns the best parts to add to some eggs so that they fill the trays, or none if no parts do.
pub fn Knapsack.top_up(self, eggs: Int, farm_carts: Int) -> List<Part>? {
  require eggs >= 0, farm_carts >= 0
  claim if result is some(chosen) {
    is_choice(chosen, @parts) and completes(chosen, eggs, farm_carts, @tray)
  }

  claim every ids: [CartId] {
    if completes(among(@parts, ids), eggs, farm_carts, @tray) {
      result is some(chosen)
        and among(@parts, ids).sum(part => part.gain) <= chosen.sum(part => part.gain)
    }
  } by {
    none_gains_more(self, eggs, farm_carts, ids)
    if result is some(chosen) { rating_of(chosen) }
  }

  if farm_carts > max_farm_carts { return none }
  var left_over = eggs % @tray, room = max_farm_carts - farm_carts
  var wanted = try @layers[@parts.size][left_over][room]
  var chosen = List<Part>()
  spec top = wanted

  // The lowest number comes first, and is taken if any of the best loads has it. That settles ties.
  for at, part in reverse @parts {
    invariant 0 <= room <= max_farm_carts
      and 0 <= left_over < @tray
      and @layers[at][left_over][room] == wanted
    invariant left_over == (eggs + chosen.sum(each => each.eggs)) % @tray
    invariant room == max_farm_carts - farm_carts - chosen.sum(each => each.farm_carts)
    invariant top == wanted + chosen.sum(each => rated(each))
    invariant every each in chosen { @parts[at..].has(each) }

    if part.farm_carts > room { continue }
    with_part = (left_over + part.eggs) % @tray
    if @layers[at][with_part][room - part.farm_carts] == wanted - part.rating() {
      chosen.push(part)
      (left_over, room, wanted) = (with_part, room - part.farm_carts, wanted - part.rating())
    }
  }

  chosen
}
