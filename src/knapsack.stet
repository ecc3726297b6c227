// Chooses the carts that make the best load for one size of tray. A yard has far too many sets of
// carts to try, so this is dynamic programming, over the eggs left over and the room in the load.
import ./cart { Eggs, max_farm_carts }
import ./terms { CartId, Coins }

pub type FarmCarts = Int where 1 <= it <= max_farm_carts

// A cart whose possible totals all leave the same number over. `eggs` is the least of them.
pub data Part {
  id: CartId,
  farm_carts: FarmCarts,
  eggs: Eggs,
  gain: Int,
  // These are 0 for a cart that the trader owns.
  reserve: Coins,
  own_bid: Coins,
}

// Of two loads, the one whose parts are rated higher gains more, or gains the same with fewer
// carts. That's because a coin counts for more than all the carts in a load.
fn Part.rating(self) -> Int { @gain * (max_farm_carts + 1) - 1 }

// `layer[left_over][room]` is the top rating of any parts that have at most `room` farm carts, and
// that fill the trays when `left_over` eggs are added. It's none if no parts do.
type Layer = List<[Int?; max_farm_carts + 1]>

pub type Knapsack {
  tray: Int,
  parts: List<Part>,    // highest number first
  layers: List<Layer>,  // `layers[n]` chooses among the first n parts
}

pub fn Knapsack.new(tray: Int, own: [Part]) -> Knapsack {
  require tray > 0

  parts = own.sorted_by(part => -part.id)
  var layers: List<Layer> = [first_layer(tray)]
  for at, part in parts { layers.push(next_layer(layers[at], part)) }

  Knapsack { tray, parts, layers }
}

fn first_layer(tray: Int) -> Layer {
  List.filled_by(
    tray,
    left_over => [if left_over == 0 { some(0) } else { none }; max_farm_carts + 1],
  )
}

fn next_layer(layer: Layer, part: Part) -> Layer {
  var next = copy layer
  for left_over, edit ratings in next {
    rests = layer[(left_over + part.eggs) % layer.size]
    for room in part.farm_carts..max_farm_carts + 1 {
      rest = rests[room - part.farm_carts] else continue
      rating = rest + part.rating()
      ratings[room] = max(ratings[room] else rating, rating)
    }
  }

  next
}

// Returns the best parts to add to some eggs so that they fill the trays, or none if no parts do.
pub fn Knapsack.top_up(self, eggs: Int, farm_carts: Int) -> List<Part>? {
  require eggs >= 0, farm_carts >= 0

  if farm_carts > max_farm_carts { return none }
  var left_over = eggs % @tray, room = max_farm_carts - farm_carts
  var wanted = try @layers[@parts.size][left_over][room]
  var chosen = List<Part>()

  // The lowest number comes first, and is taken if any of the best loads has it. That settles ties.
  for at, part in reverse @parts {
    if part.farm_carts > room { continue }
    with_part = (left_over + part.eggs) % @tray
    if @layers[at][with_part][room - part.farm_carts] == wanted - part.rating() {
      chosen.push(part)
      (left_over, room, wanted) = (with_part, room - part.farm_carts, wanted - part.rating())
    }
  }

  chosen
}
