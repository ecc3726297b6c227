// What the layers hold, and why no parts are rated higher than they say.
part of knapsack

spec fn rated(part: Part) -> Int { 17 * part.gain - 1 }

spec fn is_first_layer(layer: [Ratings], tray: Int) -> Bool {
  layer.size == tray and every left_over in 0..tray, room in 0..=16 {
    if left_over == 0 { layer[left_over][room] == 0 } else { layer[left_over][room] is none }
  }
}

spec fn is_better_of(
  ratings: Ratings,
  without: Ratings,
  rests: Ratings,
  part: Part,
  room: Int,
) -> Bool {
  0 <= room <= 16
    and if part.farm_carts <= room and rests[room - part.farm_carts] is some(rest) {
      ratings[room] is some(top)
        and top == max(without[room] else (rest + rated(part)), rest + rated(part))
    } else {
      ratings[room] == without[room]
    }
}

spec fn is_next_layer(next: [Ratings], layer: [Ratings], part: Part) -> Bool {
  next.size == layer.size and every left_over in 0..layer.size, room in 0..=16 {
    is_better_of(
      next[left_over],
      layer[left_over],
      layer[(left_over + part.eggs) % layer.size],
      part,
      room,
    )
  }
}

spec fn are_layers(layers: [Layer], parts: [Part], tray: Int) -> Bool {
  layers.size == parts.size + 1
    and (every layer in layers { layer.size == tray })
    and is_first_layer(layers[0], tray)
    and every n in 0..parts.size { is_next_layer(layers[n + 1], layers[n], parts[n]) }
}

proof fn remainders_add(a: Int, b: Int, tray: Int) {
  require a >= 0, b >= 0, tray > 0
  claim (a % tray + b) % tray == (a + b) % tray
}

proof fn rating_of(parts: [Part]) {
  claim parts.sum(part => rated(part)) == 17 * parts.sum(part => part.gain) - parts.size
  claim parts.size <= parts.sum(part => part.farm_carts)
}

proof fn none_is_rated_higher(sack: Knapsack, n: Int, eggs: Int, farm_carts: Int, ids: [CartId]) {
  require 0 <= n <= sack.parts.size, eggs >= 0, 0 <= farm_carts
  require completes(among(sack.parts[..n], ids), eggs, farm_carts, sack.tray)
  claim farm_carts <= 16
    and sack.layers[n][eggs % sack.tray][16 - farm_carts] is some(top)
    and among(sack.parts[..n], ids).sum(part => rated(part)) <= top

  if n > 0 {
    spec last = sack.parts[n - 1]
    spec earlier = among(sack.parts[..n - 1], ids)
    prove is_next_layer(sack.layers[n], sack.layers[n - 1], last)
    if ids.has(last.id) {
      prove among(sack.parts[..n], ids) == earlier + [last]
      remainders_add(eggs, last.eggs, sack.tray)
      none_is_rated_higher(sack, n - 1, eggs + last.eggs, farm_carts + last.farm_carts, ids)
    } else {
      prove among(sack.parts[..n], ids) == earlier
      none_is_rated_higher(sack, n - 1, eggs, farm_carts, ids)
    }
  }
}

proof fn none_gains_more(sack: Knapsack, eggs: Int, farm_carts: Int, ids: [CartId]) {
  require eggs >= 0, farm_carts >= 0
  require completes(among(sack.parts, ids), eggs, farm_carts, sack.tray)
  claim farm_carts <= 16
    and sack.layers[sack.parts.size][eggs % sack.tray][16 - farm_carts] is some(top)
    and 17 * among(sack.parts, ids).sum(part => part.gain) - 16 <= top

  none_is_rated_higher(sack, sack.parts.size, eggs, farm_carts, ids)
  rating_of(among(sack.parts, ids))
}
