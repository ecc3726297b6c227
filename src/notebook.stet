// Works out which totals a cart could hold, as far as one trader knows.
import ./cart { Cart, Clue }
import ./terms { BoxSize, CartId, Name }

// What it means for a total to be consistent with a trader's clues.
pub spec fn could_hold(cart: Cart, name: Name, total: Int) -> Bool {
  claim if result { cart.fewest <= total <= cart.most }

  (every clue in cart.clues_of(name) { total % clue.box == clue.left_over }) and match cart.origin {
    :farm => cart.fewest <= total <= cart.most
    :combined(first, second) => any share: Int {
      could_hold(first, name, share) and could_hold(second, name, total - share)
    }
  }
}

pub fn totals(cart: Cart, name: Name) -> List<Int> {
  // **Notebooks.** It lists exactly the totals that are consistent with this trader's clues.
  claim every total: Int { result.has(total) == could_hold(cart, name, total) }
  claim every i in 1..result.size { result[i - 1] < result[i] }

  is_reachable = match cart.origin {
    :farm => List.filled(cart.most + 1, true)
    :combined(first, second) => mark_sums(totals(first, name), totals(second, name), cart.most)
  }

  clues = cart.clues_of(name)
  var possible = List<Int>()
  for total in cart.fewest..cart.most + 1 {
    invariant every listed: Int {
      possible.has(listed) == (listed < total and could_hold(cart, name, listed))
    }

    if is_reachable[total] and clues.all(clue => total % clue.box == clue.left_over) {
      possible.push(total)
    }
  }

  possible
}

// Marks each number up to `most` that's one of `firsts` plus one of `seconds`.
fn mark_sums(firsts: [Int], seconds: [Int], most: cart.Eggs) -> List<Bool> {
  proved require every first in firsts, second in seconds {
    first >= 1 and second >= 1 and first + second <= most
  }

  claim never panics
  claim result.size == most + 1
  claim every sum in 0..most + 1 {
    result[sum] == any first in firsts { seconds.has(sum - first) }
  }

  // A wide load has millions of pairs, so the longer list is marked in a row that's added whole.
  (shorter, longer) = if firsts.size < seconds.size { (firsts, seconds) } else { (seconds, firsts) }
  var is_sum = List.filled(most + 1, false)
  if shorter.is_empty() { return is_sum }
  (least, row) = mark_row(longer)
  for done, number in shorter {
    invariant every sum in 0..most + 1 {
      is_sum[sum] == any earlier in shorter[..done] { longer.has(sum - earlier) }
    }

    add_marks(edit is_sum, number + least, row)
  }

  is_sum
}

// Returns the least of the numbers, and a mark for each one from there to the greatest.
fn mark_row(numbers: [Int]) -> (Int, List<Bool>) {
  proved require not numbers.is_empty() and every n in numbers { cart.Eggs.of(n) is not none }
  claim never panics
  claim numbers.has(result.0) and numbers.has(result.0 + result.1.size - 1)
  claim every n: Int {
    numbers.has(n) == (0 <= n - result.0 < result.1.size and result.1[n - result.0])
  }

  least = numbers.min() else panic("there are numbers")
  greatest = numbers.max() else panic("there are numbers")
  var row = List.filled(greatest + 1 - least, false)
  for number in numbers { row[number - least] = true }

  (least, row)
}

// Adds the row's marks to those that are there, from `start` on.
fn add_marks(edit marks: [Bool], start: Int, row: [Bool]) {
  require 0 <= start <= marks.size - row.size
  claim every i in 0..marks.size {
    marks[i] == ((old marks)[i] or (0 <= i - start < row.size and row[i - start]))
  }

  for i in 0..row.size { marks[start + i] = marks[start + i] or row[i] }
}

// Returns the most of these totals that a clue for this box could leave. It takes the worst
// remainder and not the true one, which would tell something of the count for free.
pub fn most_left(totals: [Int], box: BoxSize) -> Int {
  require every total in totals { total >= 1 }
  claim never panics
  claim every left_over: Int { totals.count(total => total % box == left_over) <= result }
  claim any left_over in 0..box { totals.count(total => total % box == left_over) == result }

  var counts = [0; terms.largest_box]
  for done, total in totals {
    invariant every left_over in 0..terms.largest_box {
      counts[left_over] == totals[..done].count(each => each % box == left_over)
    }

    counts[total % box] += 1
  }

  counts.max() else panic("there are remainders")
}

// A notebook never rules out what's really in the cart.
pub proof fn true_count_is_listed(cart: Cart, name: Name) {
  claim could_hold(cart, name, cart.count())

  if cart.origin is :combined(first, second) {
    true_count_is_listed(first, name)
    true_count_is_listed(second, name)
  }
}

// **A clue's worth.** A clue never leaves more totals than `most_left` said. That's as many as
// there were before just when the clue rules none of them out.
pub proof fn clue_helps_as_shown(before: Cart, after: Cart, name: Name, clue: Clue) {
  require after.only_told(before, name, clue)
  claim totals(after, name).size <= most_left(totals(before, name), clue.box)
  claim (most_left(totals(before, name), clue.box) == totals(before, name).size)
    == (totals(after, name) == totals(before, name))

  spec was = totals(before, name)
  spec kept = was.filter(total => total % clue.box == clue.left_over)
  prove every total: Int {
    could_hold(after, name, total)
      == (could_hold(before, name, total) and total % clue.box == clue.left_over)
  }

  same_members_sorted(totals(after, name), kept, (x, y) => x < y)
  true_count_is_listed(after, name)
}

// Combining loses nothing that a trader knew, and tells them nothing new.
pub proof fn knowledge_is_carried_forward(
  id: CartId,
  first: Cart,
  second: Cart,
  name: Name,
  total: Int,
) {
  claim if cart.combine(id, first, second) is some(both) {
    totals(both, name).has(total)
      == any share in totals(first, name) { totals(second, name).has(total - share) }
  }
}

// True if two carts agree on all that a notebook works from: the ranges, and this trader's clues,
// for each cart and for its parts.
pub spec fn look_alike(a: Cart, b: Cart, name: Name) -> Bool {
  a.fewest == b.fewest
    and a.most == b.most
    and a.clues_of(name) == b.clues_of(name)
    and match (a.origin, b.origin) {
      (:farm, :farm) => true
      (:combined(a1, a2), :combined(b1, b2)) =>
        look_alike(a1, b1, name) and look_alike(a2, b2, name)
      else => false
    }
}

// **Privacy.** Neither the count nor anyone else's clues make any difference to a notebook.
pub proof fn uses_only_own_clues(a: Cart, b: Cart, name: Name) {
  require look_alike(a, b, name)
  claim every total: Int { could_hold(a, name, total) == could_hold(b, name, total) }

  if a.origin is :combined(a1, a2) and b.origin is :combined(b1, b2) {
    uses_only_own_clues(a1, b1, name)
    uses_only_own_clues(a2, b2, name)
  }
}
