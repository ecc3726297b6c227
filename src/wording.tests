import random
import ./replies

test "the totals that are written read back exactly, on lines that fit" (seed: u32, percent: u8) {
  var rng = random.new(seed), totals = List<Int>()
  for total in 1..=1_200 {
    if rng.below(100) < percent { totals.push(total) }
  }

  text = totals_lines(totals)
  expect replies.listed_totals(text) == totals
  expect text.starts_with("  {totals.size.with_commas()} possible total")
  expect text.lines().all(line => line.starts_with("  ") and line.size <= 80)
}
