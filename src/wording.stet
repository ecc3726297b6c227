// How clues and possible totals are written, in the notebook and in the replies to commands.
import ./cart { Cart, Clue }
import ./notebook
import ./terms { Name }

const line_width = 80

pub fn clue_text(clue: Clue) -> Text { "boxes of {clue.box} leave {clue.left_over}" }

pub fn possible_totals(cart: Cart, name: Name) -> Text {
  claim result == totals_lines(notebook.totals(cart, name))

  totals_lines(notebook.totals(cart, name))
}

pub fn totals_lines(totals: [Int]) -> Text {
  var text = "", line = "  {totals.size.with_noun("possible total", "possible totals")}:"
  for (first, last) in runs(totals) {
    run = if first == last { "{first}" } else { "{first}-{last}" }
    if line.size + 1 + run.size > line_width { text.add("{replace(edit line, "   ")}\n") }
    line.add(" {run}")
  }

  "{text}{line}\n"
}

// Returns the first and last of each unbroken run of numbers, to be written as in 20-79.
fn runs(numbers: [Int]) -> List<(Int, Int)> {
  claim every n: Int {
    numbers.has(n) == any run in result { run.0 <= n <= run.1 }
  }

  var found = List<(Int, Int)>()
  for number in numbers {
    invariant every run in found { run.0 <= run.1 }

    if found.last() is some((first, last)) and last + 1 == number {
      found[found.size - 1] = (first, number)
    } else {
      found.push((number, number))
    }
  }

  found
}

expect runs([1, 3, 4, 5, 7, 9, 10]) == [(1, 1), (3, 5), (7, 7), (9, 10)]
