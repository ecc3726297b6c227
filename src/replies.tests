// Reads the market's replies back, for tests with a server and without one.

pub fn is_ok(reply: Str) -> Bool { reply.lines().last()?.starts_with("OK") == true }

// Returns a table's rows, with one space between their cells. If any headings are given, it keeps
// just those columns. A reply that's only an OK has no rows.
pub fn table_rows(reply: Str, headings: [Str] = []) -> List<Text> {
  expect is_ok(reply)
  lines = reply.lines()
  if lines.size == 1 { return [] }
  columns = headings.map(heading => {
    cells(lines[0]).find_where(cell => cell == heading) else panic("there's no column {heading}")
  })

  lines[1..lines.size - 1].map(line => {
    row = cells(line)
    if columns.is_empty() { row.join(" ") } else { columns.map(column => row[column]).join(" ") }
  })
}

// A cell may have single spaces in it.
fn cells(line: Str) -> List<Text> {
  line.split_text("  ").filter(cell => not cell.is_blank()).map(cell => "{cell.trim()}")
}

// Reads the totals back from a page of the notebook.
pub fn listed_totals(page: Str) -> List<Int> {
  (_, after_count) = page.cut_text(" possible total")
  (_, listing) = (after_count else panic("no totals")).cut(':')
  var totals = List<Int>()
  for word in (listing else panic("no totals")).words() {
    (from, to) = word.cut('-')
    first = from.to_int() else break
    for total in first..=((to else from).to_int() else panic("a bad run")) { totals.push(total) }
  }

  totals
}
