// Helpers for scenes: tests that run the real main on a simulated network, disk and clock.
import server/scenarios { wait, write_bytes }
import ./main
import ./replies

pub fn with_server(scenario: fn()) {
  scenarios.run(main.main, settings: ["--listen", "127.0.0.1:8090"], scenario)
}

// Sends a line on the named connection, which stays open, and returns all that arrives.
pub fn send(connection: Str, line: Str) -> Text {
  write_bytes(connection, "{line}\n", 1s).bytes().utf8_lossy()
}

// Returns the lines of the reply, leaving out news.
fn reply_to(connection: Str, line: Str) -> List<Text> {
  send(connection, line).lines().filter(each => not each.starts_with("* ")).map(each => "{each}")
}

// Returns the last line of the reply.
pub fn ask(connection: Str, line: Str) -> Text { reply_to(connection, line).last() else "" }

// Sends a line that has to be accepted.
pub fn play(connection: Str, line: Str) {
  verdict = ask(connection, line)
  if not replies.is_ok(verdict) { panic("`{line}` was refused: {verdict}") }
}

// Returns the rows of the table that a line brings, as `table_rows` reads them.
pub fn rows(connection: Str, line: Str, headings: [Str] = []) -> List<Text> {
  replies.table_rows(reply_to(connection, line).join("\n"), headings)
}

// Joins on a connection of the same name, and returns the line that signs in again.
pub fn sign_up(name: Str) -> Text {
  reply = send(name, "join {name}")
  (_, rest) = reply.cut_text("way back in: ")
  (rest else panic("{name} didn't join")).lines()[0]
}

// One trader pays another all 3,000 of their starting coins, for a clue about cart 5.
pub fn pass_starting_coins(from: Str, to: Str) {
  for line in ["pack 5 2", "offer 5 2 3000"] { play(to, line) }
  play(from, "buy 5 2 3000")
}

// Ann joins and wins carts 1 to `last`. This returns the line that signs her in again.
pub fn ann_wins_carts(last: Int) -> Text {
  login = sign_up("ann")

  // Even two wagons can cost more than she starts with.
  _ = sign_up("bob")
  pass_starting_coins(from: "bob", to: "ann")
  for id in 1..=last {
    cart_and_reserve = rows("ann", "market", ["CART", "RESERVE"])[0]
    expect cart_and_reserve.starts_with("{id} ")
    play("ann", "bid {cart_and_reserve}")
    wait(46s)
  }

  login
}
