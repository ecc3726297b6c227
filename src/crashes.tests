// Scenes in which the server crashes, or the power or the disk fails.
import server/scenarios { power_loss, set_disk_fault, start, wait }
import ./scenes { ann_wins_carts, ask, play, rows, send, sign_up, with_server }

with scenarios

// Returns the totals that a notebook lists for a cart.
fn totals(name: Str, cart: Int) -> Text {
  (_, listed) = send(name, "notebook {cart}").cut_text(" possible ")
  listed else panic("there's no such page")
}

test "a join that may have been saved still gives the key" {
  with_server(() => {
    _ = sign_up("bob")
    set_disk_fault(:full)
    expect send("ann", "join ann")
      .ends_with("back.\nNO The market can't save anything just now. Try again.\n")

    set_disk_fault(:error)
    reply = send("ann", "join ann")
    expect reply.starts_with("Keep this line") and reply.contains("\n?? ")
  })
}

test "clues are private, and are kept through a power failure" {
  with_server(() => {
    login = sign_up("ann")
    _ = sign_up("bob")
    untouched = totals("bob", 5)
    for box in [7, 9, 11] { play("ann", "pack 5 {box}") }

    solved = totals("ann", 5)
    expect solved.starts_with("total: ")
    expect send("bob", "") == ""
    expect totals("bob", 5) == untouched

    power_loss()
    start([])
    expect ask("again", login).starts_with("OK Welcome, ann. You have 2,946 coins.")
    expect totals("again", 5) == solved
  })
}

test "whatever fails, a bid is kept with its coins or not at all, and a confirmed one is kept" {
  with_server(() => {
    login = sign_up("ann")
    reply = simulate(() => ask("ann", "bid 5 2500"))

    play("again", login)
    bids = rows("again", "market", ["CART", "YOURS"])
    purse = ask("again", "market")
    was_saved = bids.has("5 2500") and purse == "OK You have 500 coins."
    was_dropped = bids.has("5 -") and purse == "OK You have 3,000 coins."
    expect (was_saved and not reply.starts_with("NO"))
      or (was_dropped and not reply.starts_with("OK"))
  })
}

test "an auction that ends while the server is down is settled when it's back" {
  with_server(() => {
    login = sign_up("ann")
    reserve = rows("ann", "market", ["RESERVE"])[0].to_int() else panic("no reserve")
    play("ann", "bid 1 2500")
    power_loss()
    wait(10m)
    start([])
    play("again", login)
    expect send("again", "notebook 1").contains("eggs, yours")
    expect ask("again", "market") == "OK You have {(3_000 - reserve).with_commas()} coins."
    expect rows("again", "market", ["CART"]) == ["6", "7", "8", "9", "10"]
  })
}

test "whatever fails, several carts are combined wholly or not at all" {
  with_server(() => {
    login = ann_wins_carts(3)
    reply = simulate(() => ask("ann", "combine 1 2 3"))

    play("again", login)
    carts = send("again", "me").lines().first_where(line => line.starts_with("Carts: ")) else ""
    if carts == "Carts: 1 2 3" {
      expect not reply.starts_with("OK")
    } else {
      [_, load] = carts.words().list() else panic("she has one cart")
      expect not reply.starts_with("NO")
      expect send("again", "notebook {load}").contains(" and 3\n")
    }
  })
}
