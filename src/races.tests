// Scenes in which several connections act at once.
import tasks
import server/scenarios
import ./scenes { ann_wins_carts, ask, play, send, sign_up, with_server }

with scenarios

test "when several ask for one name at once, one gets it" {
  with_server(() => {
    replies = simulate(only: [], () => tasks.map_index(3, i => ask("client-{i}", "join ann")))
    expect replies.count(reply => reply.starts_with("OK")) == 1
    expect replies.count(reply => reply == "NO That name is taken.") == 2
  })
}

test "a trader who bids on two connections at once can't spend the same coins twice" {
  with_server(() => {
    login = sign_up("ann")
    play("also-ann", login)
    replies = simulate(only: [], () => {
      tasks.map([("ann", 1), ("also-ann", 2)], ((client, cart)) => ask(client, "bid {cart} 2000"))
    })

    expect replies.count(reply => reply.starts_with("OK")) == 1
    expect replies.has("NO You need 2,000 coins for that.")
  })
}

test "buyers who race a price rise pay the old price or nothing, and only the seller hears" {
  with_server(() => {
    for name in ["ann", "bob", "cy", "dee"] { _ = sign_up(name) }
    for line in ["pack 5 5", "offer 5 5 8"] { play("ann", line) }

    moves = [("bob", "buy 5 5 8"), ("ann", "offer 5 5 900"), ("cy", "buy 5 5 8")]
    replies = simulate(only: [], () => tasks.map(moves, ((name, line)) => send(name, line)))
    sales = replies.count(reply => reply.contains("OK For 8 coins"))
    expect replies.count(reply => reply.contains("NO Nobody offers")) == 2 - sales
    expect (replies[1] + send("ann", "")).count("pays you 8 coins") == sales
    expect ask("ann", "market") == "OK You have {(2_990 + 8 * sales).with_commas()} coins."
    expect send("dee", "") == "* ann offers cart 5 in boxes of 5, for 8 coins.\n"
  })
}

test "a cart that's sold and combined at once goes just one way" {
  with_server(() => {
    play("also-ann", ann_wins_carts(2))
    moves = [("ann", "sell 1"), ("also-ann", "combine 1 2")]
    replies = simulate(only: [], () => tasks.map(moves, ((client, line)) => ask(client, line)))
    expect replies.count(reply => reply.starts_with("OK")) == 1
    expect replies.has("NO There's no such cart. It may have left.")
  })
}

test "of two loads that share a cart and are made at once, just one is made" {
  with_server(() => {
    play("also-ann", ann_wins_carts(3))
    moves = [("ann", "combine 1 2 3"), ("also-ann", "combine 3 2")]
    replies = simulate(only: [], () => tasks.map(moves, ((client, line)) => ask(client, line)))
    expect replies.count(reply => reply.starts_with("OK")) == 1
    expect replies.has("NO There's no such cart. It may have left.")

    carts = if replies[0].starts_with("OK") { "10" } else { "1 9" }
    expect send("ann", "me").contains("Carts: {carts}\n")
  })
}
