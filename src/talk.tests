// Scenes of a connection's life.
import server/scenarios { checkpoint, send_sigterm, wait, write_bytes }
import ./scenes { ask, play, rows, send, sign_up, with_server }

with scenarios

fn is_connected(connection: Str) -> Bool { not write_bytes(connection, "", 1s).is_closed() }

test "carts leave and arrive, and a trader who only listens hears of it" {
  with_server(() => {
    _ = sign_up("ann")
    expect rows("ann", "market", ["CART"]) == ["1", "2", "3", "4", "5"]

    wait(46s)
    heard = send("ann", "").lines()
    expect heard.size == 2
    expect heard[0].starts_with("* Cart 1 leaves unsold. It held ")
    expect heard[1].starts_with("* Cart 6 rolls in")
    expect rows("ann", "market", ["CART"]) == ["2", "3", "4", "5", "6"]

    wait(6m)
    expect ask("ann", "dance") == "NO There's no such command. Try `help`."
    expect write_bytes("ann", "quit\n", 1s).is_closed()
  })
}

test "a trader can't sign in again, or add words to `help` or `quit`" {
  with_server(() => {
    _ = sign_up("ann")
    for line in ["join bob", "login ann x"] {
      expect send("ann", line) == "NO There's no such command. Try `help`.\n"
    }

    expect send("ann", "help pack") == "NO Write it as `help`.\n"
    expect send("ann", "quit now") == "NO Write it as `quit`.\n"
    expect send("ann", "   ") == ""
    expect send("ann", "me").starts_with("Purse: 3,000 coins\n")
  })
}

test "every connection hears a clue's first offer, and only the seller's hear of a sale" {
  offer = "* ann offers cart 5 in boxes of 2, for 9 coins."
  sale = "* bob pays you 7 coins for cart 5 in boxes of 2."
  with_server(() => {
    play("also-ann", sign_up("ann"))
    for name in ["bob", "cy"] { _ = sign_up(name) }

    var received = Map<Text, Text>()
    for (connection, line) in [
      ("ann", "pack 5 2"),
      ("ann", "offer 5 2 9"),
      ("ann", "withdraw 5 2"),
      ("ann", "offer 5 2 7"),
      ("bob", "buy 5 2 9"),
      ("bob", "offer 5 2 3"),
    ] {
      reply = send(connection, line)
      expect reply.lines().any(each => each.starts_with("OK"))
      received.get_or_insert(connection, "").add(reply)
    }

    expect received["bob"].contains("OK For 7 coins")
    for connection in ["ann", "also-ann", "bob", "cy"] {
      text = (received.get(connection) else "") + send(connection, "")
      news = text.lines().filter(line => line.starts_with("* "))
      expect if connection.ends_with("ann") { news == [offer, sale] } else { news == [offer] }
    }

    expect ask("bob", "market") == "OK You have 2,993 coins."
  })
}

test "a line may have 256 bytes, and a longer one closes the connection" {
  with_server(() => {
    _ = sign_up("ann")
    expect send("ann", "me".pad_end(256)) == send("ann", "me")

    reply = write_bytes("ann", "{"me".pad_end(257)}\n", 1s)
    expect reply.bytes() == "NO That line is too long. Goodbye.\n".bytes
    expect reply.is_closed()
  })
}

test "a silent stranger and an unfinished line are dropped, but a silent trader stays" {
  connections = ["stranger", "bob", "ann"]
  with_server(() => {
    expect is_connected("stranger")
    for name in ["bob", "ann"] { _ = sign_up(name) }

    _ = write_bytes("bob", "mar", 1s)
    wait(4m)
    expect connections.all(each => is_connected(each))
    wait(2m)
    expect connections.filter(each => is_connected(each)) == ["ann"]
    expect ask("ann", "market") == "OK You have 3,000 coins."
  })
}

test "a shutdown doesn't wait for an idle client" {
  with_server(() => {
    _ = sign_up("ann")
    since = checkpoint()
    send_sigterm()
    expect since.exit_codes() == [0]
    expect checkpoint().at - since.at < 1000
    expect write_bytes("ann", "", 1s).bytes() == "* The market is closing. Goodbye.\n".bytes
  })
}
