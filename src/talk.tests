// Scenes of a connection's life.
import server/scenarios { checkpoint, send_sigterm, wait, write_bytes }
import ./scenes { ask, rows, send, sign_up, with_server }

with scenarios

test "carts leave and arrive, and a trader who only listens hears of it" {
  with_server(() => {
    _ = sign_up("ann")
    expect rows("ann", "market", ["CART"]) == ["1", "2", "3", "4", "5"]

    wait(46s)
    heard = send("ann", "").lines()
    expect heard.size == 2
    expect heard[0].starts_with("* Cart 1 leaves unsold. It held ")
    expect heard[1].starts_with("* Cart 6 rolls in")
    expect rows("ann", "market", ["CART"]) == ["2", "3", "4", "5", "6"]

    wait(6m)
    expect ask("ann", "dance") == "NO There's no such command. Try `help`."
    expect write_bytes("ann", "quit\n", 1s).is_closed()
  })
}

test "a shutdown doesn't wait for an idle client" {
  with_server(() => {
    _ = sign_up("ann")
    since = checkpoint()
    send_sigterm()
    expect since.exit_codes() == [0]
    expect checkpoint().at - since.at < 1000
  })
}
