// Scenes of joining and signing in.
import server/scenarios { power_loss, start, write_bytes }
import ./scenes { ask, send, sign_up, with_server }

with scenarios

test "a trader's key works after a power failure, and no other key does" {
  with_server(() => {
    login = sign_up("ann")
    bobs_key = sign_up("bob").cut_last(' ').1 else ""
    power_loss()
    start([])
    expect ask("again", login).starts_with("OK Welcome, ann. You have 3,000 coins.")

    reply = write_bytes("thief", "login ann {bobs_key}\n", 1s)
    expect reply.bytes().ends_with("NO That name and key don't match. Goodbye.\n")
    expect reply.is_closed()
    expect ask("stranger", "login cy {bobs_key}") == "NO That name and key don't match. Goodbye."
  })
}

test "a name is plain letters and digits, in either case" {
  with_server(() => {
    for name in ["*", "a\u{1b}b", "é", "a".repeat(17)] {
      expect ask("a", "join {name}") == "NO A name is 1 to 16 letters or digits."
    }

    expect ask("a", "JOIN Ann\r").starts_with("OK Welcome, ann.")
    expect ask("b", "join ann") == "NO That name is taken."
  })
}

test "a stranger's line that isn't a command closes the connection" {
  with_server(() => {
    expect write_bytes("stranger", "HELLO\njoin ann\n", 1s).is_closed()
    expect ask("ann", "join ann").starts_with("OK")
  })
}

test "a stranger who asks for help or mistypes `join` is told how to enter, and still can" {
  how_to_enter = "Type `join NAME` if you're new here, or `login NAME KEY` if you're back."
  with_server(() => {
    expect ask("ann", "") == "OK {how_to_enter}"  // the greeting
    expect send("ann", "help") == "OK {how_to_enter}\n"
    for line in ["join", "join a b"] { expect send("ann", line) == "NO {how_to_enter}\n" }

    expect send("ann", "") == ""

    // A new connection would be greeted first.
    welcome = send("ann", "join ann")
    expect welcome.starts_with("Keep this line") and welcome.contains("\nOK Welcome, ann.")
  })
}
