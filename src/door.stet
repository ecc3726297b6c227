// What a connection can do before it has signed in.
import codec
import error
import server/listener
import server/rate
import server/rules
import server/saved_state
import ./refusal { Refusal }
import ./state { database }
import ./terms { Name }
import ./traders

pub const max_line_size = 256

const joins = rate.Rate { name: "joins", n: 100, per: 1h }
const local_joins = rate.Rate { name: "local joins", n: 1_000, per: 1h }
const how_to_enter = "Type `join NAME` if you're new here, or `login NAME KEY` if you're back."

// Greets the client, and returns the trader that it signs in as. It returns none if the connection
// should be closed.
pub fn admit(edit connection: listener.Connection) -> Name? {
  // **Signing in.** A client gets a name only by giving its key, or by being the first to ask for
  // it, once that's saved.
  claim if succeeds and result is some(admitted) {
    traders.has_key(name: admitted) returned true
      or (traders.join(name: admitted) returned _ and saved_state.Database.change returned _)
  }

  connection.send("ONE EGG LEFT OVER, the market where nobody may count.\nOK {how_to_enter}\n")
  loop {
    connection.mark_idle()
    line = connection.read_line(max_line_size).utf8_lossy().lower_ascii()
    match line.words().list() {
      [] => {}
      ["help"] => connection.send("OK {how_to_enter}\n")
      ["join", word] => if join(edit connection, word) is some(name) { return name }
      ["join", ..] => connection.send("NO {how_to_enter}\n")
      ["login", word, key] => return login(edit connection, word, key)
      else => {
        // The client may be speaking another protocol, so its later lines mustn't run as commands.
        connection.send("NO {how_to_enter} Goodbye.\n")
        return none
      }
    }
  }
}

fn join(edit connection: listener.Connection, word: Str) -> Name? {
  name = Name.of(word) else {
    connection.send("NO A name is 1 to 16 letters or digits.\n")
    return none
  }

  if not spend_join(connection) {
    connection.send("NO Too many people have joined from your address. Try again later.\n")
    return none
  }

  key = codec.hex(Random.bytes(16))
  key_line = "Keep this line, which is your only way back in: login {name} {key}\n"
  database.change(rules.no_caller(), (state, _) => traders.join(edit state, name, key)) catch e {
    match e {
      Refusal(refusal) => connection.send("NO {refusal.message()}\n")
      error.Error(failure) => {
        // If the name may have been saved, then so may this key.
        if not failure.had_no_effect() { connection.send(key_line) }
        connection.send("{report_unsaved(failure)}\n")
      }
    }

    return none
  }

  connection.send(key_line)
  name
}

// Returns false if the client's address has no joins left. The server's own addresses share a
// larger allowance, since a proxy there speaks for many players.
fn spend_join(connection: listener.Connection) -> Bool {
  if connection.address()?.scope() is some(:loopback) { return rate.spend(local_joins, "", 1) }
  rate.spend(joins, "{connection.source()}", 1)
}

fn login(edit connection: listener.Connection, word: Str, key: Str) -> Name? {
  if Name.of(word) is some(name) and traders.has_key(database.state(), name, key) { return name }
  connection.send("NO That name and key don't match. Goodbye.\n")
  none
}

// Logs why a change wasn't confirmed, and returns what to tell the player.
pub fn report_unsaved(failure: error.Error) -> Str {
  Log.line("can't save a change: {failure}")
  if failure.had_no_effect() {
    return "NO The market can't save anything just now. Try again."
  }

  "?? That may or may not have been saved. Check before you try again."
}
