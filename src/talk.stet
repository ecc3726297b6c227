// Handles one connection.
import error
import net
import tasks
import server/listener
import server/rate
import server/rules
import ./commands
import ./door
import ./news
import ./protocol
import ./refusal { Refusal }
import ./state { database }
import ./terms { coins_text, Name }
import ./traders

// A trader who sends commands faster than this is slowed down. All of their connections share it,
// or they could hold up everyone else's bids by opening more.
const command_rate = rate.Rate { name: "commands", n: 20, per: 1s, burst: 100 }

pub const options: listener.Options = listener.Options {
  idle_timeout: 5m,
  files_per_connection: 0,
  shutdown_timeout: 4s,
}

pub fn handle_connection(edit connection: listener.Connection) {
  // **Senders.** A connection acts, looks and hears only as the trader that it signed in as.
  claim before commands.run(_, _, sender, _) {
    any door.admit(_) returned who { who == sender }
  }

  claim before commands.look(_, _, viewer, _) {
    any door.admit(_) returned who { who == viewer }
  }

  claim before news.News.since(_, _, hearer) {
    any door.admit(_) returned who { who == hearer }
  }

  name = door.admit(edit connection) else return
  coins = traders.purse(database.state(), name)
  connection.send("OK Welcome, {name}. You have {coins_text(coins)}. Try `market` or `help`.\n")

  connection.idle_timeout = forever  // A trader may only listen.
  connection.read_timeout = 5m
  var heard = database.state().news.latest()
  loop {
    line = next_line(edit connection, name, edit heard)
    while not rate.spend(command_rate, name, 1) {
      connection.flush()
      delay = Duration.from_ms(rate.remaining(command_rate, name).wait_ms)
      if tasks.sleep(delay) is not :woke { return }
    }

    if line.is_blank() { continue }
    reply = respond(name, line) catch e {
      match e {
        Refusal(refusal) => "NO {refusal.message()}"
        error.Error(failure) => door.report_unsaved(failure)
      }
    }

    text = reply else return connection.send("OK Goodbye.\n")
    connection.send("{text}\n")
  }
}

// Waits for the trader's next line, and passes on the news meanwhile.
fn next_line(edit connection: listener.Connection, name: Name, edit heard: Int) -> Text {
  loop {
    saved = database.state()
    lines = saved.news.since(heard, name)
    latest = saved.news.latest()
    heard = latest
    connection.send(lines)

    watch = database.watch(state => state.news.latest() > latest) catch _ {
      fail listener.EndReason.aborted
    }

    connection.mark_idle()
    line =
      connection.read_line_or(door.max_line_size, watch.key, () => watch.is_due()) else continue
    return line.utf8_lossy().lower_ascii()
  }
}

// Returns none if the trader wants to leave. A command gets its reply only once it's on disk.
fn respond(name: Name, line: Str) -> Text? {
  match protocol.parse(line) {
    :query(query) => commands.look(database.state(), Clock.now(), name, query)
    :command(command) => database.change(rules.no_caller(), (state, _) => {
      // **True time.** A command goes by the same clock as the carts, read when it gets its turn.
      claim before commands.run(_, now, _, _) { last Clock.now() returned time and time == now }

      commands.run(edit state, Clock.now(), name, command)
    })
    :quit => none
  }
}

pub fn send_goodbye(socket: net.Conn, reason: listener.EndReason) {
  match reason {
    :full => _ = Net.write(socket, "* The market is too crowded. Come back later.\n")
    :draining => _ = Net.write(socket, "* The market is closing. Goodbye.\n")
    :too_long => _ = Net.write(socket, "NO That line is too long. Goodbye.\n")
    :idle | :stopped(_) | :closed | :aborted => {}
  }
}
