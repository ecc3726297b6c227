// eggs --listen HOST:PORT [--data DIR] [--pace SECONDS]
//
// One Egg Left Over, an egg market that players reach with a line-by-line client.
import cli
import net
import system
import tasks
import server/listener
import server/rate
import server/rules
import server/saved_state
import ./day
import ./door
import ./privacy
import ./state { database }
import ./talk
import ./traders

// The market changes only by a join, a command or the clock, each of which has claims of its own.
claim never uses saved_state.Database.change except [door.join, talk.respond, keep_time]

// **Names.** Whoever asks, each name is paid for from an allowance of at most 1,000 an hour.
claim before traders.join(_, _, _) inside door.join {
  any rate.spend(allowance, _, spent) returned true {
    spent == 1 and allowance.n <= 1_000 and allowance.per == 1h and allowance.burst is none
  }
}

type Pace = Int where 1 <= it <= 86_400

data Options is cli.Cli {
  listen: net.Address,  // where players connect
  data: cli.File?,      // the folder that holds the market (data by default)
  pace: Pace = 45,      // the seconds between one cart and the next
}

fn keep_time(pace: Duration) {
  loop {
    if day.has_work(database.state(), Clock.now(), pace) {
      database.change(rules.no_caller(), (state, _) => {
        // **True time.** `tx.now` won't do, since it stands still through a small step back.
        claim before day.advance(_, now, _) { last Clock.now() returned time and time == now }

        day.advance(edit state, Clock.now(), pace)
      }) catch e {
        Log.line("can't move the carts on, and will try again: {e}")
      }
    }

    if tasks.sleep(1s) is not :woke { return }
  }
}

fn run_listener(options: Options) {
  has_listened = listener.serve(
    options.listen.host,
    options.listen.port,
    talk.options,
    port => Console.line("listening on {options.listen.line_with_port(port)}"),
    connection => talk.handle_connection(edit connection),
    talk.send_goodbye,
    background: () => keep_time(Duration.from_seconds(options.pace)),
  )
  if not has_listened { tasks.quit(1) }
}

fn main() {
  system.private_file_modes()  // The saved data has every cart's count.
  options = cli.read<Options>("eggs")
  data: Path = options.data?.path() else "data"
  with saved_state.Store = database.open_in(data, saved_state.Options {}) {
    database.upkeep().run(() => run_listener(options))
  }
}
