// Scenes of the limits on joins and on commands.
import net
import random
import tasks
import server/listener
import server/scenarios { checkpoint, wait }
import ./main
import ./scenes { ask, play, sign_up, with_server }

with scenarios

const too_many_joins = "NO Too many people have joined from your address. Try again later."

// Asks for a name from another machine, and returns the verdict.
fn join_from(machine: Str, name: Str) -> Text {
  scenarios.host(machine).run_function(() => {
    socket = net.connect("server", 8090) catch _ { panic("the server isn't listening") }
    var connection = listener.wrap_outgoing(socket.id(), 5s)
    {
      connection.send("join {name}\n")
      var line = ""
      while not line.starts_with("OK Welcome") and not line.starts_with("NO") {
        line = connection.read_line(1_000).utf8_lossy()
      }

      line
    } catch _ {
      panic("the server didn't answer")
    }
  })
}

// Sends a command many times at once, and returns the replies once they've all arrived.
fn flood(connection: Str, line: Str, times: Int, timeout: Duration = 2m) -> Text {
  reply = scenarios.write_bytes_until(connection, "{line}\n".repeat(times), timeout, so_far => {
    verdicts(so_far.bytes()) == times
  })

  expect verdicts(reply.bytes()) == times
  reply.bytes().utf8_lossy()
}

fn verdicts(replies: [u8]) -> Int {
  replies.utf8_lossy().lines().count(line => line.starts_with("OK") or line.starts_with("NO"))
}

test "one address can join a hundred times an hour" {
  scenarios.run(main.main, settings: ["--listen", "0.0.0.0:8090"], () => {
    for n in 1..=100 { expect join_from("cafe", "guest{n}").starts_with("OK") }

    expect join_from("cafe", "late") == too_many_joins
    expect join_from("home", "ann").starts_with("OK")
    wait(59m)
    expect join_from("cafe", "late") == too_many_joins
    wait(2m)
    expect join_from("cafe", "late").starts_with("OK")
  })
}

test "the server's own address can join a thousand times an hour" {
  scenarios.run(main.main, settings: ["--listen", "0.0.0.0:8090"], () => {
    login = sign_up("first")
    for n in 2..=1_000 {
      expect ask("local", "join local{n}").starts_with("OK Welcome")
      scenarios.close("local")
    }

    expect ask("local", "join late") == too_many_joins
    expect ask("again", login).starts_with("OK Welcome, first.")
    expect join_from("home", "ann").starts_with("OK Welcome")
    wait(61m)
    expect ask("later", "join late").starts_with("OK Welcome")
  })
}

test "a flood of commands is slowed down, and all are answered" {
  with_server(() => {
    _ = sign_up("ann")
    since = checkpoint()
    expect flood("ann", "dance", 200, 20s).count("NO ") == 200
    expect checkpoint().at - since.at >= 4_900
  })
}

test "a second connection doesn't double a trader's pace" {
  with_server(() => {
    play("also-ann", sign_up("ann"))
    since = checkpoint()
    for connection in ["ann", "also-ann"] { _ = flood(connection, "me", 100) }

    expect checkpoint().at - since.at >= 4_900
  })
}

test "however a trader spreads their commands, they get one allowance, and others keep theirs" (
  seed: u32,
) {
  var rng = random.new(seed)
  lines: List<Text> = ["me", "notebook", "offer 5 2 9", "dance"]

  // Each of Ann's clients signs in once or more, and sends one flood each time.
  clients = List.filled_by(1 + rng.below(4), _ => {
    List.filled_by(1 + rng.below(3), _ => (lines[rng.below(lines.size)], 1 + rng.below(70)))
  })

  sent = clients.sum(visits => visits.sum(((_, times)) => times))
  with_server(() => {
    login = sign_up("ann")
    _ = sign_up("bob")
    play("ann", "pack 5 2")
    wait(1s)
    since = checkpoint()
    _ = tasks.map_index(clients.size, i => {
      for (line, times) in clients[i] {
        play("client-{i}", login)
        _ = flood("client-{i}", line, times)
        scenarios.close("client-{i}")
      }
    })

    // A hundred are answered at once, and then one every 50 ms.
    fair_time = 50 * max(sent - 100, 0)
    done = checkpoint()
    expect fair_time <= done.at - since.at < fair_time + 1_500

    _ = flood("bob", "me", 100)
    expect checkpoint().at - done.at < 500
  })
}
