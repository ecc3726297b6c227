// These tests run the real main on a simulated network, disk and clock.
import net
import random
import tasks
import server/listener
import server/scenarios {
  checkpoint, power_loss, send_sigterm, set_disk_fault, start, wait, write_bytes,
}
import ./scenes { ask, pass_starting_coins, play, rows, send, sign_up, with_server }

with scenarios

test "a trader's key works after a power failure, and no other key does" {
  with_server(() => {
    login = sign_up("ann")
    bobs_key = sign_up("bob").cut_last(' ').1 else ""
    power_loss()
    start([])
    expect ask("again", login).starts_with("OK Welcome, ann. You have 3,000 coins.")

    reply = write_bytes("thief", "login ann {bobs_key}\n", 1s)
    expect reply.bytes().ends_with("NO That name and key don't match. Goodbye.\n")
    expect reply.is_closed()
    expect ask("stranger", "login cy {bobs_key}") == "NO That name and key don't match. Goodbye."
  })
}

test "a join that may have been saved still gives the key" {
  with_server(() => {
    _ = sign_up("bob")
    set_disk_fault(:full)
    expect send("ann", "join ann")
      .ends_with("back.\nNO The market can't save anything just now. Try again.\n")

    set_disk_fault(:error)
    reply = send("ann", "join ann")
    expect reply.starts_with("Keep this line") and reply.contains("\n?? ")
  })
}

test "a name is plain letters and digits, in either case" {
  with_server(() => {
    for name in ["*", "a\u{1b}b", "é", "a".repeat(17)] {
      expect ask("a", "join {name}") == "NO A name is 1 to 16 letters or digits."
    }

    expect ask("a", "JOIN Ann\r").starts_with("OK Welcome, ann.")
    expect ask("b", "join ann") == "NO That name is taken."
  })
}

test "when several ask for one name at once, one gets it" {
  with_server(() => {
    replies = simulate(only: [], () => tasks.map_index(3, i => ask("client-{i}", "join ann")))
    expect replies.count(reply => reply.starts_with("OK")) == 1
    expect replies.count(reply => reply == "NO That name is taken.") == 2
  })
}

// Asks for a name from another machine, and returns the verdict.
fn join_from(machine: Str, name: Str) -> Text {
  scenarios.host(machine).run_function(() => {
    socket = net.connect("server", 8090) catch _ { panic("the server isn't listening") }
    var connection = listener.wrap_outgoing(socket.id(), 5s)
    {
      connection.send("join {name}\n")
      var line = ""
      while not line.starts_with("OK Welcome") and not line.starts_with("NO") {
        line = connection.read_line(1_000).utf8_lossy()
      }

      line
    } catch _ {
      panic("the server didn't answer")
    }
  })
}

const too_many_joins = "NO Too many people have joined from your address. Try again later."

test "one address can join a hundred times an hour" {
  scenarios.run(main, settings: ["--listen", "0.0.0.0:8090"], () => {
    for n in 1..=100 { expect join_from("cafe", "guest{n}").starts_with("OK") }

    expect join_from("cafe", "late") == too_many_joins
    expect join_from("home", "ann").starts_with("OK")
    wait(59m)
    expect join_from("cafe", "late") == too_many_joins
    wait(2m)
    expect join_from("cafe", "late").starts_with("OK")
  })
}

test "the server's own address can join a thousand times an hour" {
  scenarios.run(main, settings: ["--listen", "0.0.0.0:8090"], () => {
    login = sign_up("first")
    for n in 2..=1_000 {
      expect ask("local", "join local{n}").starts_with("OK Welcome")
      scenarios.close("local")
    }

    expect ask("local", "join late") == too_many_joins
    expect ask("again", login).starts_with("OK Welcome, first.")
    expect join_from("home", "ann").starts_with("OK Welcome")
    wait(61m)
    expect ask("later", "join late").starts_with("OK Welcome")
  })
}

test "a stranger's line that isn't a command closes the connection" {
  with_server(() => {
    expect write_bytes("stranger", "HELLO\njoin ann\n", 1s).is_closed()
    expect ask("ann", "join ann").starts_with("OK")
  })
}

test "a shutdown doesn't wait for an idle client" {
  with_server(() => {
    _ = sign_up("ann")
    since = checkpoint()
    send_sigterm()
    expect since.exit_codes() == [0]
    expect checkpoint().at - since.at < 1000
  })
}

test "carts leave and arrive, and a trader who only listens hears of it" {
  with_server(() => {
    _ = sign_up("ann")
    expect rows("ann", "market", ["CART"]) == ["1", "2", "3", "4", "5"]

    wait(46s)
    heard = send("ann", "").lines()
    expect heard.size == 2
    expect heard[0].starts_with("* Cart 1 leaves unsold. It held ")
    expect heard[1].starts_with("* Cart 6 rolls in")
    expect rows("ann", "market", ["CART"]) == ["2", "3", "4", "5", "6"]

    wait(6m)
    expect ask("ann", "dance") == "NO There's no such command. Try `help`."
    expect write_bytes("ann", "quit\n", 1s).is_closed()
  })
}

test "a flood of commands is slowed down, and all are answered" {
  with_server(() => {
    _ = sign_up("ann")
    since = checkpoint()
    expect flood("ann", "dance", 200, 20s).count("NO ") == 200
    expect checkpoint().at - since.at >= 4_900
  })
}

// Sends a command many times at once, and returns the replies once they've all arrived.
fn flood(connection: Str, line: Str, times: Int, timeout: Duration = 2m) -> Text {
  reply = scenarios.write_bytes_until(connection, "{line}\n".repeat(times), timeout, so_far => {
    verdicts(so_far.bytes()) == times
  })

  expect verdicts(reply.bytes()) == times
  reply.bytes().utf8_lossy()
}

fn verdicts(replies: [u8]) -> Int {
  replies.utf8_lossy().lines().count(line => line.starts_with("OK") or line.starts_with("NO"))
}

test "a second connection doesn't double a trader's pace" {
  with_server(() => {
    play("also-ann", sign_up("ann"))
    since = checkpoint()
    for connection in ["ann", "also-ann"] { _ = flood(connection, "me", 100) }

    expect checkpoint().at - since.at >= 4_900
  })
}

test "however a trader spreads their commands, they get one allowance, and others keep theirs" (
  seed: u32,
) {
  var rng = random.new(seed)
  lines: List<Text> = ["me", "notebook", "offer 5 2 9", "dance"]

  // Each of Ann's clients signs in once or more, and sends one flood each time.
  clients = List.filled_by(1 + rng.below(4), _ => {
    List.filled_by(1 + rng.below(3), _ => (lines[rng.below(lines.size)], 1 + rng.below(70)))
  })

  sent = clients.sum(visits => visits.sum(((_, times)) => times))
  with_server(() => {
    login = sign_up("ann")
    _ = sign_up("bob")
    play("ann", "pack 5 2")
    wait(1s)
    since = checkpoint()
    _ = tasks.map_index(clients.size, i => {
      for (line, times) in clients[i] {
        play("client-{i}", login)
        _ = flood("client-{i}", line, times)
        scenarios.close("client-{i}")
      }
    })

    // A hundred are answered at once, and then one every 50 ms.
    fair_time = 50 * max(sent - 100, 0)
    done = checkpoint()
    expect fair_time <= done.at - since.at < fair_time + 1_500

    _ = flood("bob", "me", 100)
    expect checkpoint().at - done.at < 500
  })
}

// Returns the totals that a notebook lists for a cart.
fn totals(name: Str, cart: Int) -> Text {
  (_, listed) = send(name, "notebook {cart}").cut_text(" possible ")
  listed else panic("there's no such page")
}

test "clues are private, and are kept through a power failure" {
  with_server(() => {
    login = sign_up("ann")
    _ = sign_up("bob")
    untouched = totals("bob", 5)
    for box in [7, 9, 11] { play("ann", "pack 5 {box}") }

    solved = totals("ann", 5)
    expect solved.starts_with("total: ")
    expect send("bob", "") == ""
    expect totals("bob", 5) == untouched

    power_loss()
    start([])
    expect ask("again", login).starts_with("OK Welcome, ann. You have 2,946 coins.")
    expect totals("again", 5) == solved
  })
}

test "a trader who bids on two connections at once can't spend the same coins twice" {
  with_server(() => {
    login = sign_up("ann")
    play("also-ann", login)
    replies = simulate(only: [], () => {
      tasks.map([("ann", 1), ("also-ann", 2)], ((client, cart)) => ask(client, "bid {cart} 2000"))
    })

    expect replies.count(reply => reply.starts_with("OK")) == 1
    expect replies.has("NO You need 2,000 coins for that.")
  })
}

test "whatever fails, a bid is kept with its coins or not at all, and a confirmed one is kept" {
  with_server(() => {
    login = sign_up("ann")
    reply = simulate(() => ask("ann", "bid 5 2500"))

    play("again", login)
    bids = rows("again", "market", ["CART", "YOURS"])
    purse = ask("again", "market")
    was_saved = bids.has("5 2500") and purse == "OK You have 500 coins."
    was_dropped = bids.has("5 -") and purse == "OK You have 3,000 coins."
    expect (was_saved and not reply.starts_with("NO"))
      or (was_dropped and not reply.starts_with("OK"))
  })
}

test "an auction that ends while the server is down is settled when it's back" {
  with_server(() => {
    login = sign_up("ann")
    reserve = rows("ann", "market", ["RESERVE"])[0].to_int() else panic("no reserve")
    play("ann", "bid 1 2500")
    power_loss()
    wait(10m)
    start([])
    play("again", login)
    expect send("again", "notebook 1").contains("eggs, yours")
    expect ask("again", "market") == "OK You have {(3_000 - reserve).with_commas()} coins."
    expect rows("again", "market", ["CART"]) == ["6", "7", "8", "9", "10"]
  })
}

test "buyers who race a price rise pay the old price or nothing, and only the seller hears" {
  with_server(() => {
    for name in ["ann", "bob", "cy", "dee"] { _ = sign_up(name) }
    for line in ["pack 5 5", "offer 5 5 8"] { play("ann", line) }

    moves = [("bob", "buy 5 5 8"), ("ann", "offer 5 5 900"), ("cy", "buy 5 5 8")]
    replies = simulate(only: [], () => tasks.map(moves, ((name, line)) => send(name, line)))
    sales = replies.count(reply => reply.contains("OK For 8 coins"))
    expect replies.count(reply => reply.contains("NO Nobody offers")) == 2 - sales
    expect (replies[1] + send("ann", "")).count("pays you 8 coins") == sales
    expect ask("ann", "market") == "OK You have {(2_990 + 8 * sales).with_commas()} coins."
    expect send("dee", "") == "* ann offers cart 5 in boxes of 5, for 8 coins.\n"
  })
}

// Ann joins and wins carts 1 to `last`. This returns the line that signs her in again.
fn ann_wins_carts(last: Int) -> Text {
  login = sign_up("ann")

  // Even two wagons can cost more than she starts with.
  _ = sign_up("bob")
  pass_starting_coins(from: "bob", to: "ann")
  for id in 1..=last {
    cart_and_reserve = rows("ann", "market", ["CART", "RESERVE"])[0]
    expect cart_and_reserve.starts_with("{id} ")
    play("ann", "bid {cart_and_reserve}")
    wait(46s)
  }

  login
}

test "a cart that's sold and combined at once goes just one way" {
  with_server(() => {
    play("also-ann", ann_wins_carts(2))
    moves = [("ann", "sell 1"), ("also-ann", "combine 1 2")]
    replies = simulate(only: [], () => tasks.map(moves, ((client, line)) => ask(client, line)))
    expect replies.count(reply => reply.starts_with("OK")) == 1
    expect replies.has("NO There's no such cart. It may have left.")
  })
}

test "whatever fails, several carts are combined wholly or not at all" {
  with_server(() => {
    login = ann_wins_carts(3)
    reply = simulate(() => ask("ann", "combine 1 2 3"))

    play("again", login)
    carts = send("again", "me").lines().first_where(line => line.starts_with("Carts: ")) else ""
    if carts == "Carts: 1 2 3" {
      expect not reply.starts_with("OK")
    } else {
      [_, load] = carts.words().list() else panic("she has one cart")
      expect not reply.starts_with("NO")
      expect send("again", "notebook {load}").contains(" and 3\n")
    }
  })
}

test "of two loads that share a cart and are made at once, just one is made" {
  with_server(() => {
    play("also-ann", ann_wins_carts(3))
    moves = [("ann", "combine 1 2 3"), ("also-ann", "combine 3 2")]
    replies = simulate(only: [], () => tasks.map(moves, ((client, line)) => ask(client, line)))
    expect replies.count(reply => reply.starts_with("OK")) == 1
    expect replies.has("NO There's no such cart. It may have left.")

    carts = if replies[0].starts_with("OK") { "10" } else { "1 9" }
    expect send("ann", "me").contains("Carts: {carts}\n")
  })
}

test "caterers give up in time, and others take their place" {
  with_server(() => {
    _ = sign_up("ann")
    expect rows("ann", "orders").size == 4
    wait(7m)
    expect not send("ann", "").contains("gives up")
    wait(8m)
    heard = send("ann", "")
    expect heard.count("gives up waiting") >= 4
    expect heard.count("wants full trays") == heard.count("gives up waiting")
  })
}

test "carts keep coming after a clock that ran a day fast is put right" {
  with_server(() => {
    _ = sign_up("ann")
    for jump in [24h, -24h] {
      scenarios.move_clock(jump)
      wait(2s)
    }

    _ = send("ann", "")
    wait(46s)
    expect send("ann", "").contains("rolls in")
  })
}

test "a restart with a quicker pace doesn't wait for the old one" {
  scenarios.run(main, settings: ["--listen", "127.0.0.1:8090", "--pace", "86400"], () => {
    wait(2s)
    start(["--listen", "127.0.0.1:8090", "--pace", "45"])
    _ = sign_up("ann")
    wait(46s)
    expect send("ann", "").contains("rolls in")
  })
}

// Returns the seconds until each cart in `market`, or each order in `orders`, leaves.
fn seconds_left(connection: Str, listing: Str) -> List<Int> {
  rows(connection, listing, ["LEAVES"]).map(time => {
    [minutes, seconds] = time.split(':').filter_map(part => part.to_int()) else panic("not a time")
    60 * minutes + seconds
  })
}

test "a restart moves only the ends that are further off than their places allow" {
  pace = each(45, 60, 10)
  with_server(() => {
    start(["--listen", "127.0.0.1:8090", "--pace", "{pace}"])
    _ = sign_up("ann")
    expected = if pace == 10 { [10, 20, 30, 40, 50] } else { [45, 90, 135, 180, 225] }
    expect seconds_left("ann", "market") == expected
  })
}

test "whatever the clock and the pace have been, carts and caterers come at today's pace" (
  seed: u32,
) {
  var rng = random.new(seed)
  paces = [10, 45, 3_600, 86_400]
  jumps = [1s, 50s, 2m, 1h, 24h * 365]
  with_server(() => {
    login = sign_up("ann")
    var pace = 45
    for _ in 0..4 {
      jump = jumps[rng.below(jumps.size)]
      match rng.below(3) {
        0 => scenarios.move_clock(jump)
        1 => scenarios.move_clock(-jump)
        else => {
          pace = paces[rng.below(paces.size)]
          start(["--listen", "127.0.0.1:8090", "--pace", "{pace}"])
        }
      }

      wait(2s)
      play("viewer", login)
      carts = seconds_left("viewer", "market")
      expect carts.size == 5
      for ahead, seconds in carts { expect seconds <= (ahead + 1) * pace }
      for seconds in seconds_left("viewer", "orders") { expect seconds <= 19 * pace }

      scenarios.close("viewer")
    }
  })
}

// Ann joins, pays Bob all that she has, sweeps, and spends 6 coins.
fn ann_sweeps() {
  for name in ["ann", "bob"] { _ = sign_up(name) }
  pass_starting_coins(from: "ann", to: "bob")
  for line in ["sweep", "pack 5 3"] { play("ann", line) }
}

const swept_again = "OK You sweep the market for 6 coins, and now have 500."

test "setting the clock back a little doesn't hold up the carts or a sweep" {
  step = each(59s, 30s)
  with_server(() => {
    ann_sweeps()
    scenarios.move_clock(-step)
    wait(20s)
    times = seconds_left("ann", "market")
    expect 25 <= times[0] <= 27
    expect times == List.filled_by(5, ahead => times[0] + 45 * ahead)
    expect ask("ann", "sweep") == swept_again
    wait(30s)
    expect rows("ann", "market", ["CART"])[0] == "2"
  })
}

test "a wait that a step back has ended doesn't return when the clock catches up" {
  with_server(() => {
    ann_sweeps()
    scenarios.move_clock(-2m)
    wait(3m)
    expect ask("ann", "sweep") == swept_again

    // The new sweep has a wait of its own.
    play("ann", "pack 5 4")
    wait(2s)
    expect ask("ann", "sweep").starts_with("NO The market is still clean")
  })
}

fn deadlines() -> List<Int> {
  seconds_left("ann", "market") + seconds_left("ann", "orders")
}

type Pause = Int where 0 <= it <= 40  // seconds, so the first cart is still on sale

test "any step back moves deadlines no more than it has to, and ends just the waits that it passes" (
  pause: Pause,
  step: u8,
) {
  allowed: List<Int> = [45, 90, 135, 180, 225, 855, 855, 855, 855]
  with_server(() => {
    ann_sweeps()
    wait(1s * pause)
    before = deadlines()
    scenarios.move_clock(-1s * step)
    wait(2s)
    after = deadlines()
    for at, limit in allowed {
      // Between two and three seconds have passed.
      at_the_step = min(before[at] + step, limit)
      expect at_the_step - 3 <= after[at] <= at_the_step
    }

    // The market looks at the clock once a second, so it may miss a step to just before the sweep.
    wait(1s * step)
    if step <= pause {
      expect ask("ann", "sweep").starts_with("NO The market is still clean")
    }

    if step >= pause + 2 { expect ask("ann", "sweep") == swept_again }
  })
}
