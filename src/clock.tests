// Scenes in which time passes, or the clock or the pace is changed.
import random
import server/scenarios { start, wait }
import ./main
import ./scenes { ask, pass_starting_coins, play, rows, send, sign_up, with_server }

with scenarios

const swept_again = "OK You sweep the market for 6 coins, and now have 500."

type Pause = Int where 0 <= it <= 40  // seconds, so the first cart is still on sale

// Returns the seconds until each cart in `market`, or each order in `orders`, leaves.
fn seconds_left(connection: Str, listing: Str) -> List<Int> {
  rows(connection, listing, ["LEAVES"]).map(time => {
    [minutes, seconds] = time.split(':').filter_map(part => part.to_int()) else panic("not a time")
    60 * minutes + seconds
  })
}

fn deadlines() -> List<Int> {
  seconds_left("ann", "market") + seconds_left("ann", "orders")
}

// Ann joins, pays Bob all that she has, sweeps, and spends 6 coins.
fn ann_sweeps() {
  for name in ["ann", "bob"] { _ = sign_up(name) }
  pass_starting_coins(from: "ann", to: "bob")
  for line in ["sweep", "pack 5 3"] { play("ann", line) }
}

test "caterers give up in time, and others take their place" {
  with_server(() => {
    _ = sign_up("ann")
    expect rows("ann", "orders").size == 4
    wait(7m)
    expect not send("ann", "").contains("gives up")
    wait(8m)
    heard = send("ann", "")
    expect heard.count("gives up waiting") >= 4
    expect heard.count("wants full trays") == heard.count("gives up waiting")
  })
}

test "carts keep coming after a clock that ran a day fast is put right" {
  with_server(() => {
    _ = sign_up("ann")
    for jump in [24h, -24h] {
      scenarios.move_clock(jump)
      wait(2s)
    }

    _ = send("ann", "")
    wait(46s)
    expect send("ann", "").contains("rolls in")
  })
}

test "a restart with a quicker pace doesn't wait for the old one" {
  scenarios.run(main.main, settings: ["--listen", "127.0.0.1:8090", "--pace", "86400"], () => {
    wait(2s)
    start(["--listen", "127.0.0.1:8090", "--pace", "45"])
    _ = sign_up("ann")
    wait(46s)
    expect send("ann", "").contains("rolls in")
  })
}

test "a restart moves only the ends that are further off than their places allow" {
  pace = each(45, 60, 10)
  with_server(() => {
    start(["--listen", "127.0.0.1:8090", "--pace", "{pace}"])
    _ = sign_up("ann")
    expected = if pace == 10 { [10, 20, 30, 40, 50] } else { [45, 90, 135, 180, 225] }
    expect seconds_left("ann", "market") == expected
  })
}

test "whatever the clock and the pace have been, carts and caterers come at today's pace" (
  seed: u32,
) {
  var rng = random.new(seed)
  paces = [10, 45, 3_600, 86_400]
  jumps = [1s, 50s, 2m, 1h, 24h * 365]
  with_server(() => {
    login = sign_up("ann")
    var pace = 45
    for _ in 0..4 {
      jump = jumps[rng.below(jumps.size)]
      match rng.below(3) {
        0 => scenarios.move_clock(jump)
        1 => scenarios.move_clock(-jump)
        else => {
          pace = paces[rng.below(paces.size)]
          start(["--listen", "127.0.0.1:8090", "--pace", "{pace}"])
        }
      }

      wait(2s)
      play("viewer", login)
      carts = seconds_left("viewer", "market")
      expect carts.size == 5
      for ahead, seconds in carts { expect seconds <= (ahead + 1) * pace }
      for seconds in seconds_left("viewer", "orders") { expect seconds <= 19 * pace }

      scenarios.close("viewer")
    }
  })
}

test "setting the clock back a little doesn't hold up the carts or a sweep" {
  step = each(59s, 30s)
  with_server(() => {
    ann_sweeps()
    scenarios.move_clock(-step)
    wait(20s)
    times = seconds_left("ann", "market")
    expect 25 <= times[0] <= 27
    expect times == List.filled_by(5, ahead => times[0] + 45 * ahead)
    expect ask("ann", "sweep") == swept_again
    wait(30s)
    expect rows("ann", "market", ["CART"])[0] == "2"
  })
}

test "a wait that a step back has ended doesn't return when the clock catches up" {
  with_server(() => {
    ann_sweeps()
    scenarios.move_clock(-2m)
    wait(3m)
    expect ask("ann", "sweep") == swept_again

    // The new sweep has a wait of its own.
    play("ann", "pack 5 4")
    wait(2s)
    expect ask("ann", "sweep").starts_with("NO The market is still clean")
  })
}

test "any step back moves deadlines no more than it has to, and ends just the waits that it passes" (
  pause: Pause,
  step: u8,
) {
  allowed: List<Int> = [45, 90, 135, 180, 225, 855, 855, 855, 855]
  with_server(() => {
    ann_sweeps()
    wait(1s * pause)
    before = deadlines()
    scenarios.move_clock(-1s * step)
    wait(2s)
    after = deadlines()
    for at, limit in allowed {
      // Between two and three seconds have passed.
      at_the_step = min(before[at] + step, limit)
      expect at_the_step - 3 <= after[at] <= at_the_step
    }

    // The market looks at the clock once a second, so it may miss a step to just before the sweep.
    wait(1s * step)
    if step <= pause {
      expect ask("ann", "sweep").starts_with("NO The market is still clean")
    }

    if step >= pause + 2 { expect ask("ann", "sweep") == swept_again }
  })
}
