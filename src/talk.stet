// Handles one connection.
import net
import server/listener
import ./door
import ./state { database }
import ./terms { coins_text }
import ./traders

pub const options: listener.Options = listener.Options {
  idle_timeout: 5m,
  files_per_connection: 0,
  shutdown_timeout: 4s,
}

pub fn handle_connection(edit connection: listener.Connection) {
  name = door.admit(edit connection) else return
  coins = traders.purse(database.state(), name)
  connection.send("OK Welcome, {name}. You have {coins_text(coins)}.\n")
}

pub fn send_goodbye(socket: net.Conn, reason: listener.EndReason) {
  match reason {
    :full => _ = Net.write(socket, "* The market is too crowded. Come back later.\n")
    :draining => _ = Net.write(socket, "* The market is closing. Goodbye.\n")
    :too_long => _ = Net.write(socket, "NO That line is too long. Goodbye.\n")
    :idle | :stopped(_) | :closed | :aborted => {}
  }
}
