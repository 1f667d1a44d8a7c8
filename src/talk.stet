// Handles one connection: it reads each line, and sends what the player is told.
import net
import tasks
import server/listener
import ./cards
import ./pieces { Piece }

const max_line_size = 256

pub const options: listener.Options = listener.Options {
  idle_timeout: 30m,
  shutdown_timeout: 4s,
  files_per_connection: 0,
  limits: tasks.Limits { cpu: :per_slice(10s), memory: 2 << 20 },
}

pub fn handle_connection(edit connection: listener.Connection) {
  loop {
    connection.mark_idle()
    line = connection.read_line(max_line_size)
    connection.send(if line == "pieces" { cards.list(Piece.all) } else { "Sorry: try pieces.\n" })
  }
}

// The listener calls this whenever a connection ends, unless handle_connection returned normally.
pub fn send_goodbye(socket: net.Conn, reason: listener.EndReason) {
  goodbye = match reason {
    :full => "The kitchen is full. Try again later.\n"
    :draining => "The kitchen is closing. Goodbye.\n"
    :idle => "You've been quiet for a long time. Goodbye.\n"
    :too_long => "That line was too long. Goodbye.\n"
    :stopped(_) | :closed | :aborted => return
  }

  _ = Net.write(socket, goodbye)
}
