// Kitchen Marble Run: a game server that players reach with a plain line-by-line client.
import cli
import net
import tasks
import server/listener
import ./bank { Bank }
import ./game { Game }
import ./kitchen { Shared }
import ./party { Pace, Party }
import ./talk

// Chips are only ever given by Party.give, which takes them from the seat of the person who asked.
claim never uses Bank.hand_over except [Game.give]
claim never uses Game.give except [Party.give]

data Options is cli.Cli {
  listen: net.Address,         // where players connect
  move_time: Duration = 90s,   // how long players have for each move
  reveal_time: Duration = 2s,  // the pause after each piece is turned over
}

// The exit code is 2 for a bad option, and 1 for any other failure.
fn main() {
  Options { listen: address, move_time, reveal_time } = cli.read<Options>("marble-run")
  if move_time <= 0s {
    fail cli.invalid("marble-run", "--move-time has to be more than 0")
  }

  if reveal_time < 0s {
    fail cli.invalid("marble-run", "--reveal-time can't be negative")
  }

  with Shared = kitchen.new(Pace { move_time, reveal_time }) {
    has_listened = listener.serve(
      address.host,
      address.port,
      talk.options,
      port => Console.line("listening on {address.line_with_port(port)}"),
      connection => talk.handle_connection(edit connection),
      talk.send_goodbye,
      background: kitchen.watch_deadlines,
    )
    if not has_listened { tasks.quit(1) }
  }
}
