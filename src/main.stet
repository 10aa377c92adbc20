// Directions for a Century Hence: a treasure game, played over TCP a line at a time.

import cli
import net
import shared_state
import tasks
import server/listener
import ./game { Game, Settings }
import ./secrecy  // Nothing calls it. The import makes its proofs count among the program's own.
import ./state { Shared }
import ./talk

type Rounds = Int where it >= 1
type StageTime = Duration where it >= 1s, "must be at least 1s"

data Options is cli.Cli {
  listen: net.Address,        // where players connect
  rounds: Rounds = 4,         // how many rounds make a voyage
  bury_time: StageTime = 5m,  // how long buriers have to write their notes
  dig_time: StageTime = 3m,   // how long everyone has to dig
  seed: Int?,                 // repeats the same islands, so keep it from the players
}

// The exit code is 2 for a bad option, and 1 for any other failure.
fn main() {
  // Only the host can make the islands repeat.
  claim before Game.new(_, used) {
    last cli.read<Options> returned options and options.seed == used
  }

  Options { listen: address, rounds, bury_time, dig_time, seed } = cli.read<Options>("century")
  settings = Settings { rounds, bury_time, dig_time }
  idle_timeout = bury_time + dig_time + 1h  // Sitting through a round mustn't count as idling.
  with Shared = state.new(Game(settings, seed)) {
    has_listened = listener.serve(
      address.host,
      address.port,
      talk.options,
      port => Console.line("listening on {address.line_with_port(port)}"),
      connection => talk.handle_connection(edit connection, idle_timeout),
      talk.send_goodbye,
      background: watch_clock,
    )
    if not has_listened { tasks.quit(1) }
  }
}

// Moves the game on when a deadline passes and nobody is typing.
fn watch_clock() {
  while tasks.sleep(1s) is :woke {
    shared_state.change(Shared, (shared, tx) => shared.advance(edit tx, Clock.monotonic()))
  }
}
