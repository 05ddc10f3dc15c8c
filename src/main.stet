// broker --listen HOST:PORT [--gap 2s] [--timeout 10s]
//
// Tells each warehouse robot about the robots whose plans come close to its own. README.md
// describes the protocol.

import cli
import net
import tasks
import server/listener
import ./broker_clock
import ./hang_ups
import ./link_tracker { LinkTracker, LinkTrackerState }
import ./state { Shared }
import ./talk

type Gap = Duration where 0s <= it <= 1h
type Timeout = Duration where it > 0s

data Options is cli.Cli {
  listen: net.Address,     // where robots connect
  gap: Gap = 2s,           // robots conflict if one enters a cell this soon after another leaves
  timeout: Timeout = 10s,  // how long a robot may be silent before it counts as lost
}

// The exit code is 2 for a bad option, and 1 for any other failure.
fn main() {
  Options { listen: address, gap, timeout } = cli.read<Options>("broker")
  started_at = broker_clock.now()
  with Shared = state.new(gap.ms()), LinkTracker = LinkTrackerState() {
    has_listened = listener.serve(
      address.host,
      address.port,
      talk.options(timeout),
      port => Console.line("listening on {address.line_with_port(port)}"),
      connection => talk.handle_connection(edit connection, started_at),
      talk.send_goodbye,
      background: hang_ups.keep_retrying,
    )
    if not has_listened { tasks.quit(1) }
  }
}
