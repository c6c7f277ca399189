// dryrun --listen HOST:PORT [--pace 100ms]
//
// Cuts a virtual block along a tool path, and reports collisions. README.md gives the protocol.

import cli
import net
import tasks
import server/listener
import ./runner
import ./state { Shared }
import ./talk

data Options is cli.Cli {
  listen: net.Address,  // where clients connect
  pace: Duration?,      // how long each move takes at least, to watch a run slowly
}

// The exit code is 2 for a bad option, and 1 for any other failure.
fn main() {
  options = cli.read<Options>("dryrun")
  with Shared = state.new() { serve(options) }
}

fn serve(options: Options) {
  Options { listen: address, pace } = options
  has_listened = listener.serve(
    address.host,
    address.port,
    talk.options,
    port => Console.line("listening on {address.line_with_port(port)}"),
    connection => talk.handle_connection(edit connection),
    talk.send_goodbye,
    background: () => runner.work_through_runs(pace),
  )
  if not has_listened { tasks.quit(1) }
}
