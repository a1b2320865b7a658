// A simulated vault of rolling shelves, served over TCP. README.md describes the protocol.
import cli
import net
import shared_state
import tasks
import server/listener
import ./rail { AisleCount, CarriageCount, Rail }
import ./state { Shared }
import ./talk
import ./vault { Vault }

// Simulates a vault of motorized shelves.
data Options is cli.Cli {
  port: net.Port,                // where to listen, on this machine
  carriages: CarriageCount = 8,  // how many carriages are on the rail
  aisles: AisleCount = 2,        // how many aisles there's room for
  manual_clock: Bool,            // time passes only when a client sends TICK
}

// The exit code is 2 for a bad option, and 1 for any other failure.
fn main() {
  options = cli.read<Options>("vault")
  with Shared = shared_state.new(Vault(Rail(options.carriages, options.aisles))) {
    has_listened = listener.serve(
      "127.0.0.1",
      options.port,
      talk.options,
      port => Console.line("listening on 127.0.0.1:{port}"),
      connection => talk.handle_connection(edit connection),
      talk.send_goodbye,
      background: () => if not options.manual_clock { state.run_clock() },
    )
    if not has_listened { tasks.quit(1) }
  }
}
