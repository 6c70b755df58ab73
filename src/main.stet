// A simulated chiller plant, served over Modbus TCP.

// A panic on the clock's task would end the server.
must only panic explicitly

import cli
import net
import tasks
import server/listener
import ./simulation { Shared, Speed }
import ./talk

data Options is cli.Cli {
  listen: net.Address,  // where clients connect
  speed: Speed = 1,     // simulated seconds for each real one, or 0 to begin paused
}

// The exit code is 2 for a bad option, and 1 for any other failure.
fn main() {
  Options { listen: address, speed } = cli.read<Options>("chiller-plant")
  with Shared = simulation.new(speed) {
    has_listened = listener.serve(
      address.host,
      address.port,
      talk.options,
      port => Console.line("listening on {address.line_with_port(port)}"),
      connection => talk.handle_connection(edit connection),
      talk.send_goodbye,
      background: simulation.keep_time,
    )
    if not has_listened { tasks.quit(1) }
  }
}
