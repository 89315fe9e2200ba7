// hollow-square --listen HOST:PORT
//
// A looping four-part song, which visitors rewrite through a plain line-by-line client.
import cli
import net
import system
import tasks
import server/listener
import ./room { Shared }
import ./talk

data Options is cli.Cli {
  listen: net.Address,  // where visitors connect
}

// The exit code is 2 for a bad option, and 1 for any other failure.
fn main() {
  system.private_file_modes()
  Options { listen: address } = cli.read<Options>("hollow-square")
  with Shared = room.new() {
    has_listened = listener.serve(
      address.host,
      address.port,
      talk.options,
      port => Console.line("listening on {address.line_with_port(port)}"),
      connection => talk.handle_connection(edit connection),
      talk.send_goodbye,
    )
    if not has_listened { tasks.quit(1) }
  }
}
