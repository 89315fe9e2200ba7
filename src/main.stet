// hollow-square --listen HOST:PORT [--beat 1s]
//
// A looping four-part song, which visitors rewrite through a plain line-by-line client.
import cli
import net
import system
import tasks
import server/listener
import ./metronome
import ./room { Shared }
import ./talk

type BeatLength = Duration where 10ms <= it <= 1m, "has to be from 10ms to 1m"

data Options is cli.Cli {
  listen: net.Address,    // where visitors connect
  beat: BeatLength = 1s,  // how long each beat lasts
}

// The exit code is 2 for a bad option, and 1 for any other failure.
fn main() {
  system.private_file_modes()
  Options { listen: address, beat } = cli.read<Options>("hollow-square")
  with Shared = room.new() {
    has_listened = listener.serve(
      address.host,
      address.port,
      talk.options,
      port => Console.line("listening on {address.line_with_port(port)}"),
      connection => talk.handle_connection(edit connection),
      talk.send_goodbye,
      background: () => metronome.keep_time(beat),
    )
    if not has_listened { tasks.quit(1) }
  }
}
