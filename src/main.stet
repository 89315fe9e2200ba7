// hollow-square --listen HOST:PORT [--beat 1s] [--data DIR]
//
// A looping four-part song, which visitors rewrite through a plain line-by-line client.
import cli
import net
import system
import tasks
import server/listener
import server/saved_state
import ./metronome
import ./room { Shared }
import ./songbook { database }
import ./talk

// Nothing is added to the songbook unless the room has checked that its leader asked for it.
claim before songbook.Songbook.add(_, page) { room.Room.page_to_save returned page }

type BeatLength = Duration where 10ms <= it <= 1m, "has to be from 10ms to 1m"

data Options is cli.Cli {
  listen: net.Address,    // where visitors connect
  beat: BeatLength = 1s,  // how long each beat lasts
  data: cli.File?,        // the folder that holds the songbook (data by default)
}

// The exit code is 2 for a bad option, 3 if the songbook is in use, 4 if it's damaged, and 1 for
// any other failure.
fn main() {
  system.private_file_modes()
  options = cli.read<Options>("hollow-square")
  folder: Path = options.data?.path() else "data"
  with saved_state.Store = database.open_in(folder), Shared = room.new() {
    database.upkeep().run(() => serve(options.listen, options.beat))
  }
}

fn serve(address: net.Address, beat: BeatLength) {
  has_listened = listener.serve(
    address.host,
    address.port,
    talk.options,
    port => Console.line("listening on {address.line_with_port(port)}"),
    connection => talk.handle_connection(edit connection),
    talk.send_goodbye,
    background: () => metronome.keep_time(beat),
  )
  if not has_listened { tasks.quit(1) }
}
