// Keeps the song moving, whether or not anyone is in the room.
import shared_state
import tasks
import ./room { Shared }

// Runs until it's canceled.
pub fn keep_time(beat_length: Duration) {
  var due = Clock.monotonic() + beat_length
  while tasks.sleep(max(due - Clock.monotonic(), 0s)) is :woke {
    tasks.isolated(
      () => shared_state.change(Shared, (room, tx) => room.sing_beat(edit tx))
    ) catch why {
      Log.line("a beat wasn't sung: {why}")
    }

    // Counting from when a beat was due avoids drift. After a stall, the song carries on from where
    // it stopped, without rushing to catch up.
    due += beat_length
    now = Clock.monotonic()
    if due < now { due = now + beat_length }
  }
}
