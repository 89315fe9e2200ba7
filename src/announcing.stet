// Holds back a long announcement until a listener on a slow link could keep up with it.
import shared_state
import tasks
import server/listener
import ./pace
import ./refusal { Refusal }
import ./room { Room, Shared }

data TooSoon { news: Text }

// Makes a change together with the announcement that it returns. Only making it shows how long that
// is, so one that comes too soon is dropped, and made again later. Returns false if a shutdown
// drops it for good.
pub fn change_and_announce(change: fn(edit Room) -> Text fails Refusal) -> Bool {
  loop {
    shared_state.change(Shared, (room, tx) => {
      news = change(edit room)
      if not room.outboxes.backlog.admits(news, Clock.monotonic()) { fail TooSoon { news } }
      room.outboxes.tell_everyone(edit tx, news)
    }) catch TooSoon { news } {
      if not wait_for_backlog(news) { return false }
      continue
    }

    return true
  }
}

// This is for something that has already happened, so it's announced even in a shutdown.
pub fn announce(news: Str) {
  _ = wait_for_backlog(news)
  shared_state.change(Shared, (room, tx) => room.outboxes.tell_everyone(edit tx, news))
}

// Returns false if a shutdown cuts the wait short.
fn wait_for_backlog(news: Str) -> Bool {
  while not is_admitted(news) {
    if listener.is_draining() or tasks.sleep(pace.retry_delay_for(news)) is not :woke {
      return false
    }
  }

  true
}

fn is_admitted(news: Str) -> Bool {
  shared_state.read(Shared, room => room.outboxes.backlog.admits(news, Clock.monotonic()))
}
