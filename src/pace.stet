// How fast visitors' lines are acted on. Most lines are announced to the whole room, so a flood
// that wasn't made to wait would delay everyone else's beats, and then overflow their outboxes.
import tasks
import server/listener
import server/rate

// One address can use at most half of the room's pace.
const address_lines = rate.Rate { name: "lines", n: 40, per: 1s, burst: 40 }

// A whole burst has to fit in an outbox, however many addresses it comes from.
const room_lines = rate.Rate { name: "room_lines", n: 80, per: 1s, burst: 40 }

// Returns true if a line from this address may be acted on now, and counts it.
pub fn admit_line(source: u64) -> Bool {
  rate.spend(address_lines, "{source}", 1) and rate.spend(room_lines, "", 1)
}

// How long to wait before asking again. If this were fixed, the same few visitors would be first
// to ask each time, and the others would never be heard.
pub fn retry_delay() -> Duration { 25ms + Duration.from_ms(Random.below(50)) }

// Waits for a while after a line wasn't admitted. A shutdown ends the connection instead.
pub fn pause(edit connection: listener.Connection) {
  connection.flush()
  if listener.is_draining() { fail listener.EndReason.draining }
  if tasks.sleep(retry_delay()) is not :woke { fail listener.EndReason.aborted }
}

// ## Long announcements

// A listener is promised to keep up at 16,000 bytes a second. What announcements leave of that is
// for the beats, the listener's own replies and the network's overhead.
const announced_per_second = 14_000

// A command that announces no more than this waits only as a line does. That's any command but a
// write of more than 8 notes, or a call or save of a title that's long in bytes.
const max_short_size = 160

// However many short ones there are, they leave some of the link to the others.
claim room_lines.n * max_short_size < announced_per_second

// This is enough for any call or save, and for a write of 21 notes.
const max_phrase_size = 320

// A long announcement waits while the backlog is longer than this. What doesn't wait can add two
// seconds more, with a burst of short ones and a full room going home at once.
const max_backlog = 500ms

// An announcement is sent with a newline after it.
fn size_of(news: Str) -> Int { news.size + 1 }

// How far the announcements have got ahead of the slowest link. Nobody's real link is measured, so
// a visitor who stops reading slows nobody.
pub type Backlog { clears_at: MonotonicTime = MonotonicTime.distant_past() }

pub fn Backlog.new() -> Backlog { Backlog {} }

pub fn Backlog.add(edit self, news: Str, now: MonotonicTime) {
  @clears_at = max(@clears_at, now) + 1s * size_of(news) / announced_per_second
}

// Returns true if this announcement may be made now.
pub fn Backlog.admits(self, news: Str, now: MonotonicTime) -> Bool {
  size_of(news) <= max_short_size or @clears_at - now <= max_backlog
}

// The longest announcements ask again less often. So a phrase, a call or a save soon gets past a
// flood of whole parts, and yet no length is shut out.
pub fn retry_delay_for(news: Str) -> Duration {
  retry_delay() * if size_of(news) <= max_phrase_size { 1 } else { 10 }
}
