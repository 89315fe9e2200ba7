// How fast visitors' lines are acted on. Most lines are announced to the whole room, so a flood
// that wasn't made to wait would overflow everyone else's outbox.
import server/rate

// One address can use at most half of the room's pace.
const address_lines = rate.Rate { name: "lines", n: 40, per: 1s, burst: 40 }

// A whole burst has to fit in an outbox, however many addresses it comes from.
const room_lines = rate.Rate { name: "room_lines", n: 80, per: 1s, burst: 40 }

// Returns true if a line from this address may be acted on now, and counts it.
pub fn admit_line(source: u64) -> Bool {
  rate.spend(address_lines, "{source}", 1) and rate.spend(room_lines, "", 1)
}

// How long to wait before asking again. If this were fixed, the same few visitors would be first
// to ask each time, and the others would never be heard.
pub fn retry_delay() -> Duration { 25ms + Duration.from_ms(Random.below(50)) }
