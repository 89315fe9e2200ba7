// The slowest link that a listener is promised to keep up on. Its numbers are README.md's, and
// aren't taken from the code that keeps the promise.

const bytes_per_second = 16_000
const max_delay = 3s

pub type SlowLink { clears_at: MonotonicTime }

pub fn SlowLink.new() -> SlowLink { SlowLink { clears_at: Clock.monotonic() } }

// Carries bytes that have just been collected, and that may have been ready from `since` on.
// Returns true if they arrive in time.
pub fn SlowLink.carries_in_time(edit self, size: Int, since: MonotonicTime) -> Bool {
  @clears_at = max(@clears_at, Clock.monotonic()) + 1s * size / bytes_per_second
  @clears_at - since <= max_delay
}
