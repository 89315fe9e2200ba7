// Waits to have one line acted on, as a connection does.
pub fn wait_until_admitted(source: u64) {
  while not admit_line(source) { _ = tasks.sleep(retry_delay()) }
}

// Each address sends that many lines as fast as it may. Returns when each line was admitted.
fn flood(addresses: Size, lines: Size) -> List<List<Duration>> {
  start = Clock.monotonic()
  tasks.map_index(addresses, source => List.filled_by(lines, _ => {
    wait_until_admitted(u64(source))
    Clock.monotonic() - start
  }))
}

test "one address gets 40 lines at once, and then 40 a second" {
  times = flood(1, 240)[0]
  expect times.count(time => time < 25ms) == 40
  expect 5s <= times[239] < 5.1s
}

test "any number of addresses get 40 lines at once between them, and then 80 a second" {
  addresses = each(4, 40, 220)
  times = flood(addresses, 440 / addresses).flat_map(times => times).sorted()
  expect times.count(time => time < 12ms) == 40
  for index, time in times { expect time >= 12.5ms * (index - 40) }
  expect times[439] < 6s
}

test "a singer is still heard while a hundred addresses flood the room" {
  start = Clock.monotonic()
  tasks.cancel_when(
    () => for _ in 0..5 {
      _ = tasks.sleep(1001ms)  // With a fixed delay, this would always be just behind the others.
      wait_until_admitted(1000)
    },
    () => tasks.each_index(
      100,
      source => while Clock.monotonic() - start < 30s {
        if not admit_line(u64(source)) and tasks.sleep(retry_delay()) is not :woke { return }
      },
    ),
  )

  expect Clock.monotonic() - start < 30s
}
