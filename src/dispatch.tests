// Floods of commands. A scene's clients all have one address, so these tests leave out the sockets,
// and give each visitor an address of their own.
import system { FakeDisk, FakeEnv }
import tasks
import server/saved_state
import ./greeting { depart }
import ./metronome
import ./outboxes
import ./pace
import ./slow_link { SlowLink }

with Fs, Disk, FileInfo, FileControl = FakeDisk.new(), Env = FakeEnv.new(), Shared = room.new()

// A name and a title are as long as they can be, since announcements repeat them.
fn name_of(source: Int) -> Name { "{source}".pad_start(company.max_name_size, 'v') }

fn longest_title(number: Int) -> Text { "\u{10400}".repeat(57) + number.zero_pad(3) }

fn come_in(source: Int) {
  pace.wait_until_admitted(u64(source))
  shared_state.change(Shared, (room, tx) => room.arrive(edit tx, name_of(source)))
}

fn collect(source: Int) -> outboxes.Outbox {
  shared_state.change(Shared, (room, _) => room.outboxes.collect(name_of(source)))
}

// Returns how long the line waited after the pace had let it in, or none if it was refused.
fn type_line(source: Int, line: Str) -> Duration? {
  pace.wait_until_admitted(u64(source))
  start = Clock.monotonic()
  _ = collect(source)
  _ = carry_out(name_of(source), u64(source), line) catch _ { return none }
  Clock.monotonic() - start
}

fn write_of(notes: Size) -> Text { "write 1{" F#4".repeat(notes)}" }

type Notes = Int where 1 <= it <= 64
type Crowd = Int where 1 <= it <= 40
type Seconds = Int where 1 <= it <= 10
type Act = write(Notes) | call | save | move_part | prefer | pass_the_lead | come_back
type Habit = List<Act> where 1 <= it.size <= 3

// These visitors repeat their habit as fast as they may, and then go home.
data Flood { crowd: Size, habit: List<Act>, lasts: Duration }

fn act(source: Int, next: Act, number: Int) {
  lines: List<Text> = match next {
    :write(notes) => [write_of(notes)]
    :call => ["call 1"]
    :save => ["save 1 {longest_title(number % 1000)}"]
    :move_part => ["octave down", "octave up"]
    :prefer => ["prefer steps 10"]
    :pass_the_lead => ["leave", "join treble"]
    :come_back => {
      depart(name_of(source))
      come_in(source)
      ["join treble"]
    }
  }

  for line in lines { _ = type_line(source, line) }
}

const listener_source = 0
const singer_source = 1

// Leaves the draft with 64 beats in G major, as page 1 has.
fn prepare_the_room() {
  for source in [listener_source, singer_source] { come_in(source) }
  for line in ["join treble", "key G major", "beats 64"] { _ = type_line(singer_source, line) }
  for _ in 0..16 {
    shared_state.change(Shared, (room, tx) => room.sing_beat(edit tx))
  }

  expect type_line(singer_source, "save 2 {longest_title(0)}") is not none
  _ = type_line(singer_source, "leave")
}

// Checks that a slow link carries each line in time, until canceled.
fn listen_slowly() {
  step = 50ms
  var link = SlowLink()
  while tasks.sleep(step) is :woke {
    outbox = collect(listener_source)
    expect not outbox.is_last
    expect link.carries_in_time(outbox.text.size, since: Clock.monotonic() - step)
  }
}

fn keep_up(source: Int, flood: Flood) {
  end = Clock.monotonic() + flood.lasts
  var acts = 0
  while Clock.monotonic() < end {
    act(source, flood.habit[acts % flood.habit.size], 61 * source + acts)
    acts += 1
  }

  depart(name_of(source))
}

// The singer does `sing` during the floods, while the listener is on a slow link.
fn check_floods(floods: [Flood], sing: concurrent fn()) {
  prepare_the_room()
  flooders = floods.flat_map(flood => List.filled(flood.crowd, flood))
  first = singer_source + 1
  for source in first..first + flooders.size {
    come_in(source)
    _ = type_line(source, "join treble")
  }

  _ = type_line(singer_source, "join treble")
  _ = collect(listener_source)
  _ = tasks.cancel_when(
    () => {
      tasks.all(
        sing,
        () => tasks.each_index(flooders.size, at => keep_up(first + at, flooders[at])),
      )
      tasks.sleep(100ms)
    },
    () => { _ = tasks.all(listen_slowly, () => metronome.keep_time(1s)) },
  )
}

// Short commands wait for the pace of lines, and for nothing else.
fn type_short_commands() {
  for line in ["who", write_of(8), "clear", "prefer open 10", "join bass", "show next"] {
    _ = tasks.sleep(500ms)
    expect type_line(singer_source, line) == 0s
  }
}

test "whatever others type, a listener on a slow link keeps up, and short commands aren't held" (
  writers: Crowd,
  notes: Notes,
  others: Crowd,
  habit: Habit,
  seconds: Seconds,
) with saved_state.Store = database.open_in("data") {
  floods = [
    Flood { crowd: writers, habit: [:write(notes)], lasts: 10s },
    Flood { crowd: others, habit, lasts: 1s * seconds },
  ]

  database.upkeep().run(() => check_floods(floods, type_short_commands))
}

test "a listener on a slow link keeps up with a full room, even when most of it leaves at once"
    with saved_state.Store = database.open_in("data") {
  floods = [
    Flood { crowd: 230, habit: [:write(each(8, 9, 64))], lasts: 5s },
    Flood { crowd: 24, habit: [:write(64)], lasts: 10s },
  ]

  database.upkeep().run(() => check_floods(floods, type_short_commands))
}

test "a whole part is still written while others keep up a flood of shorter ones"
    with saved_state.Store = database.open_in("data") {
  flood = Flood { crowd: each(1, 10), habit: [:write(each(8, 16, 32, 63))], lasts: 30s }
  database.upkeep().run(() => check_floods([flood], () => {
    _ = tasks.sleep(3s)
    expect type_line(singer_source, write_of(64)) is some(waited) and waited < 10s
  }))
}

// The pace of lines alone would hold each of these for 2.5 seconds on average.
test "a phrase of 21 notes gets past 200 visitors who write whole parts"
    with saved_state.Store = database.open_in("data") {
  flood = Flood { crowd: 200, habit: [:write(64)], lasts: 50s }
  database.upkeep().run(() => check_floods([flood], () => {
    start = Clock.monotonic()
    for _ in 0..20 { expect type_line(singer_source, write_of(21)) is not none }
    expect Clock.monotonic() - start < 20 * 2.5s
  }))
}

// Each leader has a new address, so together they use the room's whole pace.
fn lead_in_turn(next: Act) {
  _ = type_line(singer_source, "leave")
  for source in 2..20 {
    come_in(source)
    _ = type_line(source, "join treble")
    for number in 0..40 { act(source, next, 40 * source + number) }
    depart(name_of(source))
  }
}

test "a listener on a slow link keeps up with leaders who call or save the longest titles"
    with saved_state.Store = database.open_in("data") {
  next = each(Act.call, Act.save)
  database.upkeep().run(() => check_floods([], () => lead_in_turn(next)))
}
