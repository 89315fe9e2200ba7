// A scene runs the real main on a simulated network and clock. This file starts the server for one,
// and tests the starting itself. The other scenes are in src/scenes/, by subject.
import server/scenarios
import ./scenes/client { saved_as, say, sit }

with scenarios

// The beats are slow, so that a test can say a good deal within one verse.
pub const beat_length = 5s

pub fn with_server(scenario: fn()) { with_server_on([], scenario) }

pub fn with_server_on(files: [(Str, [u8])], beat: Duration = beat_length, scenario: fn()) {
  scenarios.run(
    main,
    settings: ["--listen", "127.0.0.1:8090", "--beat", "{beat}"],
    files: files,
    scenario,
  )
}

test "a beat that's too short or too long is refused" {
  with_server(() => {
    expect scenarios.run_command(
      "--listen 127.0.0.1:8091 --beat {each("0s", "9ms", "61s")}"
    ).exit_code == 2
  })
}

test "a second server can't open a songbook that's in use, and the first goes on saving" {
  with_server(() => {
    sit("ann", "tenor")
    expect say("ann", "save 1 Hope") == saved_as("Hope", 1)
    expect scenarios.run_command("--listen 127.0.0.1:8091").exit_code == 3
    expect say("ann", "save 1 Joy") == saved_as("Joy", 2)
  })
}
