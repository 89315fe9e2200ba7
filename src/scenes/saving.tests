// Saving, reading and calling pages of the songbook.
import tasks
import server/scenarios {
  checkpoint, close, power_loss, send_sigterm, set_disk_fault, start, write_bytes,
  write_bytes_until,
}
import /src/main { beat_length, with_server, with_server_on }
import ./client {
  enter, exchange, hear_until, hear_verse, is_beat, lines_of, longest_writes, perform, receive,
  saved_as, say, sit,
}

with scenarios

const first_page_has_it: List<Text> = ["! Page 1 already has that title."]

// An earlier release saved the opening verse here three times, under titles that are now refused.
const songbook_with_refused_titles = embed "songbooks/refused_titles/"

type Seconds = Int where 0 <= it <= 12

table Errand | line: Str {
  save       | "save 1 Again"
  save_twice | "save 1 Hope"
  list       | "book"
  open       | "page 1"
  call       | "call 1"
  write      | "write 1 fa"
}

test "the leader saves a verse as it was sung, and it survives a power failure" {
  with_server(() => {
    sit("ann", "tenor")
    sit("bo", "alto")
    perform("bo", ["write 1 - la"])
    _ = hear_verse("ann", 2)
    favorite = say("ann", "show")
    perform("ann", ["clear"])
    _ = hear_until("ann", "3.01 ")

    expect say("bo", "save 2 Mine")[0].starts_with("! Only the leader")
    expect say("ann", "save 4 Soon") == ["! The room remembers verses 1 to 3."]
    for line in ["save", "save 2", "save Morning Light", "save 2 a\u{1b}b"] {
      expect say("ann", line)[0].starts_with("! Try it like this: save")
    }

    news = "* ann saves verse 2 as \"Morning Light\", on page 1 of the songbook."
    expect say("ann", "save 2 Morning Light") == [news] and receive("bo") == [news]
    expect say("ann", "save 3 morning light") == ["! Page 1 already has that title."]

    power_loss()
    start([])
    enter("cy")
    heading = "Page 1: \"Morning Light\", 16 beats in C major, saved by ann"
    expect say("cy", "book") == ["The songbook has 1 page.", heading]
    expect say("cy", "page 1") == [heading] + favorite[1..]
    expect say("cy", "page 2")[0].starts_with("! The songbook has no such page.")
  })
}

test "a title keeps its capitals but not its extra spaces, and a listing can be empty" {
  with_server(() => {
    sit("ann", "tenor")
    enter("bo")
    news = saved_as("Morning Light", 1)
    expect say("ann", "SAVE 1   Morning    Light") == news and receive("bo") == news
    expect say("ann", "book 2") == ["The songbook has 1 page."]
  })
}

test "a title needs a letter or a digit, in any script" {
  with_server(() => {
    sit("ann", "tenor")
    for title in ["\u{a0}", "\u{200b}", "..."] {
      expect say("ann", "save 1 {title}") == ["! A title needs a letter or a digit."]
    }

    expect say("ann", "save 1")
      == ["! Try it like this: save 3 Morning Light (a verse, and a title of up to 60 characters)"]
    expect say("ann", "book") == ["The songbook has 0 pages."]
    expect say("ann", "save 1 朝の光") == saved_as("朝の光", 1)
    expect say("ann", "save 1 1551") == saved_as("1551", 2)
  })
}

test "a title is the same in any case, however its accents were typed, and after a restart" {
  with_server(() => {
    sit("ann", "tenor")
    expect say("ann", "save 1 Caf\u{e9}") == saved_as("Caf\u{e9}", 1)
    expect say("ann", "save 1 CAF\u{c9}") == first_page_has_it
    expect say("ann", "save 1 Cafe\u{301}") == first_page_has_it
    expect say("ann", "save 1 Cafe") == saved_as("Cafe", 2)

    send_sigterm()
    close("ann")
    start([])
    sit("ann", "tenor")
    expect say("ann", "save 1 CAF\u{c9}") == first_page_has_it
  })
}

test "a title is the same with any kind of space, but not with none" {
  with_server(() => {
    sit("ann", "tenor")
    expect say("ann", "save 1 Morning Light") == saved_as("Morning Light", 1)
    expect say("ann", "save 1 Morning\u{a0}Light") == first_page_has_it
    expect say("ann", "save 1 \u{3000}Morning Light") == first_page_has_it
    expect say("ann", "save 1 MorningLight") == saved_as("MorningLight", 2)
  })
}

test "a songbook that has blank and matching titles still opens, and keeps its pages" {
  with_server_on(songbook_with_refused_titles, () => {
    sit("ann", "tenor")
    verse = say("ann", "show")
    headings: List<Text> = [
      "Page 1: \"Caf\u{e9}\", 16 beats in C major, saved by ann",
      "Page 2: \"CAF\u{c9}\", 16 beats in C major, saved by ann",
      "Page 3: \"\u{a0}\", 16 beats in C major, saved by ann",
    ]

    expect say("ann", "book") == ["The songbook has 3 pages."] + headings
    for index, heading in headings {
      expect say("ann", "page {index + 1}") == [heading] + verse[1..]
    }

    expect say("ann", "call 3") == ["* ann calls page 3, \"\u{a0}\", for the next verse."]
    expect say("ann", "save 1 caf\u{e9}") == first_page_has_it
    expect say("ann", "save 1 CAF\u{c9}") == first_page_has_it
    expect say("ann", "save 1 \u{a0}") == ["! A title needs a letter or a digit."]
    expect say("ann", "save 1 Evening Shade") == saved_as("Evening Shade", 4)
  })
}

test "a page that's called is sung once as it was saved, and then the stand-ins are free again" {
  with_server(() => {
    sit("ann", "tenor")
    sit("bo", "tenor")
    saved = say("ann", "show")
    perform("ann", ["save 1 Old Hundred", "clear", "beats 4", "prefer open 0"])
    _ = hear_until("ann", "2.01 ")

    expect say("bo", "call 1")[0].starts_with("! Only the leader")
    expect say("ann", "call 2")[0].starts_with("! The songbook has no such page.")
    expect say("ann", "call 1") == ["* ann calls page 1, \"Old Hundred\", for the next verse."]
    expect say("ann", "show").size == 6
    _ = hear_until("ann", "3.01 ")
    expect say("ann", "show")[1..] == saved[1..]
    _ = hear_until("ann", "4.01 ")
    expect say("ann", "show")[1..] != saved[1..]
  })
}

test "each page is read, listed and called by its own number" {
  with_server(() => {
    sit("ann", "tenor")
    first = say("ann", "show")
    perform("ann", ["beats 4", "write 1 - G3"])
    _ = hear_until("ann", "2.01 ")
    second = say("ann", "show")
    perform("ann", ["save 1 Long", "save 2 Short", "clear", "beats 8"])

    heading = "Page 2: \"Short\", 4 beats in C major, saved by ann"
    expect say("ann", "page 1")[1..] == first[1..]
    expect say("ann", "page 2") == [heading] + second[1..]
    expect say("ann", "book 2") == ["The songbook has 2 pages.", heading]
    perform("ann", ["call 2"])
    _ = hear_until("ann", "3.01 ")
    expect say("ann", "show")[1..] == second[1..]
  })
}

test "the singing goes on when the disk is full, and the leader is told" {
  with_server(() => {
    sit("ann", "tenor")
    set_disk_fault(:full)
    expect say("ann", "save 1 Hope") == ["! That verse wasn't saved. It's safe to try again."]
    expect hear_verse("ann", 2).size == 16
    set_disk_fault(:ok)
    expect say("ann", "save 1 Hope")[0].starts_with("* ann saves")
  })
}

test "a leader whose save waits for the disk isn't cut off by a flood" {
  with_server(() => {
    sit("ann", "tenor")
    sit("bo", "alto")
    perform("ann", ["beats 64", "key G major"])
    _ = tasks.map(["ann", "bo"], name => hear_until(name, "1.02 "))
    set_disk_fault(:slow(7s))

    typed: List<(Text, Text)> = [("ann", "save 1 Hope\n"), ("bo", longest_writes(240))]
    heard = tasks.map(typed, ((name, text)) => {
      lines_of(write_bytes_until(name, text, 1m, reply => reply.bytes().contains("1.06 ")))
    })

    expect heard[0].last() == heard[1].last()
    expect heard[0] == heard[1] and heard[0].any(line => line.starts_with("* ann saves"))
  })
}

test "whatever someone asks, and however slow the disk is, they hear each beat on time" (
  errands: [Errand; 3],
  delay: Seconds,
) {
  with_server(() => {
    sit("ann", "tenor")
    perform("ann", ["save 1 Hope"])
    _ = hear_until("ann", "1.02 ")
    since = checkpoint()
    set_disk_fault(:slow(1s * delay))

    _ = write_bytes("ann", errands.map(errand => "{errand.line}\n").join(""), 200ms)
    for beats in 1..=3 {
      _ = hear_until("ann", "1.0{2 + beats} ")
      expect ((checkpoint().at - since.at) - (beat_length * beats).ms()).abs() < 200
    }
  })
}

test "a save that waits for the disk keeps its place among the replies, and outlasts a shutdown" {
  with_server(() => {
    sit("ann", "tenor")
    set_disk_fault(:slow(2s))
    expect say("ann", "book\nsave 1 Hope\nbook 2") == ["The songbook has 0 pages."]
    since = checkpoint()
    send_sigterm()
    expect since.exit_codes() == [0]
    expect receive("ann") == [
      "* ann saves verse 1 as \"Hope\", on page 1 of the songbook.",
      "The songbook has 1 page.",
      "The singing is over for now.",
    ]
  })
}

test "a page is still announced if its leader's connection breaks while it waits for the disk" {
  with_server(() => {
    sit("ann", "tenor")
    enter("bo")
    set_disk_fault(:slow(12s))
    _ = exchange("ann", "save 1 Hope\n")
    close("ann")
    expect hear_until("bo", "* ann goes home.").filter(line => not is_beat(line))
      == ["* ann saves verse 1 as \"Hope\", on page 1 of the songbook.", "* ann goes home."]
  })
}

test "whatever fails, a page is saved whole or not at all, and one that was announced is kept" {
  with_server(() => {
    sit("ann", "tenor")
    verse = say("ann", "show")
    heard = simulate(() => say("ann", "save 1 Hope"))

    enter("bo")
    page = say("bo", "page 1")
    was_announced = heard.any(line => line.starts_with("* ann saves"))
    was_dropped = page[0].starts_with("! The songbook has no such page.")
    expect page[1..] == verse[1..] or (was_dropped and not was_announced)
  })
}

test "one address can't save without end" {
  with_server(() => {
    sit("ann", "tenor")
    _ = say("ann", "hush")
    for number in 1..=60 {
      expect say("ann", "save 1 Take {number}")[0].starts_with("* ann saves")
    }

    expect say("ann", "save 1 Again") == ["! That's a lot of saving. Try again in a while."]
  })
}
