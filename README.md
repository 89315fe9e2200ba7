# The Hollow Square

A four-part song that circles for as long as the server runs, after the manner of shape-note singing. Join a section and rewrite its notes, and stand-ins harmonize around whatever people write. The lead goes round the singers, and the leader can save a favorite verse to the songbook.

    stet build
    tmp/main --listen 127.0.0.1:7040

`--beat 2s` changes the tempo (a beat is 1s by default), and `--data DIR` moves the songbook from `./data`. There are no accounts, so anyone who can reach the address can sing.

## Singing
Connect with any line-by-line client that shows UTF-8, such as `nc 127.0.0.1 7040`, and type a name. Each beat arrives as a line:

    ~ Verse 2, 16 beats
            treble      alto        tenor       bass
    2.01    ●sol G4     ●sol G4     ◣FA  C4     ◣fa  C3
    2.02    ■la  A4     ◣fa  F4     ◣FA  C4     ■la  A2
    2.03    ●sol G4     ●sol D4     ◆MI  B3     ◆mi  B2

A note is its shape, its syllable and its pitch. The scale is C major, sung *fa sol la fa sol la mi*. People's notes are in CAPITALS, and the others are the stand-ins'. To begin with, the tenor has Old Hundred. Try this:

    hush
    join tenor
    write 1 sol la fa sol
    prefer open 10
    show next
    listen

Everything that changes the music takes effect together, when the next verse begins.

| Type | To |
|-|-|
| `join alto`, `leave` | take over treble, alto, tenor or bass, or stand aside |
| `write 5 fa sol+ G4 - ?` | rewrite your part from beat 5. `fa` is the nearest fa to the note before, `sol+` is the next sol above it (`sol-` is below), `G4` is an exact pitch, `-` is a rest, and `?` leaves the beat to the stand-in |
| `clear` | ask the stand-in for a whole new part |
| `prefer open 9` | ask for full chords (0), or bare fifths and octaves (10) |
| `prefer steps 2` | ask for bold leaps (0), or singable steps (10) |
| `show`, `show 1`, `show next` | see this verse, a recent one, or the draft of the next |
| `hush`, `listen` | stop the beats while you type, and start them again |
| `book`, `book 21`, `page 1` | list the songbook's newest pages or those from 21 on, or read one |
| `who`, `help`, `quit` | see the square, see the commands, or go home |

Seated singers take turns to lead, for three verses each. The leader can also type:

| Type | To |
|-|-|
| `save 1 Morning Light` | keep verse 1 in the songbook, under that title |
| `call 1` | sing page 1 next |
| `beats 24` | make all four parts that long, from 4 to 64 |

Lines from the server begin with `~` for a new verse, `*` for something that a person did, and `!` for a refusal.

## What's proved
- All four parts have the same number of beats. The types ensure it, since a verse is a list of beats that each have four notes.
- In every verse, each stand-in's note is within its section's range.
- Each new verse has every note and rest that people have in the draft, on the same beat and in the same section, and they stay in the draft afterward. Changing the number of beats loses none of them.
- A write puts its notes where they were aimed and changes no others. One that runs past the end changes nothing.
- A verse doesn't change until its last beat has been sung.
- Nobody jumps the line to lead, and each verse brings every waiting singer's turn closer.
- A page is added to the songbook only after a check that the singer who signs it was the leader. This assumes that the store's library works as its authors say.

## What's checked at run time
A change to the songbook that would alter or remove a page is refused.

## What's only tested
- Reading commands and syllables, passing them to the proved code, and writing out the beats.
- That everyone hears the same beats in the same order, including in a full room of 256.
- That the line to lead holds exactly those who are seated, and is told of each new verse.
- That stand-ins follow the room's preferences, leave an occupied section alone, and don't clash with a lone tune.
- That a saved page is the verse as it was sung, and survives a crash or a power failure once it's announced.

NOTES.md has the choices that were made where the brief is silent.
