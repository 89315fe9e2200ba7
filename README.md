# The Hollow Square

The Hollow Square is a server where people write a song together, after the manner of shape-note singing. The song has four parts, and circles for as long as the server runs. You join a section and rewrite its notes, and *stand-ins* harmonize around whatever people write. The lead goes round the singers, and the leader can save a favorite verse to the songbook. There's no sound: each beat arrives as a line of text.

## Running it
    stet build
    tmp/main --listen 127.0.0.1:7040

A beat lasts a second, which `--beat 2s` changes. The songbook is kept in `./data`, or in the folder that `--data DIR` names. Nothing else survives a restart, so the song begins again with Old Hundred in the tenor, in C major.

## Singing
Connect with any line-by-line client that shows UTF-8, such as `nc 127.0.0.1 7040`. Here is a first visit to a new server. You type the lines that are marked with `>`, without the mark.

```
This is the Hollow Square. A name is 1 to 16 letters (a to z) or digits.
What's your name?
> ann
Welcome, ann. Notes in CAPITALS are people's, and stand-ins sing the rest.
Try: join tenor, and then: write 1 sol la fa sol. Type help for more.
~ Verse 1, 16 beats in C major
        treble      alto        tenor       bass
> hush
The singing goes on without you. Type listen to hear it.
> join tenor
* ann joins the tenor section.
* ann steps into the square to lead.
> write 1 sol la fa sol
* ann writes the next verse's tenor, from beat 1: ●SOL D4  ■LA  E4  ◣FA  F4  ●SOL G4
> save 1 Old Hundred
* ann saves verse 1 as "Old Hundred", on page 1 of the songbook.
> listen
        treble      alto        tenor       bass
```

The song doesn't wait for you, so it may be past verse 1 when you come in. You'll also see beats until you type `hush`, and a line for each new verse. After `listen` the beats come back, and the next verse has your notes. If you wrote them during verse 1, it begins like this:

```
~ Verse 2, 16 beats in C major, led by ann
        treble      alto        tenor       bass
2.01    ●sol G4     ●sol G4     ●SOL D4     ●sol G2
2.02    ■la  E4     ■la  E4     ■LA  E4     ■la  A2
2.03    ■la  A4     ◣fa  C4     ◣FA  F4     ■la  A2
2.04    ●sol G4     ◣fa  C4     ●SOL G4     ◣fa  C3
```

Each line is one beat, and each note is a shape, a syllable and a pitch. People's notes are in CAPITALS, and the others are the stand-ins'. The server's other lines begin with `~` for a new verse, `*` for something that a person did, and `!` for a refusal.

## Commands
No command changes the verse that's being sung. Edits go into the *draft* of the next one, and take effect together when it begins.

| Type | To |
|-|-|
| `join alto`, `leave` | sit in the treble, alto, tenor or bass, with anyone who is there already, or stand aside |
| `write 5 fa sol la` | rewrite your part from beat 5 |
| `clear` | ask the stand-in for a whole new part |
| `octave up`, `octave down` | move your whole part by an octave |
| `prefer open 9` | ask the stand-ins for full chords (0), or bare fifths and octaves (10) |
| `prefer steps 2` | ask them for bold leaps (0), or singable steps (10) |
| `show`, `show 1`, `show next` | see this verse, one of the 1,000 before it, or the draft |
| `hush`, `listen` | stop the beats while you type, and start them again |
| `book`, `book 21`, `page 1` | list the songbook's newest pages or those from 21 on, or read one |
| `who`, `help`, `quit` | see the square, see the commands, or go home |

Seated singers take turns to lead, for three verses each. The leader can also type these:

| Type | To |
|-|-|
| `save 1 Morning Light` | keep verse 1 in the songbook, or any other that `show` can show |
| `call 1` | replace the whole draft with page 1, in the key that it was saved in |
| `beats 24` | make all four parts that long, from 4 to 64, which may cut off the last beats |
| `key G major`, `key F# minor` | pitch the song in that key, until the next `key` or `call` |

### Writing notes
| Write | For |
|-|-|
| `fa`, `sol`, `la`, `mi` | the nearest note of that name to the one before |
| `sol+`, `sol-` | the next one above it, or below |
| `G4`, `F#4`, `Bb3` | an exact pitch from C0 to B8, as the draft's key spells it. G major takes `F#4`, and refuses `F4` and `Gb4` |
| `-` | a rest |
| `?` | a *gap*, which is a beat for the stand-in to fill |

If your first note is a syllable, it's placed by the note that it replaces. Nearness is counted in letters, as on a staff, and a tie goes to the lower note. So `write 1 A4 fa` gives F4, though C5 is as many letters away and sounds closer. What you write stays until a person changes it, even after you've gone home.

### What the stand-ins sing
Stand-ins sing every beat that no person has written, and keep to their ranges: treble D4-G5, alto G3-C5, tenor D3-G4 and bass G2-C4. People's notes can go outside those. In an empty section, they choose their notes afresh for each verse. In a section where someone sits, they keep them, so that the singer has the line that they know. A page that's been called is sung once with all of its notes kept.

A note *clashes* with another on its beat if they're 1, 2, 6, 10 or 11 semitones apart, ignoring octaves. Outside a called page, a stand-in doesn't keep a note that clashes with a person's. It chooses another when the verse begins, and `show next` has the old one until then.

Stand-ins prefer to begin and end on the key's own chord. They always end on it if every note that's kept on the last beat, people's included, is in it. The bass then chooses the key note, and in a minor key none of them chooses the third. A seated bass keeps its last note, so you may want to rewrite that when major becomes minor.

### Keys and octaves
Shapes let a tune read the same in any key. A major scale is *fa sol la fa sol la mi*, and a minor is *la mi fa sol la fa sol*. The two keys in each column share their sharps or flats, and their syllables.

| Major | G | Ab | A | Bb | B | C | Db | D | Eb | E | F |
|-|-|-|-|-|-|-|-|-|-|-|-|
| Minor | E | F | F# | G | G# | A | Bb | B | C | C# | D |
| Height | -3 | -2 | -2 | -1 | -1 | 0 | 1 | 1 | 2 | 2 | 3 |

`key` moves the whole draft by as many letters as the new height less the old. So from C major, `key G major` takes *fa* from C4 down to G3. `key A minor` moves nothing: to make the tune itself minor, rewrite it to end on A. `octave` moves only your own section, and can be repeated.

In either move, each note keeps its beat and its syllable, and rests and gaps stay. Like `clear`, a move includes the beats that are cut off. It's refused if it would take a person's note beyond C0 to B8. A stand-in's note that would leave its range becomes a gap, and moving back doesn't restore it. After `octave`, that's usually most of a part that nobody has written, and everyone is told how many new gaps there are. To keep a stand-in's line whole, `write` its notes as your own first.

## Limits
**The room**
- There are no accounts, so anyone who can reach the address can sing.
- The room holds 256 connections. Those that keep asking for a taken name fill places in it, and `who` doesn't list them.
- Your link needs to carry 128 kbit/s, which is 16,000 bytes a second. At the usual tempo, you then hear each beat within 3 seconds and are never cut off, whatever the others type. That doesn't cover the replies that you ask for yourself, such as scores, and a slower link can be cut off in a busy room.
- To keep to that speed, a long `write` may have to wait, and so may a `call` or `save` with a very long title. Each is still carried out and announced in full.
- A person's note on a cut-off beat can block `key` or `octave`, though `show next` doesn't show it.

**The songbook**
- Back up the songbook with the server stopped. After a crash, a file that's been cut short can open with pages missing.
- It holds 10,000 pages and nobody can take one out, so once it's full, every save is refused. One address can fill it in a week, and many together in minutes. To begin a new book, restart the server with `--data` naming a new folder. Starting on the old folder brings the old book back.
- A title has up to 60 characters, and needs a letter or a digit, in any script. It has to differ from every earlier one by more than case, spacing or how its accents were typed. It can still look blank or look like another, since some characters are invisible, and a Latin A isn't a Cyrillic А.
- "Saved by" is only the name that was in use, and a title with a quotation mark can pass for the rest of its heading.
- A songbook from before there were keys opens with its pages in C major. Once a new page has been saved in it, a release without keys may refuse it, so copy the folder first if you might go back.

## What's proved
`stet prove` proves these rules for every input:

- **The song.** All four parts have the same number of beats, and every note is in its verse's key. A verse moves on one beat at a time, and no command changes it. Each beat is queued as the same line for every listener who hasn't been cut off, and only your own `hush` stops that.
- **People's notes.** Each new verse has every note and rest that people have in the draft, in the draft's key. Only `write`, `clear`, `octave`, `call` and `key` change what people wrote, and only the last two change the key.
- **Edits.** `write` and `clear` change just the beats that they're aimed at, in your own section, to what you asked for. `call` makes the draft exactly the page. An edit that's refused leaves the song as it was.
- **Moves.** `key` and `octave` move notes just as "Keys and octaves" says. Going back to the first key, or back by the octave, gives people's pitches back exactly.
- **Who may edit.** Only a seated singer can `write`, `clear` or move an octave, and only the leader can use `call`, `beats` or `key`. They're never refused if the page exists, the move stays on the scale, or the `write` fits the verse and has only rests, gaps and the key's exact pitches.
- **Stand-ins.** They stay in range, and always have a note to sing. They keep the notes that "What the stand-ins sing" says they keep, unless one is out of range, and they follow its rule for the last beat.
- **Leading.** Those who are seated, and no others, are in line to lead, and nobody can unseat someone else. Each verse brings a waiting singer's turn closer, and nobody else can cut a leader's three verses short. The last 1,000 verses are remembered as they were sung, which outlasts a full room's line.
- **The songbook.** A page is added only when the leader asks, with their title and the verse as it was sung. Its title has a letter or a digit, and matches no earlier one. It's announced only once it's stored, and is never changed or removed.

The proofs start at a command that has already been read, and stop at the songbook's store and at each visitor's queue of lines. They trust the libraries for storage and Unicode, and take the tables of ranges, pitches and keys as the code gives them. They don't rule out an internal error that stops a command or a beat.

## What's only tested
`stet test --scripts` tests the rest, including these:

- Commands are read correctly and reach the proved code, and a `write` with syllables is accepted and lands in the right octave.
- The 22 keys have the right scales, syllables and heights. Beats and scores are written out correctly, and the tempo is kept.
- Stand-ins follow the room's preferences, and do choose afresh where they may. Outside a called page, they clash with a person only where people's own notes clash.
- Announcements reach everyone, whole and in order, and `octave` counts its new gaps correctly.
- The room holds no more than 256. Floods from up to 254 addresses are slowed, and a listener at 128 kbit/s keeps up with them.
- Titles match by just the rule above. A save with a free title is accepted, and survives a crash or a power failure once it's announced. Older songbooks still open.

SPEC.md is the brief. NOTES.md has the rules that must always hold, and the finer ones that this page leaves out.
