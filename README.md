# The Hollow Square

A four-part song that circles for as long as the server runs, after the manner of shape-note singing. Join a section and rewrite its notes, and stand-ins harmonize around whatever people write. The lead goes round the singers, and the leader can save a favorite verse to the songbook.

    stet build
    tmp/main --listen 127.0.0.1:7040

`--beat 2s` changes the tempo (a beat is 1s by default), and `--data DIR` moves the songbook from `./data`. There are no accounts, so anyone who can reach the address can sing.

The songbook can fill up. It holds 10,000 pages and nobody can take one out, so once it's full, every save is refused. One address can fill it in a week, and many together in minutes. To begin a new book and keep the old, stop the server and start it with `--data` naming a new folder. The old folder is left as it is, and starting on it again brings that book back.

A songbook from before there were keys opens as it is, with its pages in C major. Once a new page has been saved in it, a release without keys may refuse to start on it, so copy the folder first if you might go back.

## Singing
Connect with any line-by-line client that shows UTF-8, such as `nc 127.0.0.1 7040`, and type a name of 1 to 16 letters (a to z) or digits, as the greeting asks. Each beat arrives as a line:

    ~ Verse 2, 16 beats in C major
            treble      alto        tenor       bass
    2.01    ●sol G4     ●sol G4     ◣FA  C4     ◣fa  C3
    2.02    ■la  A4     ◣fa  F4     ◣FA  C4     ■la  A2
    2.03    ●sol G4     ●sol D4     ◆MI  B3     ◆mi  B2

A note is its shape, its syllable and its pitch. The song starts in C major, whose scale is sung *fa sol la fa sol la mi*. People's notes are in CAPITALS, and the others are the stand-ins'. To begin with, the tenor has Old Hundred. Try this:

    hush
    join tenor
    write 1 sol la fa sol
    prefer open 10
    show next
    listen

Everything that changes the music takes effect together, when the next verse begins.

The nearest syllable is counted in letters, as on a staff, and not in semitones. Of two that are equally near, the lower is taken. So `write 1 A4 fa` gives F4, though C5 is as many letters away and sounds closer.

While someone sits in a section, its stand-in's notes stay as they are, so that the singer keeps the line that they know. The exception is a note that *clashes* with a person's on the same beat, by being 1, 2, 6, 10 or 11 semitones from it, ignoring octaves. That one is chosen afresh when the verse begins, and `show next` has the old note until then. The first verse after a `call` keeps its clashes.

| Type | To |
|-|-|
| `join alto`, `leave` | take over treble, alto, tenor or bass, or stand aside |
| `write 5 fa sol+ G4 - ?` | rewrite your part from beat 5. `fa` is the nearest fa to the note before, `sol+` is the next sol above it (`sol-` is below), `G4`, `F#4` or `Bb3` is an exact pitch, `-` is a rest, and `?` leaves the beat to the stand-in. If your first note is a syllable, it's placed by the note that it replaces |
| `clear` | ask the stand-in for a whole new part, including any beats that `beats` has cut off |
| `octave up`, `octave down` | move your whole part by an octave, including any beats that `beats` has cut off |
| `prefer open 9` | ask for full chords (0), or bare fifths and octaves (10) |
| `prefer steps 2` | ask for bold leaps (0), or singable steps (10) |
| `show`, `show 1`, `show next` | see this verse, one of the 1,000 before it, or the draft of the next |
| `hush`, `listen` | stop the beats while you type, and start them again |
| `book`, `book 21`, `page 1` | list the songbook's newest pages or those from 21 on, or read one |
| `who`, `help`, `quit` | see the square, see the commands, or go home |

Seated singers take turns to lead, for three verses each. The leader can also type:

| Type | To |
|-|-|
| `save 1 Morning Light` | keep verse 1 in the songbook, under that title |
| `call 1` | sing page 1 next, in the key that it was saved in |
| `beats 24` | make all four parts that long, from 4 to 64 |
| `key G major`, `key F# minor` | pitch the song in that key, until it's changed again |

A title needs a letter or a digit, in any script. It also has to differ from every earlier one by more than case, spacing or how its accents were typed. That doesn't catch every title that looks blank or looks like another: a few letters are invisible, other invisible characters count as a difference, and a Latin A isn't a Cyrillic А.

Lines from the server begin with `~` for a new verse, `*` for something that a person did, and `!` for a refusal.

Your link needs to carry 128 kbit/s, which is 16,000 bytes a second. At the usual tempo, you then hear each beat within 3 seconds and are never cut off, whatever the others type. A slower link can still fall behind in a busy room, and be cut off. To keep to that speed, a long `write` may have to wait its turn, and so may a `call` or `save` with a very long title. Each is still carried out and announced in full.

## Keys
Shapes let a tune read the same in any key. A major scale is *fa sol la fa sol la mi*, and a minor is *la mi fa sol la fa sol*. The two keys in each column share their sharps or flats, and their syllables.

| Major | G | Ab | A | Bb | B | C | Db | D | Eb | E | F |
|-|-|-|-|-|-|-|-|-|-|-|-|
| Minor | E | F | F# | G | G# | A | Bb | B | C | C# | D |
| Height | -3 | -2 | -2 | -1 | -1 | 0 | 1 | 1 | 2 | 2 | 3 |

`key` moves every note of the draft by as many letters as the new height less the old, and each keeps its syllable. So from C major, `key G major` takes *fa* from C4 down to G3. `key A minor` moves nothing: to make the tune itself minor, rewrite it to end on A. A stand-in's note that would leave its range becomes a gap, and a key that would take a person's note beyond C0 to B8 is refused.

`write` takes pitches as the draft's key spells them, so in G major it takes `F#4`, and refuses `F4` and `Gb4`. `show next` names that key.

Stand-ins sing the key's notes, and prefer to begin and end on its own chord. They always end on it if every note that they must leave alone on the last beat is in it. The bass then chooses the key note, and in a minor key none of them chooses the third. They leave an occupied section's notes alone unless they clash with a person's, so a seated bass may want to rewrite its last note when major becomes minor.

## Octaves
If a part lies too high or too low, `octave down` or `octave up` moves all of it, and can be repeated. Each note keeps its beat and its syllable, and rests and gaps stay. A move that would take a person's note beyond C0 to B8 is refused.

People's notes can leave the section's range, but a stand-in's can't. One that would leave it becomes a gap, as in a change of key, and moving back doesn't restore it. Everyone is told how many new gaps the move leaves. The ranges are less than an octave and a half wide, so that's usually most of a part that nobody has written. To keep a stand-in's line whole, `write` its notes as your own first.

## What's proved
The proofs start at a command that has already been read. They stop at the songbook's store, and at each visitor's *outbox*, which holds the lines that are waiting to be sent to them. The *draft* is the next verse so far, as `show next` gives it.

Two gaps apply to all of these rules, and both are only tested:
- The proofs don't rule out an internal error that stops a command or a beat. So "can always" means "is never refused".
- They take the music's tables as the code gives them: the sections' ranges, the limits of C0 and B8, and each key's sharps, flats, syllables, key note and height.

**The song**
- All four parts have the same number of beats. The types ensure it, since a verse is a list of beats that each have four notes.
- In every verse, each stand-in's note sounds within its section's range, whatever the key.
- Each new verse has every note and rest that people have in the draft, on the same beat and in the same section.
- Only `write`, `clear`, `octave`, `call` and `key` change what people wrote. Coming, going, singing and changing the number of beats lose none of it, even on beats that are cut off.
- A `write` changes only the beats that it's aimed at, in the singer's own section. Each gets the pitch, syllable, rest or gap that was asked for.
- A `clear` leaves a gap on every beat of the singer's own section, even those that are cut off, and changes no other section.
- A `write` or a `clear` that's refused leaves the song as it was.
- A seated singer can always `clear`, or write rests, gaps and exact pitches of the key that fit in the verse. That a `write` with syllables is accepted is only tested.
- `call` makes the draft exactly the page, in the page's key, and leaves nothing of the tune before it.
- In the first verse after a `call`, stand-ins only fill gaps and replace any stand-in's note that's out of range. (Only a page saved under other ranges could have one.) In other verses, the only other note that they may replace in an occupied section is a stand-in's that clashes with a person's. That they do choose those afresh, and all of an empty section's, is only tested.
- No command changes the verse that's being sung. It moves on one beat at a time, and is replaced only after its last.
- Each beat goes to the end of every listener's outbox, as the same line, unless they've been cut off for falling behind.
- A visitor is a listener from when they come in, and only their own `hush` or `listen` changes that.

**Keys**
- Every note of a verse is in that verse's key. The types ensure it, since a note holds only a letter and an octave, and the key gives it its sharp or flat.
- Each new verse is in the draft's key, which only `key` and `call` change.
- A `key` moves every note of the draft, cut-off beats too, by the difference in height, on the same beat and syllable. People's notes stay theirs, rests and gaps stay, and a stand-in's note becomes a gap just if it would be out of range.
- However many changes of key there are, going back to the first gives people's pitches back exactly.
- The leader can always change the key unless a person's note would leave C0 to B8, and nobody else can. A `key` that's refused leaves the song as it was.
- A `write` is refused if it has a pitch that the draft's key doesn't spell that way.
- On the last beat, stand-ins choose only notes of the key's chord, unless a note that they must leave alone is outside it. In that ending, a bass note that they choose is the key note, and in a minor key they don't choose the third. These rules never leave a stand-in without a note to sing.

**Octaves**
- An `octave` moves every note of the singer's own section, cut-off beats too, by twelve semitones in the direction asked for, on the same beat and syllable. People's notes stay theirs, rests and gaps stay, and a stand-in's note becomes a gap just if it would be out of range.
- It changes no other part of the draft, nor its key or its number of beats, nor any verse that has begun.
- A part that has just been moved can always be moved back, which gives people's pitches back exactly.
- A seated singer can always move their part unless a person's note in it would leave C0 to B8, and nobody else can. An `octave` that's refused leaves the song as it was.

**Leading**
- The line to lead holds exactly those who are seated, and nobody can unseat someone else.
- Nothing puts off a waiting singer's turn, and each new verse brings it closer.
- A leader keeps the lead for three whole verses, unless they stand aside or go. Nobody else can cut that short.
- The 1,000 verses before this one are remembered as they were sung. That's more than 256 singers take to lead in turn.
- The leader can always `call` a page of the songbook or change the number of beats, and nobody else can.

**The songbook.** These assume that the store's library works as its authors say.
- A page is added only after a check that the singer who signs it was the leader. It has their title, and the verse that they asked for as it was sung, in its key.
- A new page's title has a letter or a digit, as the Unicode library defines them.
- A new page's title matches no earlier page's. That matching ignores just case, spacing and how accents were typed is only tested.
- A save is announced only after the store has accepted it.
- No page is ever changed or removed. This is checked at run time too.

## What's only tested
- Reading commands, and passing the right one, with the right visitor and page, to the proved code.
- Which octave a syllable lands in, how beats and scores are written out, and the tempo. The columns are tested with verse numbers of up to 19 digits.
- That announcements reach everyone, and that outboxes are sent whole and in order. The tests include a full room of 256, a visitor who stops reading, a save on a slow disk, and a flood from 200 addresses.
- That a flood is slowed to the limits in NOTES.md, and that others are still heard during it.
- That a listener who reads 16,000 bytes a second hears each beat within 3 seconds, in floods of each kind of command from up to 254 addresses, and that short commands don't wait for long ones.
- That `octave` announces the right number of new gaps.
- That each of the 22 keys has the right scale, syllables and height, and that its scores fit in 80 columns.
- That a page from before there were keys opens in C major, with the same notes.
- That the room holds no more than 256, and that the last of them to sit down can save every verse since, all through their first turn.
- That stand-ins follow the room's preferences, and don't clash with a lone tune, in any key. That outside a called page they clash with a person only where people's own notes clash. That they prefer to begin on the key's chord.
- That a title that's taken is refused with the lowest page that has it, and that an older songbook with blank or matching titles still opens.
- That a save with a free title is accepted, and survives a crash or a power failure once it's announced.

NOTES.md has the choices that were made where the brief is silent.
