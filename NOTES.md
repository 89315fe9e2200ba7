# Notes

## Rules that must always hold
1. All four parts always have the same number of beats.
2. A stand-in never sounds outside its section's range, in any key.
3. A stand-in never changes a note that a person wrote. In my section, it replaces a note of its own only if that clashes with a person's or would break rule 2.
4. The verse that we're singing never changes under us. All our edits arrive together when the next one begins.
5. Everyone who is listening hears the same beats, in the same order. If my link carries 128 kbit/s, nobody else's typing costs me a beat or my place in the room.
6. Only the leader saves a verse. If I stay seated I get a turn to lead, and during my first, every verse sung since I sat down is still remembered.
7. Once I'm told that a verse is in the songbook, its page stays there for good, with the key and pitches that it was sung with.
8. A new page never has the same title as an earlier one.
9. Once I clear my part, nothing that people had written in it comes back unless someone writes it again or calls a page, and no other part loses a note.
10. However often `key` and `octave` move them, people's notes keep their beats and syllables, and moving them back gives their pitches back exactly. An `octave` changes no part but the singer's own.
11. Every note of a verse is in that verse's key.

## Other rules
These are the ones that neither SPEC.md nor README.md gives.

### Visitors
- A name is shown in lower case, and is held only while its visitor is connected. A first line that isn't a name closes the connection, and so does a minute's silence before it.
- A hushed visitor still hears of each new verse and of what people do.
- A new singer joins the back of the line to lead, and keeps their place if they change section. If the leader stands aside or goes, the next in line leads at once, for the rest of that verse and three more.
- Each note of a beat begins under its section's name. From verse 10,000, the names and the notes both move a column to the right for each extra digit.
- A score's notes fit in 80 columns in every key. A page's heading stays on one line, so a long title takes it past that.

### Edits
- Of two writes to one beat, the later wins. The opening tune counts as written by a person.
- A syllable that has no earlier note in its `write`, and replaces none, is placed by the middle of the section's range.
- A `write` is refused for its first pitch that the key doesn't spell that way, such as Cb4 in any key. That's checked after the singer's seat, and before whether the notes fit the scale or the verse.
- A mistyped command is told how to type it, whether or not its visitor is seated or leads.
- Beats that `beats` cuts off come back if the verse is lengthened again, but not after a `call`. `write` can't reach them while they're cut off. Stand-ins fill any beats that are new.
- The number of new gaps that `octave` announces includes those on cut-off beats. `key` doesn't announce its own.
- Edits that are made after a `call` are sung with the page, even if it clashes with them.

### Stand-ins
- Ranges go by sound, so G#5 and Db4 are outside the treble's.
- The room's preference is the rounded average of those present who have stated one, seated or not. It's 7 if nobody has.
- A stand-in gives way to a person's note in any section, even if that person has gone home. A clash between two stand-ins' notes changes neither, and nor does one on a beat that's cut off.
- If people's own notes clash, the stand-in's new note may have to clash too, and is then chosen afresh in each verse.
- A rest on the last beat doesn't stop the stand-ins from ending on the key's chord.

### The songbook
- Two titles are the same if they differ only in case, in whether an accent was typed as part of its letter or after it, or in spacing. Accents themselves count. The refusal names the lowest such page.
- For that, every kind of space is an ordinary one, including the zero-width U+200B and U+FEFF. A run of them is one, and those at either end don't count. "Straße" is the same as "STRASSE". Turkish capitals count as well as the usual ones, so "SIK" is the same as both "sık" and "sik", though those two differ.
- Numerals such as Ⅷ and ² aren't the letter or digit that a title needs. A title is checked after who leads and which verse it is, and one that's refused counts as a try at saving.
- A songbook that already has blank or matching titles opens, and those pages can be read and called like any others.

### Floods
- Once the room is three quarters full, an address on the Internet may hold only half of it.
- An address may try 60 saves an hour, and is slowed to 40 lines a second, blank or not. The whole room is slowed to 80, and then those who are waiting are heard in a random order.
- A visitor is disconnected for a line over 512 bytes, for leaving one unfinished for 10 minutes, or for falling 64 KB behind.
- A command is short if its announcement is at most 160 bytes. Any other also waits while the room is more than half a second ahead of 14,000 bytes a second. That can only be a `write` of more than 8 notes, or a `call` or `save` of a title that's over about 80 bytes. Those who are waiting go in a random order, in which an announcement of up to 320 bytes has ten times the chance.
- A command that waits is checked against the room as it is when its wait ends, and a shutdown drops it. A `save` is stored first, and only its announcement waits.
