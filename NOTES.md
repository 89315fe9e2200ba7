# Notes

## Open questions
- Which commands are "short", and so wait no longer in a flood than the pace of lines makes them? Here it's any whose announcement is at most 160 bytes, since 80 of those a second still fit a slow link. That leaves out a `write` of 9 notes or more. One of 16 waits about a second behind 200 visitors who write whole parts, but about 15 seconds if a full room floods with shorter writes too.
- Does rule 16 cover my own typing? The ticket's details say "whatever the others type", so replies that go to one visitor aren't slowed. Someone on a slow link who asks for scores faster than it carries them still delays their own beats.

## Rules that must always hold
1. All four parts always have the same number of beats.
2. A stand-in never sounds outside its section's range, in any key.
3. A stand-in replaces its note in my section only if it clashes with a person's, and never changes a note that a person wrote.
4. The verse that we're singing never changes under us. All our edits arrive together when the next one begins.
5. Everyone who is listening hears the same beats, in the same order, however much the others type.
6. Only the leader saves a verse, and everyone who stays seated gets a turn to lead.
7. Once I'm told that a verse is in the songbook, it stays there as it was sung.
8. Once I clear my part, nothing that people had written in it comes back unless someone writes it again or calls a page, and no other part loses a note.
9. A new page never has the same title as an earlier one.
10. Every page that was ever saved stays as it was.
11. However often the key changes, people's notes keep their beats and syllables, and going back to the first key gives their pitches back exactly.
12. Every note of a verse is in that verse's key.
13. A page, old or new, always has the key and pitches that it was sung with.
14. Moving my part by an octave changes no other part of the draft, no verse that has begun, and no page.
15. When a part is moved by an octave, people's notes keep their beats and syllables, and moving it back gives their pitches back exactly.
16. Nobody's typing costs me a beat or my place in the room, if my link carries 128 kbit/s.
17. If I stay seated, every verse sung since I sat down is still remembered during my first turn to lead.

## Other rules
- A name is 1 to 16 letters (a to z) or digits, in lower case, and is held only while its visitor is connected. A first line that isn't a name closes the connection, and so does a minute's silence before it.
- A section can have many singers. Of two writes to one beat, the later wins.
- A person's notes outlast their visit. They stay until another person changes them, and the stand-in sings only the other beats.
- A seated singer's unwritten beats stay as the stand-in last sang them, unless they clash with a person's note. That person can be in any section, or have gone home. A clash between two stand-ins' notes changes neither, and nor does one on a beat that's cut off.
- Rule 2 comes before rule 3, so a stand-in's note that would be out of its range is replaced even if it doesn't clash.
- If people's own notes clash, the stand-in's new note may have to clash too, and is then chosen afresh in each verse.
- A syllable that has no earlier note in its `write`, and replaces none, is placed by the middle of the section's range.
- Ranges bind only stand-ins, and people can write from C0 to B8. The stand-ins' ranges are treble D4-G5, alto G3-C5, tenor D3-G4 and bass G2-C4. They go by sound, so G#5 and Db4 are outside the treble's.
- The opening tune counts as written by a person.
- Stand-ins vary their parts from verse to verse, and prefer to begin and end on the key's own chord.
- On the last beat, if every note that stand-ins must leave alone is in the key's chord, so is every note that they choose. The bass then chooses the key note, and in a minor key none chooses the third. A rest doesn't stop that. The notes that they must leave alone include earlier stand-ins' in a called page, and those in an occupied section that don't clash with a person's, so a seated bass keeps its last C when C major becomes A minor.
- Only the leader changes the key, which lasts until the next `key` or `call`. A `key` that names none of the 22 is told how to type it, whoever leads.
- A change of key moves every note of the draft, cut-off beats too, by the new key's height less the old one's. A stand-in's note that would leave its range becomes a gap, and going back doesn't restore it. If a person's would leave C0 to B8, nothing changes.
- `octave` moves every note of the singer's section in the draft, whoever wrote it, cut-off beats too. A stand-in's note that would leave its range becomes a gap, and moving back doesn't restore it. The announcement counts those new gaps, cut-off beats too, though `key`'s doesn't. If a person's would leave C0 to B8, nothing changes. Any other `octave` than `up` or `down` is told how to type it, seated or not.
- A `write` is read in the draft's key, and is refused for its first pitch that the key doesn't spell that way, such as Cb4 in any key. That's checked after the singer's seat, and before whether the notes fit the scale or the verse.
- The room's preference is the rounded average of those present who have stated one, seated or not. It's 7 if nobody has.
- A new singer joins the back of the line to lead, and keeps their place if they change section. If the leader stands aside or goes, the next in line leads at once, for the rest of that verse and three more.
- Beats that `beats` cuts off come back if the verse is lengthened again, but not after a `call`. In a section that has been cleared since, they come back as gaps. `write` can't reach them while they're cut off. Stand-ins fill any beats that are new.
- `call` replaces the whole draft, including its key and what people had written in it. The page is sung once as it was saved, apart from edits made after the call, and even if it clashes with them.
- The current verse and the 1,000 before it can be shown or saved.
- A title is 1 to 60 characters, and can be used only once.
- Two titles are the same if they differ only in case, in whether an accent was typed as part of its letter or after it, or in spacing. Accents themselves count. The refusal names the lowest such page.
- For that, every kind of space is an ordinary one, including the zero-width U+200B and U+FEFF. A run of them is one, and those at either end don't count. "Straße" is the same as "STRASSE". Turkish capitals count as well as the usual ones, so "SIK" is the same as both "sık" and "sik", though those two differ.
- A songbook that already has blank or matching titles opens, and those pages can be read and called like any others.
- A new title needs a letter or a decimal digit, in any script. Numerals such as Ⅷ and ² are neither. That's checked after who leads and which verse it is, and a title that's refused counts as a try at saving.
- A page that was saved before there were keys is in C major.
- Nobody can take a page out, so a full songbook stays full.
- Only the songbook survives a restart. The song starts again from the opening tune, in C major.
- Each note of a beat begins under its section's name. From verse 10,000, the names and the notes both move a column to the right for each extra digit.
- A score's notes fit in 80 columns in every key. A page's heading stays on one line, so a long title takes it past that.
- A hushed visitor still hears of each new verse and of what people do.
- The room holds 256 visitors, and the songbook 10,000 pages. Once the room is three quarters full, an address on the Internet may hold only half of it. An address may try 60 saves an hour, and is slowed to 40 lines a second, blank or not. The whole room is slowed to 80, and then those who are waiting are heard in a random order. A visitor is disconnected for a line over 512 bytes, for leaving one unfinished for 10 minutes, or for falling 64 KB behind.
- A command whose announcement is over 160 bytes also waits while the room is more than half a second ahead of 14,000 bytes a second. That can only be a `write` of more than 8 notes, or a `call` or `save` of a title that's over about 80 bytes. Those who are waiting go in a random order, in which an announcement of up to 320 bytes has ten times the chance.
- A command that waits is checked against the room as it is when its turn comes, and a shutdown drops it. A `save` is stored first, and only its announcement waits.
- A flood may slow everyone's commands, within those limits, but never the beats.
