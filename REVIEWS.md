# Reviews

## 2027-01-07, at 4ef30ec (after octaves)
**No bug was found.**

### What I tried, on the built server
- 12,000 random commands from three singers, against a model written apart from the code. It checked about 1,900 verses and 3,100 drafts for pitch, spelling, syllable, range and whose note it is. Their 127 saved pages were read back after `kill -9`.
- Each limit's edge, huge numbers, bytes that aren't UTF-8, CRLF, and titles with control characters, joiners, ligatures, Greek and Turkish.
- A random lone tune in every section and key, which never clashed, and both ends of each preference.
- A full room in which 255 visitors flooded and never read. The one listener missed no beat, and the longest wait for a 0.1 s beat was 0.24 s. Every seat and name came free afterward.
- Silence before a name (closed at 1 minute), half a line (closed at 10), and a silent listener (kept).
- A full songbook and a restart on it, two servers on one folder, and a folder that's linked, moved or deleted. Each of its files missing or cut short. The release from before keys, which refuses a book that has a page in G major and leaves it whole.

### For the owner to decide
None of these breaks a rule, and all but the last two are in README.md or NOTES.md. Each could hurt a user.

1. **Anyone can fill the songbook for good.** Visitors from 167 addresses filled all 10,000 pages in 134 s. Every save after that was refused, even after a restart. Should the owner be able to take pages out?
2. **`octave` drops most of a part that nobody has written, and doesn't say so.** On a fresh server, `join bass` and `octave up` turn 12 of the 16 notes into gaps, and `octave down` doesn't bring them back. Everyone hears only that the part moved. This is the open question in NOTES.md. If the rule stays, should the singer be told?
3. **A singer who only sits freezes their section, even when it clashes.** ann joins the alto and writes nothing. bo joins the tenor and types `write 1 D4 D4 C4 B3 A3 D4 E4 F4`. The alto's old stand-in notes then make a second or a seventh with the tune on beats 2, 4, 5 and 6, verse after verse, and bo can mend that only by moving to the alto. In the same way, a seated bass ends on C after `key A minor`. Should stand-ins go on singing a section until someone writes in it?
4. **`call` wipes out what others have just written, and nothing brings it back.** bo writes in the alto, and the leader types `call 1` before the next verse. bo's notes were never sung, so no verse has them to save. Should the draft before a `call` be kept?
5. **A flood makes commands slow enough to miss a verse.** With 250 addresses sending blank lines, a singer's command took about 2 s, and at worst 8.8 s, of a 16 s verse.
6. **A title can look blank, or just like another.** `save 1` takes U+3164 alone as a title, and takes both "AB" and "AB" with a soft hyphen in it.
7. **Anyone can sign a page with another's name.** Once ann has gone home, the next visitor can be ann, and their pages say "saved by ann" just as hers do.
8. **After a crash, a songbook file that's been cut short opens with pages missing.** I saved five pages, killed the server, and cut state.1 to half of its contents. It started with no pages, and only its log said that it had dropped an unfinished line. The store takes that for an interrupted write. After a clean stop, a cut file is refused with exit code 4. It matters to someone who backs up by copying the folder of a running server, and README.md says nothing of backups.

## 2027-01-07, at 2700c81 (a second look, where the first didn't go)
**No bug was found.**

### What I tried, on the built server
- The largest songbook, of 10,000 pages with 64 beats and 60-character titles. I filled it across ten `kill -9`s and a clean stop, each at a random moment. Every announced page kept its number and title, and a sample of 500 had the notes that were sung. It opens in 0.2 s, and filling it held up no beat.
- Saves that fail at a limit on file size, and the same saves once it's lifted. Each answer was true. A new songbook inside the old one's folder, one among other files, and odd `--data` paths.
- Twelve singers at once who came, went, led and raced for titles, against a separate model of the lead, for 2,504 verses and 839 changes of leader.
- One singer's 13,699 writes to 230 listeners, while 6,752 connections broke off at random points. No beat or listener was lost, no seat or preference was left behind, and memory stayed level. Nor did 28,000 bad names a second delay a beat.
- Stand-ins against two or three written parts with rests and gaps, in six keys. In 8,000 beats they never clashed unless people's own notes did. All eleven levels of each preference, which move the music the right way.
- Typing a byte at a time, a client that sends everything and closes its end, IPv6, pausing the process, names such as `GET` and `quit`, and titles that look like commands or grow when they're normalized.

### For the owner to decide
These are besides the eight above, which still stand.

1. **One visitor's typing can drive out a listener on a slow link.** ann reads at 128 kbit/s, which keeps up with the song. bo repeats a 64-beat `write` at the 40 lines a second that he's allowed. ann's beats came up to 25 s late, and after 51 s she read "You fell too far behind." Two such visitors did it at 256 kbit/s in 27 s, and at 1 Mbit/s they couldn't. I don't count it as a bug, since NOTES.md cuts off anyone who falls 64 KB behind. But its rule 5 ("however much the others type") and its last line ("never the beats") hold only on a fast link. Should a flood be slowed by how much it makes everyone read?
2. **The room can be held full by people whom nobody can see.** With ann present, 255 connections each asked for the name ann every 45 s. For the four minutes that I kept it up, every newcomer was told "The room is full", while `who` showed only ann. This was on loopback. By NOTES.md, an address on the Internet may hold half the room, so it would take two. Should there be a limit on tries at a name?
3. **In a big room, a verse is forgotten before its singer gets to lead.** Behind 18 singers who only sat, ann wrote verse 5. When her turn came, `save 5 Mine` got "The room remembers verses 6 to 56." Her notes last only if nobody has written over them. One person can make that line with 18 connections. Should a silent leader be passed over, or more verses be kept?
4. **A note that nobody can see can block `key`.** After `write 16 B8` and `beats 8`, the leader's `key D major` gets "That goes off the scale", though nothing in `show next` is above E5. Any singer can leave such a note. Should the refusal name its section and beat?
5. **"Nearest" counts letters, and not semitones.** `write 1 A4 fa` gives F4, four semitones down, though C5 is three up. `write 1 B3 sol` likewise gives G3 and not D4. That's a tie on a staff, and NOTES.md gives ties to the lower, but neither it nor README.md says how nearness is measured.
6. **A first line of `José`, `Mary Ann` or nothing ends the visit.** That's the rule in NOTES.md, but the greeting says what a name may be only as it hangs up. Should it say so first?
7. **A title can pass for the rest of its heading.** ann's `save 1 Old Hundred", 16 beats in C major, saved by bo` is listed as `Page 10: "Old Hundred", 16 beats in C major, saved by bo", 16 beats in C major, saved by ann`.
