# Reviews

## 2027-01-07, at 4ef30ec (after octaves)
**No bug was found.**

### What I tried, on the built server
- 12,000 random commands from three singers, against a model written apart from the code. It checked about 1,900 verses and 3,100 drafts for pitch, spelling, syllable, range and whose note it is. Their 127 saved pages were read back after `kill -9`.
- Each limit's edge, huge numbers, bytes that aren't UTF-8, CRLF, and titles with control characters, joiners, ligatures, Greek and Turkish.
- A random lone tune in every section and key, which never clashed, and both ends of each preference.
- A full room in which 255 visitors flooded and never read. The one listener missed no beat, and the longest wait for a 0.1 s beat was 0.24 s. Every seat and name came free afterward.
- Silence before a name (closed at 1 minute), half a line (closed at 10), and a silent listener (kept).
- A full songbook and a restart on it, two servers on one folder, and a folder that's linked, moved or deleted. Each of its files missing or cut short. The release from before keys, which refuses a book that has a page in G major and leaves it whole.

### For the owner to decide
None of these breaks a rule, and all but the last two are in README.md or NOTES.md. Each could hurt a user.

1. **Anyone can fill the songbook for good.** Visitors from 167 addresses filled all 10,000 pages in 134 s. Every save after that was refused, even after a restart. Should the owner be able to take pages out?
2. **`octave` drops most of a part that nobody has written, and doesn't say so.** On a fresh server, `join bass` and `octave up` turn 12 of the 16 notes into gaps, and `octave down` doesn't bring them back. Everyone hears only that the part moved. This is the open question in NOTES.md. If the rule stays, should the singer be told?
3. **A singer who only sits freezes their section, even when it clashes.** ann joins the alto and writes nothing. bo joins the tenor and types `write 1 D4 D4 C4 B3 A3 D4 E4 F4`. The alto's old stand-in notes then make a second or a seventh with the tune on beats 2, 4, 5 and 6, verse after verse, and bo can mend that only by moving to the alto. In the same way, a seated bass ends on C after `key A minor`. Should stand-ins go on singing a section until someone writes in it?
4. **`call` wipes out what others have just written, and nothing brings it back.** bo writes in the alto, and the leader types `call 1` before the next verse. bo's notes were never sung, so no verse has them to save. Should the draft before a `call` be kept?
5. **A flood makes commands slow enough to miss a verse.** With 250 addresses sending blank lines, a singer's command took about 2 s, and at worst 8.8 s, of a 16 s verse.
6. **A title can look blank, or just like another.** `save 1` takes U+3164 alone as a title, and takes both "AB" and "AB" with a soft hyphen in it.
7. **Anyone can sign a page with another's name.** Once ann has gone home, the next visitor can be ann, and their pages say "saved by ann" just as hers do.
8. **After a crash, a songbook file that's been cut short opens with pages missing.** I saved five pages, killed the server, and cut state.1 to half of its contents. It started with no pages, and only its log said that it had dropped an unfinished line. The store takes that for an interrupted write. After a clean stop, a cut file is refused with exit code 4. It matters to someone who backs up by copying the folder of a running server, and README.md says nothing of backups.
