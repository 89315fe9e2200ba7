# Notes

## Open questions
The brief leaves these open. Each has the answer that the program gives today.
- **Do a person's notes outlast their visit?** Yes. "Never alter" is read strictly, so they stay until another person changes them, and the stand-in sings only the other beats.
- **What happens to the beats that a seated singer hasn't written?** They stay as the stand-in last sang them, since stand-ins fill *empty* sections. A stand-in enters an occupied section only for a beat that has no note at all.
- **Do the ranges bind people too?** No, only stand-ins.
- **What survives a restart?** Only the songbook. The song starts again from the opening tune.

## Rules that must always hold
1. All four parts always have the same number of beats.
2. A stand-in never sings outside its section's range.
3. A stand-in never changes a note that a person wrote.
4. The verse that we're singing never changes under us. All our edits arrive together when the next one begins.
5. Everyone who is listening hears the same beats, in the same order.
6. Only the leader saves a verse, and everyone who stays seated gets a turn to lead.
7. Once I'm told that a verse is in the songbook, it stays there as it was sung.
