# Notes

## Open questions
None.

## Rules that must always hold
1. A pair of languages never has two current results, whichever way round I name it.
2. Editing a list makes all of its own pairs stale, and no others. That includes a result that a
   worker was still computing when I saved. The exception is an edit back to bytes that a pair still
   has a result from.
3. A pair with too few shared meanings is marked incomparable. It never gets a distance, and never
   counts as a neighbor. For corrected distances, the same goes for a pair with no chance level, or
   one of 0.
4. No two workers hold the same block, and a current result isn't computed again, except to give it a
   correction that it lacks. No worker loses a current correction, and a plain one never costs me a
   stale one either, if its two lists are still in the folder.
5. A worker takes a block whose lists it has already loaded before one that makes it load more.
6. I can kill a worker at any moment. I lose only the block that it was on, and another takes it.
7. My word lists are never changed.
8. A list gives the same distances whether or not my spreadsheet quoted its cells. The exception is
   any cell whose own `"`s make it look quoted, as README.md explains.
9. A gap or a header never counts as a shared meaning.
10. No report shows a distance that an earlier way of reading my lists gave.
11. A corrected distance is the plain distance over the chance level, both from the two lists as they
    are now. No report gives one kind of distance in place of the other.
12. A PHYLIP matrix that's printed is square, has a different name in each row and only numbers after
    it, and gives a pair the same number both ways round.

## Other rules

### Word lists
- A letter is a character with its combining marks. So `ã` is one, and `tʰ` is two. The conjunct
  `स्त्री` is three, and a modern Korean syllable is one. A Middle Korean syllable that Unicode has no
  single character for, such as `ᄒᆞ` or `ᄒᆞᆯ`, is two or three.
- Meanings match whatever their case, but case matters in words, as it does in X-SAMPA and ASJP.
  Turkish `İ` and `ı` are the limit: `İki` doesn't match `iki`, and `KADIN` doesn't match `kadın`.
- A space inside a word counts as a letter, so `? ?` isn't a gap. Nor is `¿`, or any question mark
  but `?`.
- Hidden files and subfolders' files aren't lists. A link that leads out of the folder is unusable.
- Lines end in LF or CR LF. Any other line break, such as a CR alone, is a mistake if more of its
  cell follows.

### Edits and saved results
- An edit is any change to a file's bytes, even in a comment. Saving the same bytes isn't one.
- A pair keeps its latest correction, and the latest plain result since then. Undoing an edit makes
  the old results current again, unless a worker has replaced them. A corrected worker that hasn't
  yet saved its block keeps a correction that the undo made current.
- Renaming a list makes it a new language, unless only the capitals of its ending change.
- A removed language leaves the reports at once, and its results are dropped when their blocks are
  next saved. Its name and old results can still stay in `.everypair`, unused, in the plain file of a
  block that has since had a correction, or in an earlier version's files.
- A damaged block of results gets a warning, and its pairs are outstanding again.

### Reports
- A pair that's `uncorrected` is outstanding however few meanings it shares. A stale one is `stale`,
  whether or not it had a correction.
- Neighbors that tie at six places share a rank, and are all listed, even beyond `-n`. A language that
  has no neighbors gets a row with empty cells.
- A byte of a file's name that isn't UTF-8 is printed as a private-use character.
- The table's diagonal is always 0.
- An unusable list that's alone in its folder has no pairs, so it still gets its matrix, with the
  usual warning and exit code 1.
- In a matrix's names, white space is Unicode's White_Space, so it includes the no-break space. Names
  clash only if all their bytes come out the same, and not just the first ten.

### Workers
- A worker works out which lists each block needs at the start of a round, and again if one of those
  turns out to be unusable or gone. An edit doesn't change that plan until the next round.
- A worker waits for blocks that others hold, even if the holder is suspended, and says so after 5 s.
- A plain worker that's asked to stop has 30 s to do so, and a corrected one as long as it needs. A
  second Ctrl-C ends either at once.
- A worker whose output can't be written still finishes and saves what's outstanding. Then it says
  what failed and exits, even if it's watching. A closed pipe ends it quietly, with 141.
- A watching worker also looks at the lists once a minute, in case it wasn't told of a change.
- A worker exits with 2 if its folder is missing for about half a second. If the folder is replaced,
  the pairs of the block that it gives up aren't in its summary.
