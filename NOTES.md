# Notes

## Open questions
None.

## Rules that must always hold
1. A pair of languages never has two current results, whichever way round I name it.
2. Editing a list makes all of its own pairs stale, and no others. That includes a result that a
   worker was still computing when I saved. The exception is an edit back to bytes that a pair still
   has a result from.
3. A pair with too few shared meanings is marked incomparable. It never gets a distance, and never
   counts as a neighbor.
4. No two workers hold the same block, and a current result isn't computed again, except to give it a
   correction that it lacks.
5. A worker takes a block whose lists it has already loaded before one that makes it load more.
6. I can kill a worker at any moment. I lose only the block that it was on, and another takes it.
7. My word lists are never changed.
8. A list gives the same distances whether or not my spreadsheet quoted its cells. The exception is
   any cell whose own `"`s make it look quoted: a word such as `"a"`, synonyms such as `"hUnt, kat"`,
   or a meaning such as `"hi"`. A cell is unquoted once, so `"""a"""` is the word `"a"`, but saved
   without quoting, that word is read as `a`.
9. A gap or a header never counts as a shared meaning.
10. No report shows a distance that an earlier way of reading my lists gave.
11. A corrected distance is the plain distance over the chance level, both from the two lists as they
    are now. No report gives one kind of distance in place of the other.
12. No worker, plain or corrected, loses a current correction or computes one again. A plain worker
    never costs me a correction of two lists that are still in the folder, even a stale one.
13. A pair with no chance level, or one of 0, never gets a corrected distance or counts as a corrected
    neighbor.
14. A PHYLIP matrix that's printed is square, has only numbers after its names, and gives a pair the
    same number both ways round.
15. No two rows of a PHYLIP matrix have the same name.

## Other rules
- A pair needs 20 shared meanings, unless a report is given `--min-shared`.
- Each edit distance is divided by the longer word's length, and these are averaged over the shared
  meanings. Of synonyms, the closest count.
- Only `work --corrected` computes corrections. A pair keeps its latest correction, and the latest
  plain result since then.
- In a corrected report, a current result with no correction is outstanding, as `uncorrected`, however
  few meanings it shares. A stale one is `stale`, whether or not it had a correction.
- A letter is a character with its combining marks. So `ã` is one, and `tʰ` is two. The conjunct
  `स्त्री` is three, and a modern Korean syllable is one. A Middle Korean syllable that Unicode has no
  single character for, such as `ᄒᆞ` or `ᄒᆞᆯ`, is two or three.
- An edit is any change to a file's bytes, even in a comment. Saving the same bytes isn't one.
- Meanings match whatever their case, but case matters in words, as it does in X-SAMPA and ASJP.
  Turkish `İ` and `ı` are the limit: `İki` doesn't match `iki`, and `KADIN` doesn't match `kadın`.
- A space inside a word counts as a letter, so `? ?` isn't a gap. Nor is `¿`, or any question mark
  but `?`.
- Hidden files and subfolders' files aren't lists. A link that leads out of the folder is unusable.
- A list with a mistake in any line, such as a missing tab or a third column, is unusable until it's
  mended. Its first mistake is reported.
- Lines end in LF or CR LF. Any other line break, such as a CR alone, is a mistake if more of its
  cell follows.
- Undoing an edit makes the old results current again, unless a worker has replaced them. A corrected
  worker that hasn't yet saved its block keeps a correction that the undo made current.
- Renaming a list makes it a new language, unless only the capitals of its ending change.
- A removed language leaves the reports at once, and its results are dropped when their blocks are
  next saved. Its name and old results can still stay in `.everypair`, unused, in the plain file of a
  block that has since had a correction, or in an earlier version's files.
- Distances are rounded to six places, and an exact half goes to the even digit. Neighbors that tie
  there share a rank, and are all listed, even beyond `-n`. A language that has no neighbors gets a
  row with empty cells.
- In a report, a byte of a file's name that isn't UTF-8 is printed as a private-use character.
- The table's diagonal is always 0.
- There's no PHYLIP matrix while any pair is outstanding or incomparable. No number stands in for a
  missing distance, and no language is left out.
- A refused matrix gets all of its reasons at once: each unusable list, each clash of names, and how
  many pairs are outstanding and how many incomparable, with the first of each.
- An unusable list that's alone in its folder has no pairs, so it still gets its matrix, with the
  usual warning and exit code 1.
- In a matrix's names, white space is Unicode's White_Space, so it includes the no-break space. Names
  clash only if all their bytes come out the same, and not just the first ten.
- A version of the program that reads or measures differently computes every pair again, and every
  correction too. It leaves the earlier version's results in `.everypair`, unused.
- A damaged block of results gets a warning, and its pairs are outstanding again.
- A worker works out which lists each block needs at the start of a round, and again if one of those
  turns out to be unusable or gone. An edit doesn't change that plan until the next round.
- A worker waits for blocks that others hold, even if the holder is suspended, and says so after 5 s.
- A plain worker that's asked to stop has 30 s to finish its block. A corrected one finishes only the
  pair in hand and saves, however long that takes. A second Ctrl-C ends either at once.
- A worker whose output can't be written still finishes and saves what's outstanding. Then it says
  what failed and exits with 2, even if it's watching. A closed pipe ends it quietly, with 141.
- A watching worker also looks at the lists once a minute, in case it wasn't told of a change.
- Any worker, watching or not, carries on if the whole folder is replaced. It exits with 2 if it finds
  none for about half a second. The pairs of a block that it gave up aren't in its summary.
