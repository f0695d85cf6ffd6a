# Reviews

## 2027-01-08, at f24da82

Two bugs, both when the folder is replaced while a worker is busy. None in the PHYLIP matrix, and no
report gave a distance that README.md's rules don't.

### Bugs, worst first

**1. A busy worker destroys current corrections in a restored folder, with no warning.**
`backup` has 600 lists of 60 meanings, with one random word of 3 to 9 letters for each.

    everypair work backup --corrected       # all 179,700 pairs have a correction
    mkdir lists; cp backup/*.tsv lists
    everypair work lists --watch -v &
    mv lists old; mv backup lists           # once it has printed about ten blocks
    sleep 3; everypair status lists --corrected

- Right: 0 outstanding, since no list has changed. NOTES.md allows replacing the whole folder under a
  watching worker, and its rule 12 says that no worker loses a current correction.
- Seen: 1,360 to 1,681 outstanding, in 9 runs of 10. The worker printed its usual summary and kept
  watching. Six of the runs swapped the two folders in one atomic step, and all six lost corrections.
- A corrected watcher does it too. I restored a fully corrected backup of 40 lists of 600 meanings
  while it worked on edited ones. `status --corrected` went from 0 outstanding to 6, and the worker
  computed those again. When it was asked to stop at the restore, 6 to 12 stayed outstanding.

**2. A busy watching worker quits when its folder is replaced by one that has only lists.**
`lists` and `new` each have 100 lists of 200 meanings, and neither has a `.everypair`.

    everypair work lists --watch --corrected &
    sleep 1; mv lists old; mv new lists

- Right: it carries on, and compares the new folder's 4,950 pairs, as an idle watcher does. NOTES.md
  says "It carries on if the whole folder is replaced".
- Seen: it exits with 2, in 5 runs of 5, with a message such as
  `everypair: "lists/.everypair/corrected-ff.v3": no such file or folder`.
- It's the same after an atomic swap, where there's never a moment without a folder, and for a plain
  watcher on 900 lists (3 runs of 3 each). Every pair stays outstanding.

### For the owner to decide

I tried each of these. Most are named in README.md or NOTES.md, and look deliberate.

Answers that could mislead, with no warning and exit code 0:
- `? ?`, `？` and `¿` are words. With `dog` as `hund` and `perro`, and `cat` as one of those in both
  lists, the distance is 0.5, where `?` gives 1. A header such as `Gloss`, `Form` does the same, and
  counts toward the minimum.
- The word `"a"`, saved bare in one list and quoted in the other, is 0.666667 from itself.
- A list named `X.TSV` is ignored. So is one that an editor has renamed for an instant while saving:
  with a save every few milliseconds, 1 matrix of 300 had 119 languages of 120.
- `Old Norse East` and `Old Norse West` both get rows, though their first ten bytes are the same. So
  do two names that look the same, such as `Éwe` with its accent typed as one character or two.
- README.md says that the tables print names as they are, but one with a `"`, a tab or a line break is
  quoted as a spreadsheet would: `k"at` is `"k""at"`. The matrix has `k"at`.

Lost work:
- With a plain watcher running, adding a comment to one of 20 lists and undoing it a second later
  cost all 19 of its corrections. So did moving it out of the folder during a run, and then back.
- An undo during a save, followed by a kill, lost 1 or 2 current corrections, as README.md warns. It
  took a script to time that.
- A watcher exits with 2 if its folder is moved away for one second.
- A suspended corrected worker holds up a plain one, and so the plain matrix, until it's resumed or
  killed. The plain one says that it's waiting.

### What else I tried

- A separate Python model, with exact fractions, agreed on all four reports, the matrix, the exit
  codes and the number of pairs compared, in 960 states of 120 folders (309 had a matrix). They had
  edits, undos, copies, ties, empty and broken lists, quoting, invisible and combining characters,
  words of 63 to 66 letters, and names with punctuation, line breaks and clashes.
- Four watchers of both kinds ran through 40 s of edits and kills, with some edits that kept a file's
  size and time. Both matrices then matched a fresh folder's, and no temporary file was left.
- Links into and out of the folder and planted in `.everypair`, a pipe or a folder as a list, one
  folder inside another, a block cut short, a table saved among the lists, full and closed output,
  `nohup`, a second Ctrl-C, and replacing an idle watcher's folder, its parent or a link to it.
- 3,000 lists of 40 meanings took 20 s to compare, 4 s after one edit, and under 4 s for a report.
