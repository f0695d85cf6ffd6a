# Reviews

## 2027-01-08, at f24da82

Two bugs, both when the folder is replaced while a worker is busy. None in the PHYLIP matrix, and no
report gave a distance that README.md's rules don't.

### Bugs, worst first

**1. A busy worker destroys current corrections in a restored folder, with no warning.**
`backup` has 600 lists of 60 meanings, with one random word of 3 to 9 letters for each.

    everypair work backup --corrected       # all 179,700 pairs have a correction
    mkdir lists; cp backup/*.tsv lists
    everypair work lists --watch -v &
    mv lists old; mv backup lists           # once it has printed about ten blocks
    sleep 3; everypair status lists --corrected

- Right: 0 outstanding, since no list has changed. NOTES.md allows replacing the whole folder under a
  watching worker, and its rule 12 says that no worker loses a current correction.
- Seen: 1,360 to 1,681 outstanding, in 9 runs of 10. The worker printed its usual summary and kept
  watching. Six of the runs swapped the two folders in one atomic step, and all six lost corrections.
- A corrected watcher does it too. I restored a fully corrected backup of 40 lists of 600 meanings
  while it worked on edited ones. `status --corrected` went from 0 outstanding to 6, and the worker
  computed those again. When it was asked to stop at the restore, 6 to 12 stayed outstanding.

**2. A busy watching worker quits when its folder is replaced by one that has only lists.**
`lists` and `new` each have 100 lists of 200 meanings, and neither has a `.everypair`.

    everypair work lists --watch --corrected &
    sleep 1; mv lists old; mv new lists

- Right: it carries on, and compares the new folder's 4,950 pairs, as an idle watcher does. NOTES.md
  says "It carries on if the whole folder is replaced".
- Seen: it exits with 2, in 5 runs of 5, with a message such as
  `everypair: "lists/.everypair/corrected-ff.v3": no such file or folder`.
- It's the same after an atomic swap, where there's never a moment without a folder, and for a plain
  watcher on 900 lists (3 runs of 3 each). Every pair stays outstanding.

### For the owner to decide

I tried each of these. Most are named in README.md or NOTES.md, and look deliberate.

Answers that could mislead, with no warning and exit code 0:
- `? ?`, `？` and `¿` are words. With `dog` as `hund` and `perro`, and `cat` as one of those in both
  lists, the distance is 0.5, where `?` gives 1. A header such as `Gloss`, `Form` does the same, and
  counts toward the minimum.
- The word `"a"`, saved bare in one list and quoted in the other, is 0.666667 from itself.
- A list named `X.TSV` is ignored. So is one that an editor has renamed for an instant while saving:
  with a save every few milliseconds, 1 matrix of 300 had 119 languages of 120.
- `Old Norse East` and `Old Norse West` both get rows, though their first ten bytes are the same. So
  do two names that look the same, such as `Éwe` with its accent typed as one character or two.
- README.md says that the tables print names as they are, but one with a `"`, a tab or a line break is
  quoted as a spreadsheet would: `k"at` is `"k""at"`. The matrix has `k"at`.

Lost work:
- With a plain watcher running, adding a comment to one of 20 lists and undoing it a second later
  cost all 19 of its corrections. So did moving it out of the folder during a run, and then back.
- An undo during a save, followed by a kill, lost 1 or 2 current corrections, as README.md warns. It
  took a script to time that.
- A watcher exits with 2 if its folder is moved away for one second.
- A suspended corrected worker holds up a plain one, and so the plain matrix, until it's resumed or
  killed. The plain one says that it's waiting.

### What else I tried

- A separate Python model, with exact fractions, agreed on all four reports, the matrix, the exit
  codes and the number of pairs compared, in 960 states of 120 folders (309 had a matrix). They had
  edits, undos, copies, ties, empty and broken lists, quoting, invisible and combining characters,
  words of 63 to 66 letters, and names with punctuation, line breaks and clashes.
- Four watchers of both kinds ran through 40 s of edits and kills, with some edits that kept a file's
  size and time. Both matrices then matched a fresh folder's, and no temporary file was left.
- Links into and out of the folder and planted in `.everypair`, a pipe or a folder as a list, one
  folder inside another, a block cut short, a table saved among the lists, full and closed output,
  `nohup`, a second Ctrl-C, and replacing an idle watcher's folder, its parent or a link to it.
- 3,000 lists of 40 meanings took 20 s to compare, 4 s after one edit, and under 4 s for a report.

## 2027-01-08, at ef24a0a

A second look at the same code, where the first didn't go. One bug loses work, and three small ones
break a line of NOTES.md. I didn't try the two bugs above again.

### Bugs, worst first

**1. Exporting unchanged lists again, under a plain watcher, destroys up to half of the corrections.**
`src` and `lists` have the same 100 lists of 100 meanings. `export.py` just prints the file that it's
given, and takes about 50 ms.

    everypair work lists --corrected        # all 4,950 pairs have a correction
    everypair work lists --watch &
    for f in src/*.tsv; do python3 export.py $f > lists/${f##*/}; done
    sleep 3; everypair status lists --corrected

- Right: 0 outstanding, and nothing compared. Every list has the bytes that it had. NOTES.md says that
  saving the same bytes isn't an edit, and its rules 4 and 12 keep current results and corrections.
- Seen: 1,744 to 2,440 outstanding, in 10 runs of 10, with no warning. The watcher compared 3,859 to
  5,832 pairs. A corrected watcher ended with none outstanding, but compared 3,896 to 5,243 to get there.
- One slow save is enough: `(sleep .5; cat src/A.tsv) > lists/A.tsv` cost all 99 of A's corrections.
- Nothing was lost with `cp`, or when each list was written to a hidden file and then renamed.
- It's close to the undone edit that the first review left to the owner, since `>` empties a file for
  a moment. I count it as a bug because the user only saved, and never changed or undid anything.

**2. Turkish meanings don't match across case.** A has `iki`, `kadın` and `su`, each with the word `a`.
B has `İki` and `KADIN` with `b`, and `SU` with `a`. Run `work`, then `neighbors --min-shared 1`.

- Right: 0.666667 over 3 meanings. NOTES.md says "Meanings match whatever their case".
- Seen: 0.000000 over 1, with no warning. `straße` does match `STRASSE`, and `οδός` matches `ΟΔΌΣ`.

**3. A Middle Korean syllable counts as two or three letters.** A has one word, `ᄒᆞ나` (U+1112 U+119E
U+B098), and B has `하나` for the same meaning. Run the same two commands.

- Right: 0.500000, as `흐나` gets. NOTES.md says that a Korean syllable is one letter.
- Seen: 0.666667. And `ᄒᆞᆯ` is 0.333333 from `ᄒᆞᆫ`, where two different letters should give 1.

**4. A removed language's results stay on the disk.** Run `work` and then `work --corrected` on 41
lists. Remove `Secret.tsv`, add a comment to each of the others, and run `work --corrected`, which
saves all 136 blocks.

- Right: no file in `.everypair` has `Secret`. NOTES.md says that a removed language's "results leave
  the disk when their blocks are next saved".
- Seen: 16 files still have it, even after another plain `work`. No report shows it.

### For the owner to decide

Answers that could mislead, with no warning and exit code 0:
- `XXX`, which is ASJP's mark for a missing word, and a spreadsheet's `#NAME?` are words, so two of
  them are a perfect match. Beside `hund` and `perro`, either gives 0.5 where a gap gives 1.
- A comma inside a note makes synonyms: `hund (male, old)` is 0.000000 from `perro (big, old)`.
- The meaning `to eat` isn't shared with the same one typed with a no-break space.
- Rule 8 has more exceptions than the one that it names. The synonyms `"hUnt, kat"` are 0.2 from
  themselves, if they're bare in one list and quoted in the other. The meaning `"hi"` isn't shared.
- The gap that README.md names in the fingerprint test is real. In a scratch copy I made `#NAME?` a
  gap and left `method` alone. Both fingerprint tests passed, and that build showed the old 0.5, where
  it computes 1.

Lost work:
- I deleted all 100 lists under a plain watcher, and wrote them back over 7 s, the first with an edit.
  That cost 672 corrections, of which only 99 were the edited list's.
- `cp -a` of a folder whose `.everypair` is a link gives two folders that share their results. In the
  copy I removed 30 of 40 lists, edited one and ran `work`. The original then had 69 pairs outstanding.

### What else I tried

- The build from before corrections (becfac2), before and beside this one, with three watchers through
  15 edits. Both tables then matched a fresh folder's.
- Stopping a corrected worker by `timeout` or by closing its terminal, a plain worker's 30 s, and 40
  commands suspended at random moments for five minutes. Also closed or full standard error, and low
  limits on open files and file size.
- A watcher whose queue of events overflowed, one under constant touches, a writer that keeps its file
  open, and edits through a hard link or in a subfolder, which were found within the minute.
- 280 names, with every ASCII character, `con`, `nul` and 255 bytes. Odd paths and options, times far
  in the past and future, and links that dangle or loop.
- A million meanings, synonyms, quotes or tabs, and 400,000 marks on one letter: each under 3 s. So was
  a folder of 1,000 lists with a third unusable, and 300 lists among 100,000 other files took 5 s.
- 7,000 lists of 40 meanings took 84 s to compare and 2 GB of disk, and the matrix 15 s and 872 MB.
