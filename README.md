# Every Pair of Languages

`everypair` measures how alike languages are. Give it a folder of word lists, and it compares every
pair of them by the edit distance between words that have the same meaning. It then prints a table
of distances, each language's nearest neighbors, or a matrix for a program that draws family trees.

The comparing is done by *workers*. Start as many as you like whenever the computer is free, and
keep editing the lists while they run. Only an edited list's own pairs are computed again. The
program runs on Linux.

## Try it

Build the program, and make a copy of the six example lists:

    $ stet build -o tmp/everypair
    $ cp -r example tmp/lists
    $ cd tmp

Run a worker, and then ask for the results. Their columns have tabs between them, which `expand`
lines up.

    $ ./everypair work lists
    Compared 15 pairs in 11 blocks, and loaded 6 lists.
    $ ./everypair table lists | expand -t 15
    language       Crimean Gothic Danish         Dutch          English        German         Swedish
    Crimean Gothic 0.000000       incomparable   incomparable   incomparable   incomparable   incomparable
    Danish         incomparable   0.000000       0.574802       0.537698       0.524405       0.259821
    Dutch          incomparable   0.574802       0.000000       0.561806       0.448611       0.557837
    English        incomparable   0.537698       0.561806       0.000000       0.507639       0.559921
    German         incomparable   0.524405       0.448611       0.507639       0.000000       0.512996
    Swedish        incomparable   0.259821       0.557837       0.559921       0.512996       0.000000
    $ ./everypair neighbors lists -n 1 | expand -t 15
    language       rank           neighbor       distance       shared         outstanding
    Crimean Gothic                                                             0
    Danish         1              Swedish        0.259821       24             0
    Dutch          1              German         0.448611       24             0
    English        1              German         0.507639       24             0
    German         1              Dutch          0.448611       24             0
    Swedish        1              Danish         0.259821       24             0

Crimean Gothic has only 9 words here, which is too few to compare. Now edit a list. Its five pairs
become *stale*, and are *outstanding* until a worker has done them again.

    $ printf 'moon\tmaan\n' >> lists/Dutch.tsv
    $ ./everypair outstanding lists | expand -t 15
    first          second         reason         claimed
    Crimean Gothic Dutch          stale          no
    Danish         Dutch          stale          no
    Dutch          English        stale          no
    Dutch          German         stale          no
    Dutch          Swedish        stale          no
    $ ./everypair work lists
    Compared 5 pairs in 4 blocks, and loaded 6 lists.

## What a distance means

The distance between two words is the share of the longer one's letters that have to be changed,
added or removed to make the other. So `hund` is 0.25 from `hond`. If a meaning has synonyms, the
closest two count.

The *plain* distance between two languages is the average of that over the meanings that both lists
have. It runs from 0, if all those words are the same, to 1. It's rounded to six places, and an exact
half goes to the even digit.

A pair that shares fewer than 20 meanings is `incomparable`, and gets no distance. `--min-shared N`
changes that minimum for one report, with nothing to compute again.

## Commands

| Command | What it does |
|-|-|
| `work FOLDER` | Computes outstanding pairs until there are none. `--watch` keeps it running, to follow edits, and `-v` prints each block of pairs that it does |
| `table FOLDER` | Prints a distance, `incomparable` or `outstanding` for every pair. `--phylip` prints a matrix for tree programs instead |
| `neighbors FOLDER` | Prints each language's 3 nearest (`-n N`), and how many of its pairs are outstanding and may change that |
| `outstanding FOLDER` | Prints each pair that's `new`, is `stale` or has an `unusable` list, and whether a worker has claimed it |
| `status FOLDER` | Counts the pairs of each kind |

The exit code is 1 if a list is unusable, in which case the rest of the job is still done. It's 2 if
the command couldn't do its job or write its output.

`table`, `neighbors` and `outstanding` print tab-separated tables. Save them outside the folder, or
they'll be taken for lists. A name that has a `"`, a tab, a CR or an LF, or begins with a byte-order
mark, is quoted as a spreadsheet does it, so `k"at` is `"k""at"`. Other names are printed as they
are, even with `=` first, as in `=Hoan`. A spreadsheet may run such a name as a formula, so import
the tables' names as text.

## Word lists

A language is a UTF-8 file `NAME.tsv`. Each line has a meaning, a tab and a word. Synonyms have
commas between them, or lines of their own. A line that begins with `#` is a comment, and `?` marks
a *gap*, where you have no word.

    # German
    dog	hund, köter
    sun	sonne
    moon	?

A list with a mistake in any line, such as a missing tab or a third column, is *unusable* until it's
mended, and its first mistake is reported.

### Fine points

**Gaps.** A word that's empty, or made only of question marks and dashes (`-`, U+2010 to U+2015,
U+2212), is a gap, even among synonyms. In `?a` or `-ka` they're letters. A word is a gap too if it's
exactly ASJP's `XXX`, or a spreadsheet's `#N/A`, `#NAME?`, `#REF!`, `#VALUE!`, `#DIV/0!`, `#NUM!` or
`#NULL!`. `xxx` and `XXXa` are words.

**Brackets.** Brackets and their contents count as letters, so a note changes the distance:
`hund (male, old)` is 0.75 from `hund`, and only 0.5625 from `perro (big, old)`. To keep a note out
of the distances, put it in a comment. A comma between `(` and its `)`, or `[` and its `]`, is a
letter too, and doesn't separate synonyms. A closing bracket pairs with the nearest unclosed one of
its kind before it in the cell, and a bracket with no partner protects nothing.

**Headers.** A line whose two cells are `meaning` and `word`, in any case, is a header, and is skipped
wherever it stands. No other header is recognized, so make any other a comment, or it will count as
a meaning.

**Quotes.** A cell may be quoted, as a spreadsheet does it: apart from white space around it, it opens
with `"`, closes with another, and has every `"` between them doubled. The outer two are dropped,
each doubled one is made single, and the line is read as if it were written that way. Any other `"`
is a letter, as in X-SAMPA `"hUnt` and ASJP `k"at"`. Quotes never join cells or lines. A cell is
unquoted only once, so one that begins and ends with a `"` of its own has to be quoted, as `"""a"""`,
to keep them. That goes for a word, for synonyms such as `"hUnt, kat"`, and for a meaning.

**Invisible characters.** Before all else, these are ignored anywhere in a line: U+00AD, U+061C,
U+200B, U+200E, U+200F, U+202A to U+202E, U+2060, U+2066 to U+2069 and U+FEFF. The zero-width joiner
and non-joiner are kept, as part of the letter before them.

**File names.** The ending `.tsv` counts in any mix of capitals. If several files give the same
language, as `C.tsv` and `C.TSV` do, it appears once and is unusable, with a message that names each
file.

**Empty files.** A file of no bytes is an unusable list, since it's probably being saved. Nothing is
computed from it, and its results are kept. A file of only comments or blank lines is usable.

## Correcting for chance

Unrelated languages look close if they happen to use the same few sounds. The *corrected* distance
(LDND) allows for that. It's 0 for lists that are the same, about 1 for unrelated ones, and can
exceed 1.

    $ ./everypair work lists --corrected
    Compared 15 pairs in 11 blocks, and loaded 6 lists.
    $ ./everypair neighbors lists -n 1 --corrected | expand -t 15
    language       rank           neighbor       distance       shared         outstanding
    Crimean Gothic                                                             0
    Danish         1              Swedish        0.286635       24             0
    Dutch          1              German         0.497056       24             0
    English        1              German         0.571327       24             0
    German         1              Dutch          0.497056       24             0
    Swedish        1              Danish         0.286635       24             0

It's the plain distance divided by the pair's *chance level*. For a pair that shares n meanings,
that's the mean distance over the n × (n − 1) ways to set a shared meaning in one list against a
different one in the other, each by its closest synonyms. Meanings that aren't shared play no part,
and only the answer is rounded. A pair is also `incomparable` if it shares fewer than two meanings,
or its chance level is 0.

With `--corrected`, each of the four reports goes by corrected results alone, and a pair that has
only a plain result is outstanding, as `uncorrected`. Without it, they always give plain distances.

Only `work --corrected` computes corrections. It does every pair that has no current one, and gives
it both distances. On the machine it was written on, one worker takes about 3¾ minutes and 25 MB for
600 lists of 200 meanings, where plain `work` takes 2 s. That's with one word of 3 to 9 letters for
each meaning. The time grows with the square of the number of meanings, and with synonyms.

### Keeping corrections

Both kinds of worker may run at once. An edit makes both of a pair's distances stale, and if a plain
worker redoes the pair, it has no current correction until a corrected worker does too.

A plain worker never discards a pair's latest correction, even a stale one, unless a list of that
pair was removed. Whenever both lists again have the bytes that it came from, the pair has both
distances at once, however many edits and plain runs came between. **A corrected worker does replace
it, even from a half-written list.** So while one is running, have a slow script write to a hidden
file, and then rename that.

A correction can also be lost if you put back a removed list while a worker is saving, or undo an
edit while a corrected one is. The worker has to save again to keep it, and a kill, a failing disk or
replacing the folder can prevent that.

## A matrix for tree programs

`table --phylip` prints PHYLIP's square matrix, and works with `--corrected` and `--min-shared`.
Every pair needs a distance, so this lowers the minimum to Crimean Gothic's 9 words:

    $ ./everypair table lists --phylip --min-shared 9
    6
    Crimean_Gothic 0.000000 0.610317 0.599735 0.546032 0.340476 0.603968
    Danish     0.610317 0.000000 0.574802 0.537698 0.524405 0.259821
    Dutch      0.599735 0.574802 0.000000 0.561806 0.448611 0.557837
    English    0.546032 0.537698 0.561806 0.000000 0.507639 0.559921
    German     0.340476 0.524405 0.448611 0.507639 0.000000 0.512996
    Swedish    0.603968 0.259821 0.557837 0.559921 0.512996 0.000000

The first line is the number of languages. Each of the others has a name, padded with spaces to ten
bytes, and then its distances in the table's order. In a name, each white space character and each of
`( ) [ ] : ; , '` becomes `_`. Nothing else changes, and nothing is quoted.

A longer name is printed whole. **PHYLIP itself needs names of ten bytes at most,** so for that you'd
rename `Crimean Gothic.tsv`. A letter such as `é` takes two bytes or more.

There's no matrix if a pair is outstanding or incomparable, or if two names would come out the same.
Then the command prints nothing, and exits with 2. It gives all of its reasons on standard error:
each unusable list, each clash of names, and how many pairs are outstanding and how many
incomparable, with the first of each. `outstanding` and the ordinary table show the rest of them.

## How workers share

There's no server. The pairs are divided into 136 blocks, and a worker claims one with a kernel lock,
which ends when the worker does. It prefers blocks whose lists it has already loaded. Each result is
tagged with hashes of the two lists that were compared, and is *current* only while both still match.

Results are kept in `FOLDER/.everypair`, which you can delete while no worker is running. A version
of the program that reads or measures lists differently computes them all again, corrections
included, and leaves the earlier ones there unused.

You can replace the whole folder under any worker, as by `mv lists old; mv backup lists`. It gives up
the block that it took in the old folder, and carries on with the new one.

Workers run at the lowest priority. Ctrl-C lets a plain one finish and save the block that it's on.
A corrected one finishes only the pair in hand, and saves all that it has finished. Killing either
loses only that block. On the machine it was written on, one plain worker compares 500 lists of 200
meanings in 1 to 2 s, and 2,000 lists in about 30 s and 85 MB.

## What's proved

`stet prove --thorough` proves these rules. They're about lists and results that the program has
already read, and each leaves some jobs to the tests in the next section.

- **One result for a pair.** A pair is the same whichever way round it's named. It's in exactly one
  block, which has at most one current result for it, even if it keeps an earlier correction too.
- **Edits.** When a list changes, each of its pairs that was current becomes stale, unless the change
  goes back to the contents of that pair's other result. No other pair changes. A new result is
  current only for the contents that were compared, whatever was edited meanwhile. This assumes that
  different contents have different 128-bit hashes.
- **Distances.** The number of letters to change between two words is the Levenshtein distance. A
  pair's result counts exactly the meanings that both lists have. Its distance is the mean over those
  of the closest synonyms' share of letters to change, and is from 0 to 1.
- **Corrected distances.** A corrected distance is the unrounded plain one over the unrounded chance
  level of the same two lists. A pair gets none if it has no chance level, or one of 0.
- **Rounding.** Both kinds of distance go to the nearest millionth. If a word has over 22 letters, its
  share is first rounded down, by under 5 billionths.
- **Reports.** A block's results decode to what was encoded. A report takes each pair's result from
  its own block, and has the same answer for it both ways round. That answer is a distance just when
  the result is current, has the kind that's asked for, and shares enough meanings. It's the saved
  distance, and never the other kind. Otherwise the pair is incomparable, or outstanding for the right
  reason.
- **The PHYLIP matrix.** A matrix can be made just when every pair has a distance and no two names
  come out the same. Its text is laid out as above, byte for byte, so it's square, has only the
  table's numbers after its names, and has the same one for a pair both ways round. No name in it has
  a space, a tab, a CR or an LF. Unless reading or writing fails, the command prints all of the
  matrix, or else prints nothing and exits with 2.
- **Neighbors.** A neighbor is another language, at the distance that the table has, so it's never
  incomparable or outstanding. None is listed twice, and a tie isn't split. A language that has a
  distance is left out only if as many as were asked for are nearer.
- **A worker's block.** Each block has its own lock, and a worker gets it before it reads the block's
  results. It computes only that block's pairs that it finds outstanding, each from its own two lists,
  and saves the block before it goes on. It keeps every result that it found to be done: one that's
  current and, for a corrected worker, has a correction.
- **Keeping corrections.** A plain worker computes no correction. Of the corrections that a worker
  read when it took a block, it computes none again, and it saves each that's current by its latest
  look at the lists. A plain worker also saves each stale one whose two languages were there at that
  look. A saved correction is current whenever its lists have the contents that it came from. This
  still allows [the losses described above](#keeping-corrections).
- **The next block.** Going by its plan of which lists each block needs, a worker next tries a block
  whose lists are all loaded if there is one, and otherwise one that reuses the most. It never chooses
  from a plan that needs a list that it knows to be unusable or gone.

## What's only tested

`stet test --thorough --scripts` runs the tests. Every proved rule relies on these jobs, which are
only tested: reading the options and passing them on, finding every list in the folder and noticing
its edits, parsing it into meanings and letters, and reading and writing the files of results. The
rest of this section isn't proved either.

- **The whole program.** All four reports, the matrix and the number of pairs compared, plain and
  corrected, match a model of the program through edits, undone edits, renames, removals, empty files
  and lists with mistakes.
- **Reading lists.** Quoting, headers and invisible characters don't change how a list is read. The
  tests also cover which words are gaps, which commas separate synonyms, and which files give a
  language.
- **Rounding.** An exact half goes to the even digit.
- **Reports.** The four reports print the answers that they found. Every command exits with 2 if its
  output is lost, and a worker still keeps its results.
- **The PHYLIP matrix.** The command refuses only when no matrix can be made, and gives the right
  reasons.
- **Neighbors.** The report lists them in order and no more than it should, with the right ranks and
  the right count of outstanding pairs.
- **A worker's block.** The lock keeps other workers out, and all the outstanding pairs are computed
  and saved. A corrected worker that's stopped keeps the plain results that it hadn't reached.
- **Keeping corrections.** A worker looks again before and after saving, in case an edit or a removal
  was undone.
- **The next block.** The plan is right for every block of runs on up to 40 lists, some with edits and
  mistakes.
- **Several workers.** Workers that run at once compute no pair twice, except to correct it for
  chance. One with an old revision of a list doesn't replace another's results from the new one, even
  if the edit kept the file's size and time.
- **Interruptions.** Simulations try an edit, a kill or a request to stop at every file operation of a
  run, workers that race an edit and a kill, power cuts and failing disks. test/crowd.sh also suspends
  and kills real workers on 500 lists, and test/corrected.sh stops a corrected one in the middle of a
  block.
- **A replaced folder.** Replacing the folder at any file operation of a run neither stops the worker
  nor costs the new folder a result. test/replaced.sh also does it to real watchers.
- **Earlier versions.** Results from another way of reading or scoring are never shown. That depends
  on raising `method` in src/store.stet, and a test fails if the plain or corrected scores of its
  sample lists change while `method` doesn't. The samples, in src/fingerprints.tests, have nearly
  every Unicode character, short mixes of punctuation, likely gaps and headers, and long words and
  lists. The test can't see a change that alters none of their scores, such as a new gap or header
  that's a word they lack, or a rule for longer lines or lists than theirs. Nor can it see a change to
  a file's bytes before they're parsed, or tell that the recorded fingerprint was overwritten to make
  it pass.

## What's checked in other ways

The compiler checks that reading the folder for a report writes no file, and that a block is saved
only through an open folder, and never by a path.

A check at run time keeps the program from writing outside `FOLDER/.everypair`, so it can't change a
list, even through a symbolic link that's planted there. If `.everypair` is itself a link to a folder
elsewhere, the results and the lock file are written in that folder. Saved results have a checksum.
