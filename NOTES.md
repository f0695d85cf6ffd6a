# Notes

## Open questions
SPEC.md leaves these open. Each has the answer that the program gives today.

- **How few shared meanings are too few?** Fewer than 20, unless a report is given `--min-shared`.
- **How do word distances become a language distance?** Each edit distance is divided by the longer
  word's length, and these are averaged over the shared meanings. Of synonyms, the closest count.
  There's no correction for chance resemblance.
- **What is one letter?** A character with its combining marks. So `ã` is one, and `tʰ` is two.
- **What is an edit?** Any change to a file's bytes, even in a comment. Saving the same bytes isn't.

## Rules that must always hold
1. A pair of languages never has two current results, whichever way round I name it.
2. Editing a list makes all of its own pairs stale, and no others. That includes a result that a
   worker was still computing when I saved.
3. A pair with too few shared meanings is marked incomparable. It never gets a distance, and never
   counts as a neighbor.
4. No two workers hold the same block, and a current result isn't computed again.
5. A worker takes a block whose lists it has already loaded before one that makes it load more.
6. I can kill a worker at any moment. I lose only the block that it was on, and another takes it.
7. My word lists are never changed.
