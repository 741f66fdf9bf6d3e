# Notes

## Open questions
- Does "in place" mean that the documents' files are overwritten? It's taken to, and `--dry-run`
  shows the changes first.
- Should the rest be renamed when one reading is unknown? Nothing is, so that the same command can
  be run again once the reading is supplied. After a partial run, that would swap two names back.

## Rules that must always hold
1. Every particle that's changed agrees with the new name's spoken ending, including the table's
   exceptions.
2. A name inside a longer, unrelated word is left alone.
3. Where listed names overlap, the longest wins.
4. An unknown reading is reported, and never guessed.
5. Nothing in my document changes but the names and their particles.
6. A document is never left half written, and a dry run writes nothing.
