# Reviews

## 2027-01-07, at f187ce9
No bug was found in the program.

### What was tried
- About 1,770 generated catalogs of up to 1,030 species, four runs each, against a separate plain
  search. They mixed values at the columns' limits, awkward names, shuffled columns, CRLF, tank
  options, favorites, `--top` and `--brief`. All the text but the step count matched. Each run
  completed with `--max-steps` at its own count, and said that it was cut short with fewer.
- Catalogs built from a known answer, with up to 1.1 million species, a million listed ties, and
  20,003 species in a community. The lists and the counts of ties were right, with `--brief` too.
- Odd files (empty, cut mid-row, doubled, with a BOM, stray quotes or odd numbers), odd arguments,
  `catalog` piped into `find`, and one core against four.
- 400 signals at random moments, `nohup`, and readers that are slow, stalled or non-blocking. No
  partial list passed for a whole one.

### For the owner to decide
All of these were seen. Each is a gap that README.md or NOTES.md names, or could be what you want.

1. **A search that's well along can still list nothing.** NOTES.md says that happens "very early".
   But `find --max-steps 1400` prints "No community was found", and the whole search is 1,715 steps.
   So does `--time-limit 10s` on 300,000 easygoing species, which need 20 s. Both say that they were
   cut short. Should such a run list some community, even if it isn't among the largest?
2. **Very large communities overrun the time limit, and keep Ctrl-C waiting.** README.md warns of
   that only for tens of thousands of rivals. Take N peaceful species with the same needs, and 100
   territorial ones for each zone. `--time-limit 100ms` takes 1 s with N = 5,000, 2.5 s with 30,000
   and 15 s with 100,000. In that last case, Ctrl-C pressed at 1, 2 and 3 s ended it at 14 s.
   Without a limit, N = 5,000 takes 27 s to list 10 of its million ties. The case that README.md
   gives, 100,000 rivals, takes 9 s and 1.2 GB.
3. **Two stray quotes in an ignored column drop species without a word.** In a hand-typed catalog
   with a last column `notes`, put a ditto mark, `"`, as the note of rows B and C. `find` completes
   and exits with 0, and C is in no community. CSV reads that as one note of two lines, so it's
   legal, and only a tank option makes `find` print how many species it read. Should it warn of a
   cell that holds what looks like a row?
4. **A signal while the reader is stalled leaves a list with no closing line.** Run
   `find --top 100000` into a pipe that isn't being read, as with a pager, and send Ctrl-C or
   SIGTERM. After the 5 s that NOTES.md allows, the list ends in the middle of a name, and some 20
   lines of the runtime's stacks go to standard error. It has no "End of list".
5. **ß sorts as ss.** `Weißfisch` is listed before `Weitfisch`. That's the German order, but by
   NOTES.md's "code points of the name in lower case" it would come after.
6. **Names that look the same can be different species.** `Neon Tetra` with a space and with a
   no-break space are both accepted, and so is a name that's just a zero-width space. In a list, the
   first two look alike and the last looks blank.
