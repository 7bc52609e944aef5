# Reviews

## 2027-01-07, at f187ce9
No bug was found in the program.

### What was tried
- About 1,770 generated catalogs of up to 1,030 species, four runs each, against a separate plain
  search. They mixed values at the columns' limits, awkward names, shuffled columns, CRLF, tank
  options, favorites, `--top` and `--brief`. All the text but the step count matched. Each run
  completed with `--max-steps` at its own count, and said that it was cut short with fewer.
- Catalogs built from a known answer, with up to 1.1 million species, a million listed ties, and
  20,003 species in a community. The lists and the counts of ties were right, with `--brief` too.
- Odd files (empty, cut mid-row, doubled, with a BOM, stray quotes or odd numbers), odd arguments,
  `catalog` piped into `find`, and one core against four.
- 400 signals at random moments, `nohup`, and readers that are slow, stalled or non-blocking. No
  partial list passed for a whole one.

### For the owner to decide
All of these were seen. Each is a gap that README.md or NOTES.md names, or could be what you want.

1. **A search that's well along can still list nothing.** NOTES.md says that happens "very early".
   But `find --max-steps 1400` prints "No community was found", and the whole search is 1,715 steps.
   So does `--time-limit 10s` on 300,000 easygoing species, which need 20 s. Both say that they were
   cut short. Should such a run list some community, even if it isn't among the largest?
2. **Very large communities overrun the time limit, and keep Ctrl-C waiting.** README.md warns of
   that only for tens of thousands of rivals. Take N peaceful species with the same needs, and 100
   territorial ones for each zone. `--time-limit 100ms` takes 1 s with N = 5,000, 2.5 s with 30,000
   and 15 s with 100,000. In that last case, Ctrl-C pressed at 1, 2 and 3 s ended it at 14 s.
   Without a limit, N = 5,000 takes 27 s to list 10 of its million ties. The case that README.md
   gives, 100,000 rivals, takes 9 s and 1.2 GB.
3. **Two stray quotes in an ignored column drop species without a word.** In a hand-typed catalog
   with a last column `notes`, put a ditto mark, `"`, as the note of rows B and C. `find` completes
   and exits with 0, and C is in no community. CSV reads that as one note of two lines, so it's
   legal, and only a tank option makes `find` print how many species it read. Should it warn of a
   cell that holds what looks like a row?
4. **A signal while the reader is stalled leaves a list with no closing line.** Run
   `find --top 100000` into a pipe that isn't being read, as with a pager, and send Ctrl-C or
   SIGTERM. After the 5 s that NOTES.md allows, the list ends in the middle of a name, and some 20
   lines of the runtime's stacks go to standard error. It has no "End of list".
5. **ß sorts as ss.** `Weißfisch` is listed before `Weitfisch`. That's the German order, but by
   NOTES.md's "code points of the name in lower case" it would come after.
6. **Names that look the same can be different species.** `Neon Tetra` with a space and with a
   no-break space are both accepted, and so is a name that's just a zero-width space. In a list, the
   first two look alike and the last looks blank.

## 2027-01-07, a second review, at 80a62c4
No bug was found in the program. It looked where the first review didn't, whose six points stand.

### What was tried
- 610 generated catalogs of 1,023 to 8,000 species against a separate plain search, with `--top` up
  to 20,000, a favorite, `--ph` and `--brief`. The lists, the counts of ties and a sample of the
  headings matched. Another 111 were too slow or had too many ties to compare.
- 691 searches stopped by `--max-steps` in their second half. Each said so, was in order with no
  repeats, and was the same on two cores as on four.
- Speed, on 1,500 varied catalogs of up to 3,000 species. Nine took over a second, and each of those
  had over a million ties. Then 618 catalogs made mostly of rivals, under two sets of names (see 7).
- Every reason that `explain` gives for 3,000 pairs, against README.md's rules and against `find`
  with the two as favorites. Also 1,448 favorites at once.
- Seven runs under Valgrind, which hides AVX-512. They printed the same bytes as without it.
- Options on both sides of the command, empty values, and odd spellings of numbers and times. Odd
  names through both CSV readers, repeated columns, old Mac line ends, UTF-16 and Latin-1. A catalog
  through a link or a slow pipe, closed standard output, and limits on file size and open files.

### For the owner to decide
All of these were seen. They're numbered on from the first review's.

7. **Among many rivals, the names can decide whether a search finishes.** Give every species the
   same water and diet, herbivore. Take 500 territorial, short-finned ones for each zone and 500
   nippy, long-finned ones, all with names that begin with M. Add five timid ones, which make the
   one largest community. If those are `Z 0` to `Z 4`, `find --top 1` takes 0.01 s. If they're `A 0`
   to `A 4`, it needs 48 s, so by default it's cut short and lists a community of four. With 250 of
   each kind, it's 0.01 s against 5 s. It isn't counted as a bug, since the run says that it was cut
   short, SPEC.md allows for enormous searches, and few real catalogs are nearly all rivals. But
   README.md warns only of tens of thousands of rivals.
8. **Counting the ties can take the whole time limit.** With 250 of each kind and no timid ones,
   that catalog has just 1,000 species. `find` is cut short at 30 s, and needs 61 s to finish with
   "Not listed: 3,906,249,990 more communities". Is an exact count worth that wait?
9. **A misplaced `--with` is told to become its opposite.** `aquarium --with Tigerjib find` is
   rightly refused, but with "unknown option --with. Did you mean --without?". Tank options may come
   before the command, so it's an easy slip, and taking the advice leaves the favorite out.
10. **A decimal comma can shift a row without a word.** With a last column `notes`, the row
    `A,3,timid,omnivore,short,middle,fresh,22,26,5,5,7,8,10` was meant as pH 5.5 to 7 and 8 to 10
    dGH, with no note. It's read as pH 5 and 7 to 8 dGH, with the note "10". That's legal CSV, as in
    point 3, and it takes two slips that cancel out.

## 2027-01-07, the owner's decisions
Points 1, 3, 4, 6 and 9 have been fixed. The rest stay as they are, and README.md describes them.
