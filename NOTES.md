# Notes

## Open questions
None.

## Rules that must always hold
With no tank option, every species in the catalog suits my tank.

1. Every pair of species in a listed community gets along. So none of its fish would eat another,
   and there's always water that suits all of it.
2. A listed community has all of my favorites and only species that suit my tank, and no other
   species that suits could join it. A species suits if it can live in any water within my ranges,
   isn't too long and wasn't left out. `find`, `explain` and `catalog` always agree on which do.
3. A search that completes lists exactly the communities that a plain search, which checks the
   suitable species one by one, would list, in the same order.
4. A run that was cut short, in whatever way, says so in whatever it prints, and never passes for a
   complete one. A list ends with "End of list" exactly when its search completed and all of it was
   printed, and the count there is the number of communities above it.
5. A search that's cut short lists at least one real community, whenever there is one with my
   favorites.
6. When I ask about a pair, I'm given a reason exactly when the search would keep the two apart,
   whichever I name first. That one of them doesn't suit my tank is such a reason.
7. From a listed community I can always read back exactly which species are in it. With `--brief` I
   get the same communities, in the same order, under the same headings.
8. A stray quote in a column of notes never makes a species vanish from a catalog that's accepted.
9. No two species in an accepted catalog differ only by no-break or zero-width spaces: that is, by
   a no-break space in place of an ordinary one, or by a zero-width space anywhere.

## Other rules
### Catalogs and names
- Compatibility is judged a pair at a time. Tank volume and head counts play no part.
- Names match whatever their case and any spaces around them. A name can't be blank or have control
  characters. "Alphabetical" means by the code points of the name in lower case, so É comes after Z.
- The order of a catalog's rows changes nothing.
- A cell that may have swallowed a row is reported before any other mistake in the catalog, except a
  quote that CSV doesn't allow, in that cell or before it. A lone CR in a cell is a line break too.
- There's no limit on a catalog's size. Communities that may yet be listed are held in memory,
  usually at 20 to 40 bytes each, however many members they have. Where many tie for the last place,
  each of the eight workers may hold twice `--top`. Pairs are kept only for the regions being
  searched, and take n²/8 bytes for one whose n species can't be divided further, such as n rivals
  for one zone.

### The command line
- Naming a favorite twice is the same as naming it once. `explain` refuses one species named twice.
- Tank options can come before the command or after it, like `--catalog`. If one other than
  `--without` is given twice, the last counts, as with `--top`.
- One of `find`'s own options is refused before the command or with another. The message names it as
  it was typed, long or short, says that it goes after "find", and suggests no other option.
- A mistake in the command line, such as a backward range, is refused before the catalog is read.
  Next comes an unknown name, with those of `--without` last, and then anything else.

### Lists
- "The largest" means the first `--top` by size, even if they aren't all the same size, with a count
  of those that tie with the last.
- A species that gets along with no other is a community by itself. An empty catalog has none.
- When favorites clash or don't suit, there's no "Species that suit this tank" line.
- With `--top 1000000`, a "Not listed" line advises `--with`, since `--top` can't be raised.

### Limits and signals
- A step looks at one region of the search, or one partial community. A step limit gives the same
  output on every run, on any number of cores, and a search that needs exactly that many steps is
  complete. The count isn't comparable between versions of the program.
- The search narrows down where the largest communities are before it finds any, so even one
  that's nearly done may have found none. The community that's listed then takes no steps, has no
  "Not listed" line, and may be larger than those that a few more steps would find.
- The time limit is looked at between rounds, which usually take under a millisecond. Indexing the
  catalog, picking the species that suit and checking the communities don't count toward it.
- Ctrl-C, SIGTERM or SIGHUP before the search ends the program with nothing printed. Once it's
  printing, a second Ctrl-C ends it at once.
- Signals that come within 0.1 s of the one that cuts a search short count as that one, since
  `timeout` sends two. A signal in the search's last round changes nothing, since the search stops
  there anyway. Nor does SIGHUP under `nohup`, but Ctrl-C and SIGTERM cut a search short even if the
  program was started with them ignored.
