# Notes

## Open questions
- The spec asks for "the largest" communities without saying how many. The command lists the ten
  largest unless it's told otherwise, even if they aren't all the same size, and says how many more
  tie with the last one.
- Compatibility is judged a pair at a time, as the spec says. Tank volume, and how many fish of a
  species to keep, play no part.

## Rules that must always hold
1. Every pair of species in a listed community gets along.
2. No other species in the catalog could join a listed community.
3. Every listed community has all of my favorites in it.
4. A search that completes lists exactly the communities that a plain search, which checks species
   one by one, would list, in the same order.
5. A run that was cut short says so, and never passes for a complete one.
6. When I ask about a pair, I'm given a reason exactly when the search would keep the two apart,
   whichever I name first.
7. No community has a fish that would eat another, and there's always water that suits all of it.
