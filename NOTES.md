# Notes

## Open questions
- **Is the spare space a budget, or the free space on the disk?** It's taken as a budget for merges alone, which new runs don't use up. A store whose disk is filling reports a smaller budget. One that's smaller than the merges in progress need is refused, until enough of them are canceled.
- **How much space does a merge need?** It's taken to need as much as its inputs hold, from when it starts until it's finished or canceled.
- **Should a store that's only being read be merged?** It isn't. Merges have to "naturally come due", which is taken to mean that a run arrives, so a lower limit has no effect until there are more writes.

## Rules that must always hold
1. A merge takes two or more runs that are next to each other in age, and its output takes their place, so an old value never hides a newer one.
2. No run is in two unfinished merges.
3. The merges in progress never need more than the spare space.
4. A change of limits alone never starts a rewrite of my whole store.
5. The tuner never loses or invents a run, and a report that it refuses changes nothing.
6. A level that's over its limit gets a merge, if there's room for one.
7. The limits follow my workload: more reads mean fewer runs, and more writes mean less rewriting.
