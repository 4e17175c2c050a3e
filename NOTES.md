# Notes
README.md explains the terms.

## Rules that must always hold
1. A merge takes two or more runs that are next to each other in age, and its output takes their place, so an old value never hides a newer one.
2. No run is in two unfinished merges.
3. The merges in progress never need more than the spare space, so a run's growth past it is refused.
4. A change of limits alone never starts a rewrite of my whole store.
5. The tuner never loses or invents a run, and a report that it refuses changes nothing.
6. A level that's over its limit, not counting its stuck runs, gets a merge if there's room for one.
7. The limits follow my workload: more reads mean fewer runs, and more writes mean less rewriting, also in a level that has outgrown the spare space. README.md's [known limits](README.md#known-limits) say where reads can leave more runs: when merge threads can't keep up, and with uneven flushes in a store that has outgrown its spare space.
8. My reads pay for every catch-up merge: the prices of those that I haven't canceled never add up to more than reads have lost to the runs beyond the first. A merge's price is set when it starts, even if its runs then grow.
9. A catch-up merge never reads more than I offered, so a run's growth past the offer is refused.
10. If I never ask for a catch-up merge, tolls change no answer but a preview's.
11. No level gains runs without end just because other levels keep taking my merge threads. This is about threads alone: other levels don't hold back space for a blocked one.
12. No run is believed to cost nothing while my reads take measurable time.

Rules 1 to 5 cover both ordinary and catch-up merges.

## Other rules
### Runs and space
- The spare space is a budget for merges alone, which new runs don't use up. A store whose disk is filling reports a smaller budget.
- A merge's output may reuse the id of one of its inputs, and is accepted even if it's larger than they were.
- A new size may be zero. Every later answer uses it, including the space that its merge needs and what's learned when that merge finishes. A run can always shrink, a free one can have any size, and the size that it already has changes nothing. Growth past an offer is refused as `:over_offer`, with the merge's id. That goes before `:spare_in_use`, with the space that would be needed, since more space wouldn't help.
- A run whose neighbor is being merged isn't stuck if the two would fit. The space that other merges are using doesn't make a run stuck, but it can make a level blocked. Stuck runs count again as soon as they fit.

### Limits
- A run *arrives* in a level when it's flushed, comes out of a merge, or moves there because it or a newer run changed in size or left. If an arrival puts a level over its limits, it's merged, even with no new writes, and even if it's the whole store. The same goes for stuck runs that come loose. More space doesn't start a merge in a level that's within its first limit.
- Each limit has a *goal*, which is how few runs its next merge should leave. That's the target from the last time that limits moved while the level wasn't over its first limit (for the second, over both), or else `highest_limit`. So a new target doesn't change a merge that's due, or that more space would start by letting all of a level's stuck runs come loose, though a higher one can call it off.
- An opened store's limits start at `highest_limit`, or at the number of runs in their level if that's higher, and then move toward their targets.
- A target allows for the merging that it leaves to the levels above. Under writes, a level collects about as many runs as `highest_limit` allows, even above the fanout, so a merge's output may skip levels.

### Ordinary merges
- In a level with no stuck runs, a merge starts from the two newest free runs that fit. It takes older ones until the level would be down to its first limit's goal, and then each one that it would at least double, or all that fit if the level has enough data to make a run for the next. If it runs out of room it may strand a small run behind it, and that can repeat.
- In a level with stuck runs, a merge starts from the two oldest free runs that fit, and takes as many newer ones as fit. If that would reach the level's newest run, it's chosen from among those as in a level with none, but for the second limit's goal. The oldest run is left out if it's more than half of the spare space, the merge would take under a third of the free loose runs, and it takes more without it. So a store of steady size can keep gaining stuck runs.
- A level uses its turn even if the merge is canceled. Those that have had none since the tuner was made go before the rest, lowest first. A level with no room for any merge is passed over, and keeps its place.

### Catch-up merges
- Each reported lookup or scan adds to every run's toll, even one that's being merged, the time that a run is believed to add to that read once the report has been learned from. A toll starts at zero when its run is added, comes out of a merge or is in a store that's opened. It doesn't fade, and outlasts a canceled merge.
- Between catch-up merges that gain as much, the one that starts at the older run goes first, and then the longer. Its level is that of its oldest run, it uses no turn, and a blocked level doesn't hold it up. An ask that gets none changes nothing.
- A price is the merge's bytes times the time that merging a byte is now believed to take. That time, and the time that a run adds to a read, are each rounded to the nearest 10^-12 µs, and tolls, savings and prices are exact from there. Reads that would take the total time lost past about five trillion years add no toll.

### Learning and forecasts
- Until operations are reported, the store is taken to be only written to.
- The time that a run adds to a kind of read is measured once that has been timed at two numbers of runs, and the tuner doesn't try limits just to measure it. Later, the reads since the runs last changed count at once if they give that measurement over twenty times its weight, and otherwise when reads are next timed at another number of runs. A change in the runs weighs by its square, and by the reads on the side that has fewer.
- A run is never believed to add less than a hundredth of the guess, which comes to 0.02 µs for a lookup and 0.5 µs for a scan, unless the runs together would then account for more than all of a read's time. That goes by the recent means of the time and of the number of runs. Tolls, targets and forecasts all use this belief.
- What a merge loses to overwrites is learned for the level of its largest input, unless it leaves nothing.
- Targets and forecasts plan for the mean flush, and for ordinary merges only. The `tuned` forecast adds the runs that are stuck now, but none that will be. The cost of a write `now` uses the second limit in a level that has stuck runs, and while the store is growing, it includes merges that are still to come.
- For flushes of less than 1/256 of level 0's size, the forecast of rewriting is rough. It's lowest for high limits, and when many writes are overwritten.
