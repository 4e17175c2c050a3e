# Notes

## Rules that must always hold
1. A merge takes two or more runs that are next to each other in age, and its output takes their place, so an old value never hides a newer one.
2. No run is in two unfinished merges.
3. The merges in progress never need more than the spare space, so a run's growth past it is refused.
4. A change of limits alone never starts a rewrite of my whole store.
5. The tuner never loses or invents a run, and a report that it refuses changes nothing.
6. A level that's over its limit, not counting its stuck runs, gets a merge if there's room for one.
7. The limits follow my workload: more reads mean fewer runs, and more writes mean less rewriting, also in a level that has outgrown the spare space.
8. My reads pay for every catch-up merge: the prices of those that I haven't canceled never add up to more than reads have lost to the runs beyond the first. A merge's price is set when it starts, even if its runs then grow.
9. A catch-up merge never reads more than I offered, so a run's growth past the offer is refused.
10. If I never ask for a catch-up merge, tolls change no answer but a preview's.
11. No level gains runs without end just because other levels keep taking my merge threads. This is about threads alone: other levels don't hold back space for a blocked one.
12. No run is believed to be free while my reads take measurable time.

An *ordinary* merge is one that a level's limit brings due. A *catch-up* merge is one that I ask for, and that reads have earned. Rules 1 to 5 cover both.

A run is *stuck* when it has a neighbor in its level, and wouldn't fit in the whole spare space together with any such neighbor. The others are *loose*.

## Other rules
- The spare space is a budget for merges alone, which new runs don't use up. A store whose disk is filling reports a smaller budget. One that's smaller than the merges in progress need is refused, until enough of them are canceled.
- A merge needs as much space as its inputs hold, at their latest sizes, from when it starts until it's finished or canceled.
- A run can be given a new size, which may be zero, even while it's being merged. It keeps its id, its place in age, its toll and its merge, no other run changes, and every later answer uses the new size. The size that it already has changes nothing, and an unknown id is refused.
- A new size teaches the model nothing, and changes no limit. A merge that finishes later is learned from at its inputs' latest sizes.
- A new size is refused if the merges in progress would then need more than the spare space, and the refusal says how much. I can cancel a merge or give more space, and report it again. A run that's in no merge can have any size.
- A new size is also refused if its run's catch-up merge would then hold more than I offered for it, and the refusal names that merge. This reason goes first, since more space wouldn't help.
- Reads alone bring no ordinary merge due, so a lower limit has no effect until there are more writes. The same goes for the higher levels of a store whose writes all go to a few hot keys, since no run reaches them.
- After a removal, limits move toward their targets just as they do after a finished merge. They never fall below the runs that a level holds, so the move brings no merge due by itself.
- A lower limit may lead to a merge of the whole store, but only once a run arrives in that level and puts it over its limit.
- A run that moves down a level is an arrival. Dropping a large run, or merging it into a small one, moves the older, smaller runs down to the level of their own size. If that puts the level over its limit, it's merged, even with no new writes, and even if it's the whole store.
- A new size may move its run up or down a level, and take older runs with it. Those are arrivals too.
- The tuner doesn't try limits just to measure them. It learns what a run costs a read from changes in the number of runs, so a small store that always has one run keeps the guess, and may keep a limit of 1 that it doesn't need.
- Once a kind of read has been timed at two numbers of runs, the time that a run adds to it is measured, and not guessed. Later, the reads since the runs last changed count at once if they give that measurement over twenty times its weight, and otherwise when reads are next timed at another number of runs. A change in the runs weighs by its square, and by the reads on the side that has fewer.
- A run is never believed to add less than a hundredth of the guess, which is 0.02 µs for a lookup and 0.5 µs for a scan, unless the runs together would then account for more than all of a read's time. That goes by the recent means of the time and of the number of runs. Tolls, targets and forecasts all use this belief.
- Level 0 is for runs of less than `flush_bytes` × `fanout`. A run that's older than a larger one is in the larger one's level.
- Runs that are being merged don't count against their level's limit.
- In a level with no stuck runs, an ordinary merge starts from the two newest free runs that fit. It takes older ones until the level would be down to its target, and then each one that it would at least double, or all that fit if the level has enough data to make a run for the next. If it runs out of room it may strand a small run behind it, and that can repeat.
- In a level with stuck runs, an ordinary merge starts from the two oldest free runs that fit, and takes as many newer ones as fit. If that would reach the level's newest run, it's chosen from among those as in a level with none. The oldest run is left out if it's more than half of the spare space, the merge would take under a third of the free loose runs, and it takes more without it. So a run that overwrites keep just short of the spare space may be left behind, and a store of steady size can keep gaining stuck runs.
- A run whose neighbor is being merged isn't stuck if the two would fit. Nor does the space that other merges are using make a run stuck.
- The limit in `levels()` counts stuck runs, so they keep it from falling, and more space doesn't start a merge in a level that's within it. Loose runs have a second limit, which isn't reported. A merge is due once the level is over both.
- A level is *blocked* exactly when it has more free runs than its limit, stuck ones included, has no merge to start, and would have one if the spare space were large enough. Space that other merges are using counts as lacking.
- While a level is due a merge, a new target doesn't change which runs it takes, though a higher one can call the merge off. Nor does it change the merge that more space would start by freeing all of a blocked level's stuck runs.
- What a merge loses to overwrites is learned for the level of its largest input.
- Levels take turns. When several are due, the one whose last ordinary merge started longest ago goes first, even if that merge was canceled. Those that have had none since the tuner was made go before the rest, lowest first. A level with no room for any merge is passed over, and keeps its place. A catch-up merge uses no turn.
- A merge's output may reuse the id of one of its inputs, and is accepted even if it's larger than they were. A merge's id is never reused by that tuner, so a second report of it is refused.
- A run that's being merged can't be removed.
- Until operations are reported, the store is taken to be only written to.
- Under writes, a level collects about as many runs as `highest_limit` allows, even above the fanout, where fewer would fill it. So a merge's output may skip a level.
- An opened store's limits start as high as the runs that each level holds, even above `highest_limit`.
- What the tuner has learned isn't saved, and is learned again after `open`.
- The `tuned` forecast, and the cost of a write `now`, predict ordinary merges only, and assume that those have room and keep up. The `tuned` forecast adds the runs that are stuck now, but none that will be, and the cost of a write `now` uses the loose runs' limit in a level that has stuck ones. While the store is growing, the cost of a write includes merges that are still to come.
- For flushes of less than 1/256 of level 0's size, the forecast of rewriting is rough. It's lowest for high limits, and when many writes are overwritten.
- Each reported lookup or scan adds to the *toll* of every run, even one that's being merged, the time that a run is believed to add to that read once the report has been learned from. A toll starts at zero when its run is added, comes out of a merge or is in a store that's opened. It doesn't fade, and outlasts a canceled merge.
- Two or more free runs that are adjacent in age have *earned* a merge if their *saving*, the tolls of all but the oldest, is above zero and at least their *price*, which is their bytes times the time that merging a byte is now believed to take.
- A catch-up merge is the earned one, within the offer and the spare space that's left, whose saving exceeds its price by the most. Ties go to the older start, and then to the longer merge. Limits and targets don't restrict it, and its level is that of its oldest run.
- There's no catch-up merge while an ordinary one could be started, but a blocked level doesn't hold one up. A preview, or an ask that gets none, changes nothing.
- The time that a run adds to one read, and the time to merge one byte, are each rounded to the nearest 10^-12 µs. Tolls, savings and prices are exact from there, so a saving that just equals its price has earned the merge.
- Reads that would take the total time lost past about five trillion years add no toll. Only absurd counts or times can do that.
