# Notes

## Open questions
- SPEC.md doesn't ask for saved games, so there are none. A season is nine weeks, to fit one sitting.
- Is bankruptcy "costing me my job" (rule 5)? It's taken not to be: closures can ruin the area, but only strikes end a career.
- Should every winter be winnable (rule 7)? It's taken to mean most winters. The income target is fixed, and a simple, careful patrol goes bankrupt in about three winters of ten. Even one that sees all nine pits and takes no risk goes bankrupt in one of twelve, as in winter 1028. The alternative is a target that follows the winter.
- Should pits matter more than they do (rule 7)? A patrol that never digs, and closes a run after 30 cm of snow, rain and drift in three days, is kept on about as often as the careful one (60% against 63%), though it's dismissed more (28% against 10%). Opening everything makes a legend in about one winter of 750.
- Should sugar's weakness go by its nights of frost (rule 2)? It goes by the days from its first frost to its last, so two nights that are six days apart last like a week's freeze, as on Last Light in winter 4. Counting nights would change how some winters play.
- How alike should similar slopes be (rule 3)? It's taken to mean that a pit shifts the odds, and never settles them. It says least about Solarium from Sunrise Face, and about Cornice Bowl from Icebox. A slope that has slid has lost layers that its neighbors still have.

## Rules that must always hold
1. A slide breaks on a layer that a pit on that slope would have shown me that morning.
2. A slope's layers come from the weather that it got, and a weak one can wait from December to February.
3. A pit tells me about the slopes of similar height and exposure too.
4. I get only a few pits each morning.
5. A closed run earns nothing and never costs me my job. Only a slide on an open run can end my career.
6. After any slide I'm shown the layer that failed, and the clues that I had.
7. Reading the snow pays: it beats opening everything, and it beats closing everything.

## Other rules
- The log's entry for a date covers the 24 hours before its dawn. The snow doesn't change during the day.
- A layer's dates are the first and last days that added to it. The log marks the days from one to the other whose weather on that slope makes that kind of layer.
- A column takes 12 taps. A break pops under 20 cm of snow or more, where powder counts for half, and otherwise crumbles and can't slide.
- A pit reads "loose", and warns about the slopes like it, if it crumbles by tap 8 under 20 cm or more and doesn't pop by then. That shows from tap 8 on, and a later pop doesn't hide it.
- An unfinished pit that hasn't popped and isn't "loose" reads "held" and its taps, even if it has crumbled.
- A day jolts a run by 0, 1 or 2 taps for its pitch, one more if it's busy or one less if it's closed, and 0 to 5 for luck. Bad luck is rare, and is fixed by the winter's number.
- A slide fails on the first layer to pop, or the deeper of two. It takes that layer and all above it, on a closed run too.
- Weekends, December 25 to January 1, and days with 20 cm of new snow are busy, and pay double.
- Runs start open, and stay as they were last set. An open run that slides earns nothing that day.
- A slide on an open run is 1 strike, 2 from 60 cm deep, and 5 from 120 cm. Five end the career, and strikes never expire.
- The verdict on February 14 goes by the share of the full income: under 60% is bankruptcy, then kept on, a fine season from 70% and a legend from 80%. The targets are the same in every winter, so some winters are much harder.
- Slopes are alike if they face within 45 degrees and lie within 400 m in height.
- A report lists up to three pits from the last three mornings, on that slope or one like it. Those that broke on the failed layer by tap 8 come first, and then the rest, each newest first.
- Layers on two slopes count as the same if they're of one kind and their dates overlap. If a pit broke on several that count, a report gives the first to pop by tap 8, or else the first to break.
- Quitting asks first only once the lifts have run, and before the verdict.
- A terminal smaller than 80 by 24 still plays, with some of the screen cut off.
