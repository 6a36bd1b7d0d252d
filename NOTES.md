# Notes

## Open questions
None.

## Rules that must always hold
1. A slide breaks on a layer that a pit on that slope would have shown me that morning.
2. A slope's layers come from the weather that it got, and a weak one can wait from December to February.
3. A pit tells me about the slopes of similar height and exposure too.
4. I get only a few pits each morning.
5. A closed run earns nothing and never costs me my job. Only a slide on an open run can end my career.
6. After any slide I'm shown the layer that failed, and the clues that I had. That report stays on the screen until I press a key to leave it, however I time the key that brought it.
7. Reading the snow pays: it beats opening everything, and it beats closing everything. Over many winters, charges aimed by pits earn more than none, and more than charges aimed by the weather alone. Even with charges, opening everything ends a career in at least 99 winters of 100.
8. A charge brings a slope down exactly when a pit there would pop by tap 6, on that very layer, and never costs me a strike.
9. I never get more than 15 charges a winter, two a morning, or one a morning on any slope.
10. A wait leaves the snow and the score exactly as playing those days one at a time would, with the same luck.
11. A wait never carries me past a dawn whose log entry has rain, 7 cm of snow or more, or a wind over 25.
12. After a day with a slide, I get the next dawn to decide, unless the season is over.
13. I can read every word, in 16 colors, 256 or true color.

## Other rules
**Snow and slides**
- The log's entry for a date covers the 24 hours before its dawn.
- A layer's dates are the first and last days that added to it. The log marks the days from one to the other whose weather on that slope makes that kind of layer.
- Sugar's weakness goes by the days from its first frost to its last, however few of them had frost.
- Slopes are alike if they face within 45 degrees and lie within 400 m in height. A pit only shifts the odds on them.
- A day jolts a run by 0, 1 or 2 taps for its pitch, one more if it's busy or one less if it's closed, and 0 to 5 for luck. Bad luck is rare. It's fixed by the winter's number, whatever the player does.
- A day's slide fails on the deeper of two layers that pop together, and takes that layer and all above it.

**Pits**
- A column takes 12 taps. A break pops under 20 cm of snow or more, where powder counts for half, and otherwise crumbles and can't slide.
- A pit reads "loose", and warns about the slopes like it, if it crumbles by tap 8 under 20 cm or more and doesn't pop by then. That shows from tap 8 on, and a later pop doesn't hide it.
- An unfinished pit that hasn't popped and isn't "loose" reads "held" and its taps, even if it has crumbled.
- A pit's all-clear is about the day's jolt. A charge still brings down a POP 6 that's "too stubborn" for mellow Owl Woods.

**Charges**
- A charge that moves nothing leaves the player where they were.
- A run under debris counts as closed for the day's jolt, the takings, the cost of closures and the verdict's count of them. Opening or closing it sets how it will be the next dawn.
- Until the next dawn, a slope's sign says that it was fired on, and whether it slid.
- The reading of a pit that a charge took moves from the sign to the line under the map. There and in reports, it's marked as from before the charge, on later days too.
- Any pit that's dug that morning in what a charge left warns that similar slopes may still have the lost layer.

**Reports**
- A report's pits are from the last three mornings, on that slope or one like it. Those that broke on the failed layer by tap 8 come first, and then the rest, each newest first. That morning's pits on the slope itself, before or after a charge, keep their place in that order, and the first of the others fill what's left.
- Layers on two slopes count as the same if they're of one kind and their dates overlap. If a pit broke on several that count, a report gives the first to pop by tap 8, or else the first to break.
- A charge's slide is an earlier slide for every slide after it, including the same morning's second charge. The report on a day's slide says what that morning's charge on its slope did.

**The score**
- Weekends, December 25 to January 1, and days with 20 cm of new snow are busy, and pay double.
- The verdict's targets are the same in every winter, so some winters may be unwinnable. Bankruptcy isn't losing the job (rule 5).
- The verdict counts the charges and their slides apart from the other slides.
- A wait's summary adds up what each evening would have said, so an open run that slid counts in neither sum. A wait that goes to the verdict has no summary.

**The screen**
- The handbook always opens at its first page.
- Snow never takes the red of a closed run or the green of an open one. In 16 colors it's drawn in grays.
- A terminal smaller than 80 by 24 still plays, with some of the screen cut off.
