# Notes

## Open questions
- SPEC.md doesn't ask for saved games, so there are none. A season is nine weeks, to fit one sitting.

## Rules that must always hold
1. A slide breaks on a layer that a pit on that slope would have shown me that morning.
2. A slope's layers come from the weather that it got, and a weak one can wait from December to February.
3. A pit tells me about the slopes of similar height and exposure too.
4. I get only a few pits each morning.
5. A closed run earns nothing and never costs me my job. Only a slide on an open run can end my career.
6. After any slide I'm shown the layer that failed, and the clues that I had.
7. Reading the snow pays: it beats opening everything, and it beats closing everything.
