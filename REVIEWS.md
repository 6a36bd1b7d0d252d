# Reviews

## 2027-01-06, at 3263984
No bug found.

### What I tried
- In the built program: the ticket's cases 1 to 6; other keys, the handbook and the quit question
  during a paused wait; a paste, Ctrl-C, and resizing from 1 by 1 to 300 by 90; and winters with
  negative numbers, the smallest number and the largest.
- 22,169 waits in 1,000 winters, some after a charge, each beside the same days played by hand. The
  season, the number of reports, the landing and the summary always agreed.
- 1,500 winters of random pits, charges, closures and waits, with 27,771 reports. Nothing panicked,
  every report and every line under the map fitted 80 by 24, and no report denied the failed layer
  to a pit on its own slope that had it.
- The map at 224 sizes from 80 by 24 up, with a charge on each slope in turn. Nothing hid a run's
  name, whether it's closed, the charge's line or the charges that are left.
- Rule 10's "99 winters of 100", on more winters than its tests play. Opening everything survived 5
  winters of 5,000 with no charges. With each of 11 ways of aiming them, over 2,000 or 3,000
  winters, it survived under 1%, and 23 of 3,000 at worst.

### For the owner to decide
1. **A wait goes on after a slide, and the player can't stop it.** This is the open question in
   NOTES.md. In winter 57, press `w` on Dec 14. Two reports bring three strikes. `C` does nothing
   there, and the hints offer only "Enter carry on" and quitting. Enter plays Dec 15 with every run
   still open, and the career ends. By `s`, the player gets that dawn, and can close the runs. In
   winters 0 to 999 with every run open, the first wait paused in 375, though the ticket says that
   it needs no more keys. It took more strikes on a later day in 41, and that ended the career in 13.
2. **A report can name "a loading wind" that brought no snow.** In winter 1496, close every run,
   play by `s` to Dec 16, and fire on Cornice Bowl. The report says "In 3 days the slope had a
   loading wind", but its newest layer is from Dec 13. The gale of Dec 14 and 15 blew the right way,
   but had no loose snow to move. "It had no new load in 3 days" would be truer. The wind was the
   only load named, and had brought nothing, in 2 of the 27,771 reports.
3. **"Good call" goes to a run that the player left open,** if a charge's debris closed it and a
   deeper layer then slid. That was 4 of the 27,771 reports. The score is right.

## 2027-01-06, at 647f068
Two bugs, both in what reaches the terminal. I found none in the snow or the score.

### Bugs
1. **On a 16-color terminal, the header's share of the income can't be seen.**
   - Input: `env -u COLORTERM TERM=xterm tmp/main 12`, and Enter. `TERM=linux` and `TERM=screen` do
     the same. 256 colors, true color and NO_COLOR are fine.
   - Right answer: a header that reads "Mon Dec 14  1/63  pits left 3" and "$0 100%, need 60%
     strikes -----". README.md says only that the game "looks best" in true color. The verdict goes
     by that share, and until then nothing else shows it.
   - What it did: "1/63" and "100%, need 60%  strikes -----" are blue on the same blue (SGR 34 on 44,
     as `tmux capture-pane -e` shows). That leaves "Mon Dec 14", "pits left 3" and "$0". Later
     strikes are a bare "XXX", with no label and no sign of how many remain.
2. **Rarely, the Enter that skips a charge's slide skips its report too.**
   - Input: `tmp/main 12` on a pseudo-terminal. Send Enter, `2` and `b`, and then one Enter 2,100 ms
     after the `b`, just as the slide ends.
   - Right answer: Icebox's report is drawn. SPEC.md and rule 6 show the failed layer after any
     slide, and README.md says of a charge's slide that "only its report can follow".
   - What it did: it went from the slide to the map, and never wrote the report to the terminal.
     That was 2 of 90 tries, spread from 2,085 to 2,121 ms, so the window is about 1 ms on an idle
     machine. A stall widens it. With SIGSTOP at 2,040 ms, the Enter, and SIGCONT 100 ms later, the
     report was lost 5 times of 5.

### What I tried
- In the built program: eight color settings; Ctrl-Z during a charge's slide and during the day; a
  closed terminal; pipes; bad arguments; function keys and modified arrows; and the tallest column
  that I found, of 23 layers (winter 1308 with every run closed, Cornice Bowl on Feb 13).
- A finished pit on every slope on every morning of 2,000 winters, beside what the run did if open.
  No all-clear slid, and every slide had the depth and size that its pit gave. "A long shot" slid on
  7% of days, "a real risk" on 33%, and "Expect" on 75%.
- 59,787 reports. None said that its layer had already slid on the same slope.
- README.md's figures for similar slopes and for December's sugar, on 500 winters that their tests
  don't play. They held, though the average of "at least 85%" was only 86%.
- Ways to win with no pits. Of the 178 fixed sets of open runs that could earn 60%, the best was kept
  on in 4 winters of 200. For 48 rules that go by the weather, see 2 below.

### For the owner to decide
1. **A report can't be read again.** Enter turns from "skip" to "carry on" by itself, 2.1 seconds
   after a charge. So even with bug 2 mended, a skip that's a moment late dismisses the report unread.
2. **The weather alone can do as well as simple digging.** Add up a slope's snow, rain and drift
   beyond 7 cm a day, over three days, and close it from 15. With no pits and no charges, that's kept
   on or better in 673 of winters 0 to 999, exactly as often as the tests' careful patrol. It's the
   best of the 48 rules, and uses the game's own formula for each slope's weather. The best rule on
   the log's snowfall alone gets 438, and the careful patrol with charges gets 895.
3. **Taking no risk can be bankruptcy,** which NOTES.md allows. A patrol that knows all nine columns,
   fires nothing, and opens exactly the runs with an all-clear goes bankrupt in 85 of those winters,
   including winter 0. None of them is unwinnable to a player who knows the luck.
4. **An all-clear can lapse during a wait,** as README.md warns. In winter 146, keep every run closed
   until Jan 1. Sunrise Face's pit is then "solid". Open it and press `w`, and it slides on Jan 2, for
   a strike. With only the all-clear runs open, that was 13 waits of 63,000, and each slide was small.
5. **A report can leave out that morning's pit on the slope itself,** if it wasn't tapped far enough
   and three other pits warned. It then says "A pit here would have shown", as if none was dug. That
   follows NOTES.md's order, and was 57 of the 40,894 reports in winters with random pits.
