# Reviews

## 2027-01-06, at 3263984
No bug found.

### What I tried
- In the built program: the ticket's cases 1 to 6; other keys, the handbook and the quit question
  during a paused wait; a paste, Ctrl-C, and resizing from 1 by 1 to 300 by 90; and winters with
  negative numbers, the smallest number and the largest.
- 22,169 waits in 1,000 winters, some after a charge, each beside the same days played by hand. The
  season, the number of reports, the landing and the summary always agreed.
- 1,500 winters of random pits, charges, closures and waits, with 27,771 reports. Nothing panicked,
  every report and every line under the map fitted 80 by 24, and no report denied the failed layer
  to a pit on its own slope that had it.
- The map at 224 sizes from 80 by 24 up, with a charge on each slope in turn. Nothing hid a run's
  name, whether it's closed, the charge's line or the charges that are left.
- Rule 10's "99 winters of 100", on more winters than its tests play. Opening everything survived 5
  winters of 5,000 with no charges. With each of 11 ways of aiming them, over 2,000 or 3,000
  winters, it survived under 1%, and 23 of 3,000 at worst.

### For the owner to decide
1. **A wait goes on after a slide, and the player can't stop it.** This is the open question in
   NOTES.md. In winter 57, press `w` on Dec 14. Two reports bring three strikes. `C` does nothing
   there, and the hints offer only "Enter carry on" and quitting. Enter plays Dec 15 with every run
   still open, and the career ends. By `s`, the player gets that dawn, and can close the runs. In
   winters 0 to 999 with every run open, the first wait paused in 375, though the ticket says that
   it needs no more keys. It took more strikes on a later day in 41, and that ended the career in 13.
2. **A report can name "a loading wind" that brought no snow.** In winter 1496, close every run,
   play by `s` to Dec 16, and fire on Cornice Bowl. The report says "In 3 days the slope had a
   loading wind", but its newest layer is from Dec 13. The gale of Dec 14 and 15 blew the right way,
   but had no loose snow to move. "It had no new load in 3 days" would be truer. The wind was the
   only load named, and had brought nothing, in 2 of the 27,771 reports.
3. **"Good call" goes to a run that the player left open,** if a charge's debris closed it and a
   deeper layer then slid. That was 4 of the 27,771 reports. The score is right.
