# Morning Ski Patrol

A terminal game. You lead the patrol on the Ravenhorn for nine weeks. Each dawn you dig three pits,
tap their columns of snow to see where they break, and open or close each of nine runs. Closures
drain the income, and slides on open runs end careers. A few charges let you bring a slope down
before anyone is on it. The snow model is invented, and only for play.

    stet build
    tmp/main        # a new winter
    tmp/main 12     # winter 12, which has the same weather every time

It's laid out for a terminal of 80 by 24 or more. It looks best in true color, and also plays in
256 colors, in 16, or with NO_COLOR.

| Key | What it does |
|-|-|
| `1`-`9`, `←` `→` | Choose a slope. Those marked `≈` are like it in height and exposure. |
| `d` | Dig a pit there, or go back to one. |
| `t`, Space | Tap the column. The sooner it pops, the likelier a slide. |
| `b` | Fire a charge on the slope, from the map or its pit. |
| `↑` `↓` | Scroll the weather log. In a pit, pick a layer and see the weather that made it. |
| `o` `c`, `O` `C` | Open or close the run, or all of them. |
| `s` | Start the lifts, and watch the day. |
| `w` | On the map, wait for the weather to turn. |
| Enter | Leave a pit, skip a charge's slide or the day, or carry on. |
| `?`, `q` | Read the handbook, which has the scoring, or quit. `←` `→` turn its pages. |

## Charges
You have 15 a winter, and may fire two a morning, one to a slope. They cost no money and no pit.
- A charge is a jolt of exactly 6 taps. If the column pops by then, the slope slides at once, and
  it's never a strike. If nothing moves, the charge is still spent, and that's no all-clear.
- The slide plays, and then lies still on the map. One Enter, early or late, brings its report, and
  another takes you back to the map, at the same dawn.
- The day's jolt falls on what's left, so a deeper layer can still slide.
- A slide of 60 cm or more buries the run in debris, which closes it for that day. If it slides
  again, that's no strike, and no "Good call" either, however you had set it.
- The slide takes your pit there with it. A new pit shows what's left, but similar slopes may still
  have the layer that this one lost.

## Waiting
`w` plays today as you've left it, and then the following days with the runs as they're set, no pits
and no charges. There's no animation, and there are no evening screens.
- You land on the map at the first dawn after today whose log entry has rain, 7 cm of snow or more,
  or a wind over 25. Until your next key, the line under the map sums up the days played.
- One wait plays at most seven days. If it plays February 14, or ends your career, you go to the
  verdict instead.
- Runs can slide while you wait, with the usual strikes. A day with a slide, on a closed run too, is
  the wait's last. After its reports you land on the map at the next dawn, with the summary, or at
  the verdict. A charge's slide from before you pressed `w` doesn't count.

## Reports
After each slide, a report shows the layer that failed and the clues that you had. It stays until
you press Enter, and is read only once. It lists up to three of your recent pits, and that morning's
on the slope itself are always among them.

## What's proved
The numbers are those of the rules in NOTES.md. The proofs are about what each action does, and
don't rule out a crash. Which action a key takes, and everything that's drawn, are only tested.
A jolt is how hard a day or a charge hits a slope, counted in taps.

**Slides and pits (1, 4)**
- A day's slide comes from the same snow as that morning's pit there, unless a charge took the pit.
  It fails on the first layer to pop, always by tap 8. If you saw that pit pop, or tapped it as far
  as the day's worst jolt, you saw that layer pop.
- A jolt sets a run off exactly when its column would pop by that tap. With the same luck, closing
  a run never causes a slide. That each run gets its jolt every day, the luck in it, and whether a
  break pops or crumbles, are only tested.
- "Nothing pops", "Too stubborn" and "too loose to slide" are never said of a run that the day's
  jolt can set off, after any number of taps, and a finished pit on any other run says one of them.
  "solid" and "loose" on a run's sign are as safe. All of these hold for that day alone, and not for
  the later days of a wait. When a pit warns about similar slopes is only tested.
- A morning never has more than three pits, counting any that a charge took, and you can always dig
  until you have three.

**Charges (8, 9)**
- A charge brings a slope down exactly when its column pops by tap 6. The slope loses the first
  layer to pop, or the deeper of two, with all above it, and its pit. No other snow or pit changes.
- Firing changes neither the strikes nor the income, and makes no new pop in the snow that's left.
- There are never more than 15 a winter, two a morning or one a morning on a slope. Nothing else
  refuses a charge, and a refusal spends nothing. The reason that it gives is only tested.
- A run is open exactly when it's set open and no charge has brought 60 cm or more down on it that day.

**Snow and weather (2, 3)**
- Each slope starts with what the logged weather left on that slope. Each night takes away what
  slid, on a closed run too, and applies the log's newest entry. Only the night and a charge change
  the snow.
- Snow or rain falls on a slope exactly when the log has some, and sugar grows only under a cold,
  clear sky. A layer that's dated last night is of a kind that the night's weather makes, and frost
  or a melt always leaves one. Layers' depth and strength, and how they age, are only tested.
- Only a slide, and no weather, lowers the number of lasting sugar layers: those whose dates span six
  days or more, and that break within 12 taps once buried. That they can still slide is only tested.
- On any day, at most a quarter more snow or rain falls on a slope than on a similar one, and one
  never melts while the other frosts. That's before the wind, which can strip one and load the
  other. Which slopes are similar, and that their pits agree, are only tested.

**The score (5)**
- A run stays as it was last set. Digging, tapping, firing, the day and the night never change that.
- A day adds exactly the takings of the open runs that didn't slide, and 1, 2 or 5 strikes for each
  slide on an open run, by its depth. No slide counts twice, and no other action changes either
  total. What a run's takings are, and which days pay double, are only tested.
- Only five strikes end a season early, and the verdict is dismissal exactly when there are five or
  more. Otherwise it goes by 60%, 70% and 80% of the full income.

**Reports (6)**
- Carrying on from the evening goes through each slide's report in turn, and neither the next dawn
  nor the verdict can come before the last. A charge's slide goes on the screen at once, and only
  its report can follow. A wait skips no report either.
- Only carrying on or a wait brings a report, and only carrying on leaves one. Time does neither.
- A clue about your pit tells of a break on the failed layer exactly when your taps reached one.
  It never plays down a warning: a break by tap 8 isn't swapped for one after tap 8, nor a pop by
  then for a crumble or a later pop. Which layers count as the same, which pits are listed, and the
  other clues are only tested.

**Waiting (10, 11, 12)**
- A wait leaves the whole season, with its snow and its score, exactly as starting the lifts and
  going on to the next dawn would, a day at a time. So does the night after its reports.
- It never passes a dawn after today with rain, 7 cm of snow or more, or a wind over 25.
- It plays from one to seven days, and stops only at such a dawn, after the seventh day, or for a
  report or the verdict. The summary is only tested.
- No action plays another day after one with a slide. Carrying on from that day's last report leads
  to the map at the next dawn, or to the verdict if the season is over.

## What's only tested
These are measured over 20 to 300 fixed winters, so a single winter may do worse.
- For every pair of similar slopes, "in danger" being a pop by tap 8: after a green sign on one, the
  other is in danger on at most 30% of mornings, and a third less often than usual. After a pop by
  tap 6, it's in danger on at least 55%, and the average over all pairs is at least 85%.
- December's sugar is still dangerous in February in at least 70% of winters.
- Opening everything ends a career, and closing everything ruins the area. A simple, careful patrol
  avoids dismissal in at least 85% of winters, and is kept on in more than half. With another
  winter's pits, it's kept on in at most 10%.
- A careful patrol that aims its charges at the sugar in its pits earns more in all than one with no
  charges, and more than one that aims by three days' load, at any of four thresholds. Opening
  everything ends a career with either aim.

The weather generator is only tested too, and so are the colors. Every word has a contrast of at
least 4.5 to 1 in true color and in xterm's 256 and 16 colors, and 4 to 1 in the Linux console's.

It's checked at run time that digging, firing and closing happen only at dawn, that a wait starts
only from the map, and a new winter only from the verdict. So are indexes and arithmetic.

## The code
The rules know nothing of the screen. In src/, `weather` feeds `snow`, which `pit` and `slide` both
read, `season` runs the days, and `waiting` plays several in a row. `app` is what the player is
looking at, `keys` changes it, and `view` draws it. `sixteen_colors` adapts that picture to a
terminal that has no more.
