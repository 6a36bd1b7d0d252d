# Morning Ski Patrol

This is a terminal game about reading snow. You lead the ski patrol on the Ravenhorn for nine weeks.
Each dawn you have time to dig three pits, and to tap their columns of snow to see where they break.
Then you open or close each of nine runs, and watch the day unfold. A closed run earns nothing, and
an avalanche on an open one can end your career. The snow model is invented, and only for play.

The game is laid out for a terminal of 80 by 24 or more. It looks best in true color, and also plays
in 256 colors, in 16, or with NO_COLOR. There are no saved games.

## Your first morning
Build the game, and start winter 12. A winter's number gives it the same weather every time, and
`tmp/main` by itself picks a new one.

    stet build
    tmp/main 12

1. The game opens at its handbook. Press Enter to go on to the map, which has the weather log beside
   it. It's dawn on December 14, and every run starts open.
2. Press `2` to choose Icebox, and then `d` to dig a pit there.
3. Press `t` four times to tap the column. On the fourth tap it breaks, and the game says
   "POP 4 on sugar, 56 cm down. A small slide is a real risk."
4. Press `c` to close the run, and Enter to go back to the map. Icebox's sign says "CLOSED POP 4".
5. Press `s` to start the lifts, and watch for a few seconds, until the clock stops at 16:00. The
   evening's news is "1 slide today. The runs took $16,000, and closures cost $2,000."
6. Press Enter for the slide's report. It was on Larch Glades, which you left open, and it costs you
   two strikes. You had two pits to spare, and "A pit here would have shown POP 3."
7. Press Enter again, and it's dawn on December 15. To leave, press `q` and then `y`.

## Winning and losing
A slide on an open run costs that run's takings for the day, and gives you strikes. It's one strike
for a small slide, two from 60 cm deep, and five from 120 cm. Strikes never expire, and five of them
end your career at once.

If you last until February 14, the owners compare your income with what the runs could have earned.
Under 60% is bankruptcy. You're kept on from 60%, it's a fine season from 70%, and you're a legend
from 80%.

## Keys
| Key | What it does |
|-|-|
| `1`-`9`, `←` `→`, Tab | Choose a slope. Tab takes the next one. Those marked `≈` are like it in height and exposure. |
| `d` | Dig a pit there, or go back to one. |
| `t`, Space | Tap the column. The sooner it pops, the likelier a slide. |
| `b` | Fire a charge on the slope, from the map or its pit. |
| `↑` `↓` | Scroll the weather log. In a pit, pick a layer and see the weather that made it. |
| Page Up, Page Down | On the map, scroll the weather log by a week. |
| `o` `c`, `O` `C` | Open or close the run, or all of them. A run stays as you last set it. |
| `s` | On the map, start the lifts and watch the day. |
| `w` | On the map, wait for the weather to turn. |
| Enter | Leave a pit or the handbook, skip a charge's slide or the day, or carry on. |
| Esc | Leave a pit or the handbook, or stay in the game when you're asked about quitting. |
| `?` | Read the handbook. `←` and `→` turn its pages. |
| `n`, `r` | At the verdict, play the next winter, or replay this one. |
| `q` | Quit. From the first day's lifts until the verdict, it asks first: `y` quits, and `n` stays. |

## Charges
A charge lets you bring a slope down before anyone is on it. You have 15 a winter, and may fire two
a morning, one to a slope. They cost no money and no pit.
- A charge hits the slope exactly as hard as 6 taps. If the column pops by then, the slope slides at
  once, and it's never a strike. If nothing moves, the charge is still spent, and that's no
  all-clear.
- The slide plays, and then lies still on the map. One Enter, early or late, brings its report, and
  another takes you back to the map, at the same dawn.
- The day can still set off a deeper layer in the snow that's left.
- A slide of 60 cm or more buries the run in debris, which closes it for that day. If it slides
  again, that's no strike, and no "Good call" either, however you had set it.
- The slide takes your pit there with it, though that still counts among your three. A new pit shows
  what's left, but similar slopes may still have the layer that this one lost.

## Waiting
`w` plays today as you've left it, and then the following days with the runs as they're set, no pits
and no charges. There's no animation, and there are no evening screens.
- You land on the map at the first dawn after today whose log entry has rain, 7 cm of snow or more,
  or a wind over 25. Until your next key, the line under the map sums up the days played.
- One wait plays at most seven days. If it plays February 14, or ends your career, you go to the
  verdict instead.
- Runs can slide while you wait, with the usual strikes. A day with a slide, on a closed run too, is
  the wait's last. After its reports you land on the map at the next dawn, with the summary, or at
  the verdict. A charge's slide from before you pressed `w` doesn't count.

## Reports
After each slide, a report shows the layer that failed and the clues that you had. It stays until
you press Enter, and is read only once. It lists up to three of your recent pits, and that morning's
on the slope itself are always among them.

## What's proved
The compiler proves what follows for every winter. The proofs are about what each action does, such
as digging or firing, and they don't rule out a crash. The numbers in the headings are those of the
rules in NOTES.md. A *jolt* is how hard a day or a charge hits a slope, counted in taps.

**Slides and pits (1, 4)**
- A day's slide comes from the same snow as that morning's pit there, unless a charge took the pit.
  It fails on the first layer to pop, always by tap 8.
- If you saw that pit pop, or tapped it as far as the day's worst jolt, you saw that layer pop.
- A jolt sets a run off exactly when its column would pop by that tap.
- An all-clear is never given for a run that the day's jolt can set off, and a finished pit on any
  other run gives one. The all-clears are "Nothing pops", "Too stubborn" and "too loose to slide".
- "solid" and "loose" on a run's sign are as safe. Like an all-clear, they hold for that day alone,
  and not for the later days of a wait.
- With the same luck, closing a run never causes a slide.
- A morning never has more than three pits, counting any that a charge took. You can always dig
  until you have three.

**Charges (8, 9)**
- A charge brings a slope down exactly when its column pops by tap 6.
- The slope loses the first layer to pop, or the deeper of two, with all above it. It loses its pit
  too. No other snow or pit changes, and there's no new pop in the snow that's left.
- Firing changes neither the strikes nor the income.
- There are never more than 15 a winter, two a morning or one a morning on a slope. Nothing else
  refuses a charge, and a refusal spends nothing.
- A run is open exactly when it's set open and no charge has brought 60 cm or more down on it that
  day.

**Snow and weather (2, 3)**
- Each slope starts with what the logged weather left on it.
- Only the night and a charge change the snow. Each night takes away what slid, on a closed run too,
  and applies the log's newest entry.
- Snow or rain falls on a slope exactly when the log has some. Sugar grows only under a cold, clear
  sky.
- A layer that's dated last night is of a kind that the night's weather makes. Frost or a melt
  always leaves one.
- Only a slide, and no weather, lowers the number of lasting sugar layers. Those are the ones whose
  dates span six days or more, and that break within 12 taps once they're buried.
- On any day, at most a quarter more snow or rain falls on a slope than on a similar one, and one
  never melts while the other frosts. That's before the wind, which can strip one and load the
  other.

**The score (5)**
- A run stays as it was last set. Digging, tapping, firing, the day and the night never change that.
- A day adds exactly the takings of the open runs that didn't slide. It adds 1, 2 or 5 strikes for
  each slide on an open run, by its depth.
- No slide counts twice, and no other action changes either total.
- Only five strikes end a season early. The verdict is dismissal exactly when there are five or
  more, and otherwise it goes by 60%, 70% and 80% of the full income.

**Reports (6)**
- Carrying on from the evening goes through each slide's report in turn. Neither the next dawn nor
  the verdict can come before the last. A wait skips no report either.
- A charge's slide goes on the screen at once, and only its report can follow.
- Only carrying on or a wait brings a report, and only carrying on leaves one. Time does neither.
- A clue about your pit tells of a break on the failed layer exactly when your taps reached one.
- Such a clue never plays down a warning. A break by tap 8 isn't swapped for one after tap 8, and a
  pop by then isn't swapped for a crumble or a later pop.

**Waiting (10, 11, 12)**
- A wait leaves the snow, the score and the rest of the season exactly as playing its days one at a
  time would. So does the night after its reports.
- It never passes a dawn after today with rain, 7 cm of snow or more, or a wind over 25.
- It plays from one to seven days. It stops only at such a dawn, after the seventh day, or for a
  report or the verdict.
- No action plays another day after one with a slide. Carrying on from that day's last report leads
  to the map at the next dawn, or to the verdict if the season is over.

## What's only tested
The proofs leave these things to the tests.
- **The screen.** They don't cover which action a key takes, anything that's drawn, the reason
  that's given for refusing a charge, or a wait's summary.
- **Pits and slides.** They don't cover that each run gets its jolt every day, the luck in it,
  whether a break pops or crumbles, or when a pit warns about similar slopes.
- **Snow and weather.** They don't cover the weather generator, how deep and strong layers are, how
  they age, or that lasting sugar can still slide. Nor do they say which slopes are similar, or that
  their pits agree.
- **The score.** They don't cover what a run's takings are, or which days pay double.
- **Reports.** They don't cover which layers count as the same, which pits are listed, or the clues
  that aren't about a pit.

**The game's balance (2, 3, 7)** is measured over 20 to 300 fixed winters, so a single winter may do
worse. Here a slope is "in danger" if it pops by tap 8.
- Take any pair of similar slopes. After a green sign on one, the other is in danger on at most 30%
  of mornings, and a third less often than usual. After a pop by tap 6, it's in danger on at least
  55%, and the average over all pairs is at least 85%.
- December's sugar is still dangerous in February in at least 70% of winters.
- Opening everything ends a career, and closing everything ruins the area.
- A simple, careful patrol avoids dismissal in at least 85% of winters, and is kept on in more than
  half. With another winter's pits, it's kept on in at most 10%.
- A careful patrol that aims its charges at the sugar in its pits earns more in all than one with no
  charges. It also earns more than one that aims by three days' load, at any of four thresholds.
  Opening everything ends a career with either aim.

**The colors (13)** are measured too. Every word has a contrast of at least 4.5 to 1 in true color
and in xterm's 256 and 16 colors, and 4 to 1 in the Linux console's.

A few things are checked as the game runs. Digging, firing and closing happen only at dawn, a wait
starts only from the map, and a new winter starts only from the verdict. Indexes and arithmetic are
checked in the same way.

## The code
The rules know nothing of the screen. In src/, `weather` feeds `snow`, which `pit` and `slide` both
read. `season` runs the days and keeps the record of their pits and slides, and `waiting` plays
several days in a row.

`app` is what the player is looking at, and `app_rules` has the rules that each of its actions
keeps. `keys` changes it, and `view` draws it. `sixteen_colors` adapts that picture to a terminal
that has no more.

A module's tests are beside it, and src/screen_tests/ has those that press keys and read the screen.
To check everything, run `stet prove --thorough`, and then `stet test --thorough --scripts`.
