# Morning Ski Patrol

A terminal game. You lead the patrol on the Ravenhorn for nine weeks. Each dawn you dig three pits,
tap their columns of snow to see where they break, and open or close each of nine runs. Closures
drain the income, and slides on open runs end careers. The snow model is invented, and only for play.

    stet build
    tmp/main        # a new winter
    tmp/main 12     # winter 12, which has the same weather every time

It's laid out for a terminal of 80 by 24 or more, and looks best in true color.

| Key | What it does |
|-|-|
| `1`-`9`, `←` `→` | Choose a slope. Those marked `≈` are like it in height and exposure. |
| `d` | Dig a pit there, or go back to one. |
| `t`, Space | Tap the column. The sooner it pops, the likelier a slide. |
| `↑` `↓` | Scroll the weather log. In a pit, pick a layer and see the weather that made it. |
| `o` `c`, `O` `C` | Open or close the run, or all of them. |
| `s` | Start the lifts, and watch the day. |
| Enter | Leave a pit, skip to the evening, or carry on. |
| `?`, `q` | Read the handbook, which has the scoring, or quit. |

## What's proved
- A pit and a slide on the same slope and day have the same column of snow. The layer that fails is
  one that this column pops on by tap 8, and a pit that was tapped far enough did pop on it.
- Given a day's jolt, a column slides exactly when it would pop by that tap, and closing a run never
  causes a slide. Which tap breaks a layer, and how the jolt is rolled, are only tested.
- A morning never has more than three pits, and you can always dig until you have three.
- A closed run adds nothing to the income or the strikes. A day adds strikes exactly when an open run
  slides, and the verdict is dismissal exactly when there are five or more.

## What's only tested
- How weather builds the layers, and what open runs earn.
- The balance, over simulated seasons. A pit's warning holds for similar slopes at least 85% of the
  time, and December's sugar is still dangerous in February in most winters. Opening everything ends
  a career, closing everything ruins the area, and a careful patrol usually keeps its job.
- That every slide gets its report and its clues, and everything else on the screen.

That digging and closing happen only at dawn is checked at run time, as are indexes and arithmetic.

## The code
The rules know nothing of the screen. In src/, `weather` feeds `snow`, which `pit` and `slide` both
read, and `season` runs the days. `app` is what the player is looking at, `keys` changes it, and
`view` draws it.
