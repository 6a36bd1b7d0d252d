// What App's claims mean. Each rule compares the game before an action with the game after it, and
// has the number that NOTES.md gives it. None of this runs.
part of app

// How many of today's slides still have their report to come.
spec fn reports_to_come(state: App) -> Int {
  match state.screen {
    :map | :pit(_) | :charge_slide(_) | :charge_report | :day(_) => state.season.slides.size
    :report(at) => state.season.slides.size - (at + 1)
    :ending => 0
  }
}

// How many of the season's slides are behind the player. A day's slide counts from its report, and
// a charge's from when it's fired.
spec fn slides_passed(state: App) -> Int { state.season.all_slides.size - reports_to_come(state) }

// Rule 6, however many days go by. An action gets past at most one slide, and only by putting it on
// the screen.
spec fn skips_no_slide(before: App, after: App) -> Bool {
  shown = if after.screen is :report(_) | :charge_slide(_) { 1 } else { 0 }
  slides_passed(after) <= slides_passed(before) + shown
}

// Rule 6, for when a report comes. The next dawn and the verdict are reached only from an evening
// with no report to come. A wait is let off, since it starts from a dawn.
spec fn finishes_the_day_first(before: App, after: App) -> Bool {
  if after.season.day != before.season.day or after.screen is :ending {
    before.season.phase is :evening and reports_to_come(before) == 0
  }
}

// Rule 6, for a charge, whose slide is shown before its report. The slide goes on the screen at
// once, and only the report can follow it.
spec fn shows_a_charge_and_then_its_report(before: App, after: App) -> Bool {
  charges = after.season.charges
  has_set_one_off = charges.size > before.season.charges.size and charges.last()?.slid is not none
  if before.screen is :charge_slide(_) {
    after.screen is :charge_slide(_) | :charge_report and after.season == before.season
  } else {
    not has_set_one_off or after.screen is :charge_slide(_)
  }
}

// Rule 6, for how long a report stays. Apart from Enter and `w`, no action brings one or leaves
// one. If time could do either, a key that was meant for one screen could land on the next.
spec fn leaves_reports_alone(before: App, after: App) -> Bool {
  if before.screen is :report(_) | :charge_report or after.screen is :report(_) | :charge_report {
    after.screen == before.screen and after.season == before.season
  }
}

// Rule 11. No action plays a later day whose dawn had weather that turned.
spec fn passes_only_calm_dawns(before: App, after: App) -> Bool {
  every day in before.season.day + 1..after.season.last_played() + 1 {
    waiting.is_calm(after.season.log()[day])
  }
}

// Rule 12. An action runs the lifts only if the player was deciding, and the only slides that it
// adds are those of the day that it stops on.
spec fn stops_after_a_slide(before: App, after: App) -> Bool {
  if after.season.last_played() > before.season.last_played() {
    before.screen is :map | :pit(_)
      and after.season.all_slides == before.season.all_slides + after.season.slides
  }
}

// Rules 6, 10 and 12. The others only say what can't happen, and this says where Enter does lead:
// through each report in turn, and then to the verdict or to the next dawn.
spec fn carries_on(before: App, after: App) -> Bool {
  is_same_season = after.season == before.season
  match before.screen {
    :map | :pit(_) | :ending => after.screen == before.screen and is_same_season
    :charge_slide(_) => after.screen is :charge_report and is_same_season
    :charge_report => after.screen is :map and is_same_season
    :day(tick) if tick < playback.last_tick => after.screen is :day(_) and is_same_season
    :day(_) | :report(_) => if reports_to_come(before) > 0 {
      after.screen is :report(_)
        and reports_to_come(after) == reports_to_come(before) - 1
        and is_same_season
        and after.ended_wait == before.ended_wait
    } else if before.season.is_over() {
      after.screen is :ending and is_same_season
    } else {
      after.screen is :map
        and after.season.day == before.season.day + 1
        and waiting.step(before.season) == after.season
    }
  }
}
