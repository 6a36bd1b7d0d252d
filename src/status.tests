import ./samples { words }

type Closer = nobody | player | debris | player_and_debris

// Runs the day from this dawn, and checks what's said of each slide. Returns who had closed its
// run.
fn check_day(edit state: App) -> List<Closer> {
  state.clear_notice()  // As any key does.
  state.start_lifts()
  state.carry_on()
  var closers = List<Closer>()
  for slid in copy state.season.slides {
    state.carry_on()
    now = state.season
    is_buried = now.charge_slides().any(first => first.slope == slid.slope and first.depth() >= 60)
    closer: Closer = match (now.is_set_open[Int(slid.slope)], is_buried) {
      (true, false) => :nobody
      (false, false) => :player
      (true, true) => :debris
      (false, true) => :player_and_debris
    }

    (name, size) = (slid.slope.title, slid.severity().title)
    (on_radio, under_report) = match closer {
      :nobody => ("AVALANCHE on {name}, and it's open!", "A {size} slide on an open run: ")
      :player =>
        ("{name} lets go, behind your closure.", "A {size} slide, and nobody under it. Good call.")
      :debris | :player_and_debris => (
        "{name} lets go again, above the debris.",
        "A {size} slide, on a run that debris had closed.",
      )
    }

    expect words(news(state)).starts_with(under_report)
    for tick in 0..playback.last_tick {
      if playback.latest_slide(now, tick) == slid { expect words(radio(now, tick)) == on_radio }
    }

    closers.push(closer)
  }

  state.carry_on()
  closers
}

// A run seldom slides again under its debris, so this tries a charge on every slope, every morning.
test "what's said of a day's slide goes by who or what had closed its run" {
  set_time_limit(120s)
  var seen = List<Closer>()
  for seed in 0..12 {
    var state = App.new(seed)
    state.set_all_open(false)
    while state.screen is not :ending {
      for slope in Slope.all {
        for is_open in [true, false] {
          var trial = copy state
          trial.select(slope)
          trial.set_open(is_open)
          trial.fire()
          while not trial.is_deciding() { trial.carry_on() }
          seen.append(check_day(edit trial))
        }
      }

      seen.append(check_day(edit state))
    }
  }

  expect Closer.all.all(closer => seen.has(closer))
}
