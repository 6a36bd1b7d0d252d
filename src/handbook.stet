// The patrol handbook, which opens the game. Each page has to fit in 76 columns and 21 rows.
import ./column { grain_name }
import ./paint { Paragraph, run, strong }
import ./season
import ./slide
import ./snow { Grain }
import ./waiting
import ./weather

pub type Page = basics | more

table about(grain: Grain) -> Str {
  :powder    => "New snow. Weak when it's first buried, and sound in a few days."
  :wind_slab => "Packed by wind onto slopes that face away from it. A heavy load."
  :crust     => "Left by sun on south slopes, or by rain. New snow slips on it."
  :sugar     => "Grown by frost, most in shade. Each storm can wake it, for months."
  :settled   => "Old snow that has knit together."
}

fn legend(grain: Grain) -> Paragraph {
  [grain_name(grain), run(" ".repeat(10 - grain.title.size)), run(about(grain))]
}

pub fn text(page: Page) -> List<Paragraph> {
  (subtitle, paragraphs) = match page {
    :basics => ("Nine weeks on the Ravenhorn", basics())
    :more => ("Charges and waiting", more())
  }

  title: Paragraph = [
    strong("MORNING SKI PATROL", paint.gold),
    run("  {subtitle}  (page {Int(page) + 1} of {Page.all.size})", paint.gray),
  ]
  [title, []] + paragraphs
}

fn basics() -> List<Paragraph> {
  opening: List<Paragraph> = [
    [
      run(
        "Each dawn you have time for {season.pits_per_morning} pits. Dig, tap the column until it "
      ),
      run("breaks, and then open or close each run. Slopes marked "),
      strong("≈", paint.gold),
      run(" are like the one you chose, so its pit says something about them too."),
    ],
    [],
  ]
  closing: List<Paragraph> = [
    [],
    [
      run("A "),
      strong("POP", paint.red),
      run(" is a slab letting go, and the sooner it comes, the likelier a slide. A run can slide "),
      run("on a pop up to tap 5 if it's mellow, 6 if it's steep and 7 if it's sheer. "),
      run("A busy day adds one to that, and pays double."),
    ],
    [],
    [
      strong("Closed", paint.red),
      run(
        " runs earn nothing, and the owners need {season.break_even_percent}% of the full income. "
      ),
      run("A slide on an open run is 1 strike, or 2 if it's 60 cm deep. "),
      run(
        "At {season.max_strikes} strikes your career is over, and one slide of 120 cm is enough."
      ),
    ],
    [],
    [run("O and C open and close every run. The snow is invented, and only for play.", paint.gray)],
  ]
  opening + Grain.all.map(grain => legend(grain)) + closing
}

fn more() -> List<Paragraph> {
  [
    [
      run("Press "),
      strong("b", paint.gold),
      run(" for a "),
      strong("charge", paint.gold),
      run(
        ": {season.charges_per_season} a winter, {season.charges_per_morning} a morning, 1 to a slope. "
      ),
      run(
        "Snow that pops by tap {slide.charge_jolt} slides at once, for no strike, but deeper snow may "
      ),
      run(
        "still go. Debris from {slide.debris_depth} cm closes the run that day. If nothing moves, that's no all-clear."
      ),
    ],
    [],
    [run("A charge's slide stays on the map until Enter brings its report.")],
    [],
    [
      run("Press "),
      strong("w", paint.gold),
      run(" on the map to "),
      strong("wait", paint.gold),
      run(". Today plays as you've left it, and so do the next days, with no pits or charges, "),
      run("until a dawn with rain, {waiting.heavy_snow} cm of snow or more, "),
      run(
        "or a wind over {weather.drifting_wind}. One wait plays at most {waiting.max_days} days."
      ),
    ],
    [],
    [
      run("A run can still slide on a calm day, with the usual strikes if it's open. "),
      run("A day with a slide, on a closed run too, is the wait's last. "),
      run("After its reports you get the next dawn, unless the season is over."),
    ],
    [],
    [run("On the map, ↑ and ↓ scroll the weather log.", paint.gray)],
  ]
}
