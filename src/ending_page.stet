// The owners' verdict, and the season in numbers.
import extra/tui { Color }
import ./calendar
import ./paint { Paragraph, dollars, run, strong }
import ./season { Season, Verdict }

data Letter { title: Str, color: Color, body: Str }

table letter(verdict: Verdict) -> Letter {
  :dismissed => Letter {
    title: "Your career is over",
    color: paint.red,
    body: "The owners ask for your radio and your red jacket. Nobody will ski a run on your word again.",
  }
  :bankrupt  => Letter {
    title: "The Ravenhorn can't pay its bills",
    color: paint.red,
    body: "You saw the season out with your name intact, but the closures have emptied the till.",
  }
  :kept_on   => Letter {
    title: "You're kept on",
    color: paint.gold,
    body: "It was a lean winter, but the lifts will turn next year, and the job is yours.",
  }
  :respected => Letter {
    title: "A fine season",
    color: paint.green,
    body: "The owners give you a raise, and the rookies have started to copy how you dig.",
  }
  :legend    => Letter {
    title: "A legend of the Ravenhorn",
    color: paint.green,
    body: "They say that you can hear the sugar through a meter of snow. A run is named after you.",
  }
}

fn line(label: Str, value: Str) -> Paragraph { [run(label.pad_end(10), paint.gray), run(value)] }

pub fn text(now: Season) -> List<Paragraph> {
  Letter { title, color, body } = letter(now.verdict())
  slides = now.all_slides.filter(slid => not slid.is_from_charge())
  brought_down = (now.all_slides.size - slides.size).with_noun("slide", "slides")
  on_open_runs = slides.count(slid => slid.was_open())
  [
    [strong(title, color)],
    [],
    [run(body)],
    [],
    line("Days", "{now.day - calendar.opening_day + 1} of {calendar.season_days}"),
    line(
      "Income",
      "{dollars(now.income)}, or {now.income_percent()}% of {dollars(now.full_income)}",
    ),
    line("Slides", "{on_open_runs} on open runs, and {slides.size - on_open_runs} on closed ones"),
    line("Charges", "{now.charges_fired} fired, which brought down {brought_down}"),
    line("Closures", "{now.closures}, of which {now.count_saves()} would have slid if open"),
    line("Pits", "{now.all_pits.size}"),
    line("Winter", "{now.seed}"),
  ]
}

test "only a dismissal says that the career is over" {
  expect Verdict.all.map(verdict => letter(verdict).title) == [
    "Your career is over",
    "The Ravenhorn can't pay its bills",
    "You're kept on",
    "A fine season",
    "A legend of the Ravenhorn",
  ]
}
