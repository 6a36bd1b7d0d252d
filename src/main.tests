// These tests run the real main on a fake terminal. Time is simulated, so waiting takes no time.
import sockets { FakeSignals }
import system { FakeEnv, FakeLog, FakeStdin, FakeStdout }
import unix { FakeTerminal }
import extra/tui { Run, Style }

with Env = FakeEnv.new(),
  Log = FakeLog.new(),
  Signals = FakeSignals.new(),
  Stdin = FakeStdin { input: [], stays_open: true },
  Stdout, Console = FakeStdout.new(),
  Terminal = FakeTerminal.new()

test "q quits, and the terminal is put back" {
  // If the q were lost, the program would rightly keep running.
  run_as_written()
  Stdin.after(1s, "\rc")
  Stdin.after(2s, "q")
  expect main() == 0 and Terminal.mode is :normal
  expect Stdout.out.contains("CLOSED")
}

test "Ctrl-C isn't a success" {
  run_as_written()
  Stdin.after(1s, "\x03")
  expect main() == 130
}

test "the terminal is put back after SIGTERM" {
  run_as_written()  // If the signal were lost, the program would rightly keep running.
  Signals.after(1s, :term)
  _ = main()
  expect Terminal.mode is :normal and Signals.exit_signal == :term
}

test "it says so if there's no terminal" {
  Terminal.attached = false
  expect main() == 1 and Log.lines.any(line => line.contains("can't use the terminal"))
}

test "a seed that isn't a number is refused" {
  Env.arguments = ["snowy"]
  expect main() == 2
}

// Plays winter 12 on a terminal with 16 colors, and returns what the keys leave on it.
fn shown_in_16_colors(typed: Str) -> List<Run> {
  run_as_written()
  Env.vars["TERM"] = each("xterm", "linux", "screen")
  Env.arguments = ["12"]
  Stdin.after(1s, "\r{typed}")
  Stdin.after(2s, "q")
  expect main() == 0

  var pane = tui.Pane.new(80, 24, 0)
  (before_leaving, _) = Stdout.out.cut_bytes("\x1b[?1049l")
  _ = pane.push(before_leaving)
  pane.frame(0).runs().flat_map(row => row)
}

fn style_of(runs: [Run], words: Str) -> Style {
  runs.first_where(run => run.text.contains(words))?.style else panic("{words} should be shown")
}

test "in 16 colors, the header, a pit and the log have their gray words in gray on black" {
  runs = shown_in_16_colors("2d" + "t".repeat(12))
  for words in ["1/63", "100%, need 60%  strikes -----", "56", "Dec 5-10", "crumbles", "Dec 9 "] {
    expect style_of(runs, words) == Style { color: :white, background: :black }
  }
}

test "in 16 colors, nothing on the map has a red ground but a closed run's crosses" {
  runs = shown_in_16_colors("4c")
  on_red = runs.filter(run => run.style.background is :red | :numbered(9))
  expect not on_red.is_empty()
  for run in on_red {
    expect run.text.replace("×", "") == "" and run.style.color == :numbered(15)
  }
}

test "in 16 colors, an open run is green, and the snow and the bars have no hue at all" {
  runs = shown_in_16_colors("")
  expect style_of(runs, "·").background == :numbered(10)
  for run in runs {
    if run.text.is_blank() {
      expect run.style.background is :black | :white | :numbered(8 | 15)
    }
  }
}
