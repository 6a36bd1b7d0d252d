// ski-patrol [WINTER]
//
// Plays Morning Ski Patrol on the terminal.
import cli
import io
import screen_io { ScreenIo }
import terminal
import extra/term_ui as ui
import ./app { App }
import ./view

// Dig pits at dawn, read the snow, and decide which slopes to open.
data Options {
  seed: Int?,  // the number of a winter, which has the same weather every time
}

Options is cli.Cli { seed as "WINTER" }

// A winter that's picked at random has a number that's short enough to pass on.
const random_seeds = 1_000_000

// How long the program has to finish after a signal such as SIGTERM.
const time_to_stop = 5s

// Takes over the terminal, runs the view until it ends, and then puts the terminal back.
fn run_on_screen(edit app: App) -> ui.Ending {
  (ending, received) = terminal.full_screen(time_to_stop, screen => with ScreenIo = screen.io() {
    options = ui.Options { uses_mouse: false, uses_alt: false }
    palette = ScreenIo.palette()
    ui.run(edit app, options, (edit draft, edit provider) => with ui.View = edit provider {
      view.show(edit draft, palette)
    })
  })

  // If a signal stopped the program, it exits by that signal once main has returned.
  if received is some(signal) { Signals.exit_with_signal(signal) }
  ending
}

fn main() -> u8 {
  options = cli.read<Options>("ski-patrol") catch e { return cli.report(e) }
  var app = App.new(options.seed else Random.below(random_seeds))
  app.set_overlay(:handbook(:basics))
  ending = run_on_screen(edit app) catch e {
    return io.report(1, "ski-patrol: can't use the terminal: {e}")
  }

  match ending {
    :quit => 0
    :interrupted => 130  // as a shell reports Ctrl-C
  }
}
