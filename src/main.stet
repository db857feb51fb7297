// puppy [--episode N]
//
// Takes over the terminal, and plays until the user quits.
import cli
import io
import screen_io { ScreenIo }
import terminal
import extra/term_ui as ui
import ./view { App }

// Puppy on the Air: steal props from a live craft show until the presenter grants your wish.
data Options {
  episode: u32?,  // play this episode, whose number decides the shelves and the camera work
}

Options is cli.Cli { episode as "--episode N" }

// How long the program has to finish after a signal such as SIGTERM.
const time_to_stop = 5s

// Takes over the terminal, runs the view until it ends, and then puts the terminal back.
fn run_on_screen(edit app: App) -> ui.Ending {
  (ending, received) = terminal.full_screen(time_to_stop, screen => with ScreenIo = screen.io() {
    ui.run(edit app, (edit draft, edit provider) => with ui.View = edit provider {
      view.draw(edit draft)
    })
  })

  // If a signal stopped the program, it exits by that signal once main has returned.
  if received is some(signal) { Signals.exit_with_signal(signal) }
  ending
}

fn print_reports(app: App) {
  for at, report in app.reports() {
    if at > 0 { Console.print("") }
    Console.print(report.value)
  }
}

fn main() -> u8 {
  options = cli.read<Options>("puppy") catch e { return cli.report(e) }
  var app = App(if options.episode is some(number) { Int(number) } else { 1 + Random.below(9999) })
  ending = run_on_screen(edit app) catch e {
    return io.report(1, "puppy: can't use the terminal: {e}")
  }

  print_reports(app)

  match ending {
    :quit => 0
    :interrupted => 130  // as a shell reports Ctrl-C
  }
}
