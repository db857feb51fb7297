// puppy [--episode N] [--wish W] [--tied LIST]
//
// Takes over the terminal, and plays until the user quits.
import cli
import io
import screen_io { ScreenIo }
import terminal
import extra/term_ui as ui
import ./app { App }
import ./props { Prop }
import ./puzzles { Puzzle, Wish }
import ./rehearsal
import ./view

// Puppy on the Air: steal props from a live craft show until the presenter grants your wish.
data Options {
  episode: u32?,  // play this episode, whose number decides the shelves, camera work and puzzle
  wish: Text?,    // the first episode's wish: bed, lighthouse, ship, robot or theater
  tied: Text?,    // the first episode's tied props: none, or shelf names such as glue,tube
}

Options is cli.Cli {
  episode as "--episode N", wish as "--wish W", tied as "--tied LIST"
}

fn refusal(reason: LogLine) -> cli.Error { cli.invalid("puppy", reason) }

fn parse_wish(name: Str) -> Wish {
  Wish.from_name(name) else fail refusal("--wish: there's no wish called {name}")
}

fn parse_ties(list: Str) -> List<Prop> {
  if list == "none" { return [] }

  var tied = List<Prop>()
  for name in list.split(',') {
    prop = Prop.from_name(name) else fail refusal("--tied: there's no prop called {name}")
    if tied.has(prop) { fail refusal("--tied: {name} is repeated") }
    tied.push(prop)
  }

  tied
}

fn first_episode(options: Options) -> App {
  episode = if options.episode is some(number) { Int(number) } else { 1 + 2 * Random.below(5000) }
  wish = if options.wish is some(name) { parse_wish(name) } else { puzzles.wish_for(episode) }
  list = options.tied else return App(episode, rehearsal.puzzle_for(episode, wish))
  puzzle = Puzzle.of(wish, parse_ties(list))
    else fail refusal("--tied: {list} leaves the {wish.name} with no par, so it can't be won")
  App(episode, puzzle)
}

// How long the program has to finish after a signal such as SIGTERM.
const time_to_stop = 5s

// Takes over the terminal, runs the view until it ends, and then puts the terminal back.
fn run_on_screen(edit app: App) -> ui.Ending {
  (ending, received) = terminal.full_screen(time_to_stop, screen => with ScreenIo = screen.io() {
    ui.run(edit app, (edit draft, edit provider) => with ui.View = edit provider {
      view.draw(edit draft)
    })
  })

  // If a signal stopped the program, it exits by that signal once main has returned.
  if received is some(signal) { Signals.exit_with_signal(signal) }
  ending
}

fn print_reports(app: App) {
  for at, report in app.reports() {
    if at > 0 { Console.print("") }
    Console.print(report.value)
  }
}

fn main() -> u8 {
  options = cli.read<Options>("puppy") catch e { return cli.report(e) }
  var app = first_episode(options) catch e { return cli.report(e) }
  ending = run_on_screen(edit app) catch e {
    return io.report(1, "puppy: can't use the terminal: {e}")
  }

  print_reports(app)

  match ending {
    :quit => 0
    :interrupted => 130  // as a shell reports Ctrl-C
  }
}
