// These tests run the real main on a fake terminal. Time is simulated, so waiting takes no time.
import sockets { FakeSignals }
import system { FakeEnv, FakeLog, FakeStdin, FakeStdout }
import unix { FakeTerminal }
import extra/tui
import ./broadcast { Broadcast }
import ./finale
import ./player
import ./screens { Screen }

with Env = FakeEnv.new(),
  Log = FakeLog.new(),
  Signals = FakeSignals.new(),
  Stdin = FakeStdin { input: [], stays_open: true },
  Stdout, Console = FakeStdout.new(),
  Terminal = FakeTerminal.new()

fn app_for(arguments: Str) -> App {
  first_episode(cli.parse<Options>("puppy", arguments.words().list()))
}

// Lets episode 7 run to its end, and at three minutes types these keys on its closing screen.
fn finish_episode_7(keys: Str) {
  run_as_written()
  Env.arguments = ["--episode", "7"]
  Stdin.after(1s, " ")
  Stdin.after(3m, keys)
}

// Puts episode 3 on the air with a puzzle that isn't its own.
fn start_chosen_robot_puzzle() {
  run_as_written()
  Env.arguments = ["--episode", "3", "--wish", "robot", "--tied", "none"]
  Stdin.after(1s, " ")
}

// Returns what was printed after the program left the alternate screen.
fn left_in_terminal() -> Text {
  output = Stdout.out.utf8_lossy()
  Text(output.cut_text("\x1b[?1049l").1 else panic("it never left"))
}

// The output is played on a terminal emulator, since only each screen's changes were sent.
fn last_screen() -> Text {
  var screen = tui.Pane.new(80, 24, 0)
  _ = screen.push(Stdout.out.cut_bytes("\x1b[?1049l").0)
  screen.frame(0).text()
}

// What an episode leaves if the puppy does nothing.
fn quiet_report(episode: Int) -> Text {
  var show = Broadcast(episode, rehearsal.own_puzzle(episode))
  player.watch_to_the_end(edit show)
  "EPISODE {episode}\n{finale.report(show).join("\n")}\n"
}

test "q and y quit, and the terminal is put back" {
  // If the q were lost, the program would rightly keep running.
  run_as_written()
  Stdin.after(1s, each(" ", " c"))
  Stdin.after(2s, "q")
  Stdin.after(3s, "y")
  expect main() == 0 and Terminal.mode is :normal
  expect Stdout.out.contains("PUPPY") and left_in_terminal() == ""
}

test "a finished episode is left in the terminal, and an unfinished one isn't" {
  run_as_written()
  (quit_after, keys, is_over) = each((5s, "qy", false), (3m, "q", true))
  Stdin.after(1s, " ")
  Stdin.after(quit_after, keys)
  expect main() == 0
  expect Stdout.out.ends_with("HER EXCUSES\nShe didn't need any. What a good dog.\n") == is_over
}

test "each finished episode is left in the terminal, oldest first, and nothing of the next" {
  finish_episode_7("n ")
  Stdin.after(6m, "n ")
  Stdin.after(6m + 5s, "q")
  Stdin.after(6m + 6s, "y")
  expect main() == 0
  expect left_in_terminal() == "{quiet_report(7)}\n{quiet_report(8)}"
}

test "Ctrl-C leaves a finished episode's report once, even while q or r is asking" {
  finish_episode_7(each("", "n ", "n q", "nc", "n r", "n ry"))
  Stdin.after(3m + 5s, "\x03")
  expect main() == 130 and left_in_terminal() == quiet_report(7)
}

test "a signal leaves a finished episode's report once" {
  finish_episode_7(each("", "n", "n q"))
  signal = each(unix.SignalKind.term, :int, :hup, :quit)
  Signals.after(3m + 5s, signal)
  _ = main()
  expect Signals.exit_signal == signal and left_in_terminal() == quiet_report(7)
}

test "r keeps a finished try's report, and finishing again leaves another" {
  finish_episode_7("r ")
  (quit_after, keys, finished) =
    each((3m + 5s, "qy", 1), (6m, "q", 2), (6m, "rq", 2), (6m, "nq", 2))
  Stdin.after(quit_after, keys)
  expect main() == 0
  expect left_in_terminal() == List.filled(finished, quiet_report(7)).join("\n")
}

test "the reports are left even if the terminal's mode can't be put back" {
  finish_episode_7("n qy")
  Terminal.set_input_mode.answer_next(:done(:normal))
  Terminal.set_input_mode.answer_next(:failed(:other))
  expect main() == 0 and left_in_terminal() == quiet_report(7)
}

test "--episode chooses the episode" {
  run_as_written()
  Env.arguments = ["--episode", "123456"]  // No random episode has so high a number.
  Stdin.after(1s, "q")
  expect main() == 0 and Stdout.out.contains("EPISODE 123456")
}

test "an episode that isn't a number is refused" {
  Env.arguments = ["--episode", each("seven", "-1")]
  expect main() == 2 and Terminal.mode is :normal
}

test "a random episode is odd" {
  for _ in 0..12 { expect app_for("--tied none").episode % 2 == 1 }
}

test "--wish and --tied can be given together or alone" {
  expect app_for("--wish ship --tied tape").show.puzzle.par == 5
  expect app_for("--wish bed --tied tape,tube").show.puzzle.par == 7
  expect app_for("--episode 4 --tied glue").show.puzzle == Puzzle.of(:ship, [:glue])
  expect app_for("--episode 4 --wish robot").show.puzzle == rehearsal.puzzle_for(4, :robot)
  expect app_for("--episode 4 --wish ship").show.puzzle == app_for("--episode 4").show.puzzle
}

test "a puzzle that can't be played is refused in one line, before the screen is taken" {
  (arguments, reason) = each(
    ("--wish robot --tied tube,cloth", "leaves the robot with no par"),
    ("--episode 2 --tied tube,roll", "leaves the lighthouse with no par"),
    ("--wish castle", "no wish called castle"),
    ("--tied glue,glue", "glue is repeated"),
    ("--tied bone", "no prop called bone"),
    ("--tied none,glue", "no prop called none"),
    ("--tied glue,", `no prop called ""`),
  )

  Env.arguments = arguments.words().map(word => Text(word))
  expect main() == 2 and Stdout.out.is_empty()
  expect Terminal.set_input_mode never called
  expect Log.lines is [line] and line.contains(reason)
}

test "a chosen puzzle is only for the first episode" {
  start_chosen_robot_puzzle()
  Stdin.after(3m, "n")
  Stdin.after(3m + 2s, "q")
  expect main() == 0

  titles = last_screen()
  fourth = app_for("--episode 4").show.puzzle
  expect titles.contains("You would prefer a pirate ship.")
  expect titles.contains("Par is {fourth.par}. Tied down: {fourth.tied_names()}.")
  report = left_in_terminal()
  expect report.starts_with("EPISODE 3\n") and not report.contains("EPISODE 4")
  expect report.contains("\nWish: robot. Tied down: none.\n")
}

test "a chosen puzzle is kept through retries from the studio and the craft book" {
  start_chosen_robot_puzzle()
  Stdin.after(2s, each("ry", "ry cry"))
  Stdin.after(3s, "q")
  expect main() == 0 and left_in_terminal() == ""

  titles = last_screen()
  expect titles.contains("EPISODE 3") and titles.contains("You would prefer a robot.")
  expect titles.contains("Par is 3. Tied down: none.")
}

test "a retry after n is of the next episode's own puzzle" {
  start_chosen_robot_puzzle()
  Stdin.after(3m, "n ")
  Stdin.after(3m + 1s, "ry")
  Stdin.after(3m + 2s, "q")
  expect main() == 0

  titles = last_screen()
  expect titles.contains("EPISODE 4") and titles.contains("You would prefer a pirate ship.")
  expect titles.contains("Par is 4. Tied down: honey, pancake.")
  expect left_in_terminal().starts_with("EPISODE 3\n") and left_in_terminal().count("EPISODE") == 1
}

test "a retry of a random episode opens just the titles that the program did" {
  var screen = Screen(app_for(""))
  titles = screen.press()
  expect screen.press(" ").contains("ON AIR 0:00") and screen.press("ry") == titles
}

test "Ctrl-C isn't a success" {
  run_as_written()
  Stdin.after(1s, each("\x03", " \x03", " q\x03"))
  expect main() == 130
}

test "the terminal is put back after SIGTERM" {
  run_as_written()  // If the signal were lost, the program would rightly keep running.
  Signals.after(1s, :term)
  _ = main()
  expect Terminal.mode is :normal and Signals.exit_signal == :term
}

test "it says so if there's no terminal" {
  Terminal.attached = false
  expect main() == 1 and Log.lines.any(line => line.contains("can't use the terminal"))
}
