// These tests run the real main on a fake terminal. Time is simulated, so waiting takes no time.
import sockets { FakeSignals }
import system { FakeEnv, FakeLog, FakeStdin, FakeStdout }
import unix { FakeTerminal }

with Env = FakeEnv.new(),
  Log = FakeLog.new(),
  Signals = FakeSignals.new(),
  Stdin = FakeStdin { input: [], stays_open: true },
  Stdout, Console = FakeStdout.new(),
  Terminal = FakeTerminal.new()

test "q and y quit, and the terminal is put back" {
  // If the q were lost, the program would rightly keep running.
  run_as_written()
  Stdin.after(1s, each(" ", " c"))
  Stdin.after(2s, "q")
  Stdin.after(3s, "y")
  expect main() == 0 and Terminal.mode is :normal
  expect Stdout.out.contains("PUPPY") and not Stdout.out.contains("TODAY SHE MADE")
}

test "a finished episode is left in the terminal, and an unfinished one isn't" {
  run_as_written()
  (quit_after, keys, is_over) = each((5s, "qy", false), (3m, "q", true))
  Stdin.after(1s, " ")
  Stdin.after(quit_after, keys)
  expect main() == 0
  expect Stdout.out.ends_with("HER EXCUSES\nShe didn't need any. What a good dog.\n") == is_over
}

test "--episode chooses the episode" {
  run_as_written()
  Env.arguments = ["--episode", "123456"]  // No random episode has so high a number.
  Stdin.after(1s, "q")
  expect main() == 0 and Stdout.out.contains("EPISODE 123456")
}

test "an episode that isn't a number is refused" {
  Env.arguments = ["--episode", each("seven", "-1")]
  expect main() == 2 and Terminal.mode is :normal
}

test "Ctrl-C isn't a success" {
  run_as_written()
  Stdin.after(1s, each("\x03", " \x03", " q\x03"))
  expect main() == 130
}

test "the terminal is put back after SIGTERM" {
  run_as_written()  // If the signal were lost, the program would rightly keep running.
  Signals.after(1s, :term)
  _ = main()
  expect Terminal.mode is :normal and Signals.exit_signal == :term
}

test "it says so if there's no terminal" {
  Terminal.attached = false
  expect main() == 1 and Log.lines.any(line => line.contains("can't use the terminal"))
}
