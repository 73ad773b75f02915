// These tests run the real main on a fake terminal. Time is simulated, so waiting takes no time.
import sockets { FakeSignals }
import system { FakeEnv, FakeLog, FakeStdin, FakeStdout }
import unix { FakeTerminal }

with Env = FakeEnv.new(),
  Log = FakeLog.new(),
  Signals = FakeSignals.new(),
  Stdin = FakeStdin { input: [], stays_open: true },
  Stdout, Console = FakeStdout.new(),
  Terminal = FakeTerminal.new()

test "Esc and y leave, and the terminal is put back" {
  // If the key were lost, the program would rightly keep running.
  run_as_written()
  Stdin.after(1s, "\r\r")
  Stdin.after(2s, "\x1b")
  Stdin.after(3s, "y")
  expect main() == 0 and Terminal.mode is :normal
  expect Stdout.out.contains(each("kiska", "--village 1 --street 1"))
}

test "Ctrl-C isn't a success" {
  run_as_written()
  Stdin.after(1s, "\x03")
  expect main() == 130
}

test "the terminal is put back after SIGTERM" {
  run_as_written()  // If the signal were lost, the program would rightly keep running.
  Signals.after(1s, :term)
  _ = main()
  expect Terminal.mode is :normal and Signals.exit_signal == :term
}

test "it says so if there's no terminal" {
  Terminal.attached = false
  expect main() == 1 and Log.lines.any(line => line.contains("can't use the terminal"))
}

test "the options choose the village and the street" {
  run_as_written()
  Env.arguments = ["--village", "7", "--street", "6"]
  Stdin.after(1s, "\x03")
  _ = main()
  expect Stdout.out.contains(each("The Old Ford", "--village 7 --street 6"))
}

test "the options that bring the player back end in --hard just if it was given" {
  run_as_written()
  (given, printed) = each(
    ("--village 6", "--village 6 --street 1"),
    ("--hard --village 6 --street 3", "--village 6 --street 3 --hard"),
    ("--hard", "--village 1 --street 1 --hard"),
  )

  Env.arguments = given.words().map(word => Text() + word)
  Stdin.after(1s, "\x03")
  _ = main()
  expect Stdout.out.ends_with("To carry on, run it with {printed}\n")
  expect Stdout.out.contains("· hard") == given.contains("--hard")
}

test "--hard takes no value" {
  Env.arguments = each("--hard=yes", "--hard=true", "--hard 1").words().map(word => Text() + word)
  expect main() == 2 and Terminal.mode is :normal
}

test "a village or a street that doesn't exist is refused" {
  Env.arguments = [each("--village=0", "--village=x", "--street=0", "--street=7")]
  expect main() == 2 and Terminal.mode is :normal
}
