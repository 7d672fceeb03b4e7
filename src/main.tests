// These tests run the real main on a fake terminal. Time is simulated, so waiting takes no time.
import sockets { FakeSignals }
import system { FakeEnv, FakeLog, FakeStdin, FakeStdout }
import unix { FakeTerminal }

with Env = FakeEnv.new(),
  Log = FakeLog.new(),
  Signals = FakeSignals.new(),
  Stdin = FakeStdin { input: [], stays_open: true },
  Stdout, Console = FakeStdout.new(),
  Terminal = FakeTerminal.new()

test "q quits, and the terminal is put back" {
  // If the q were lost, the program would rightly keep running.
  run_as_written()
  Stdin.after(2s, "q")
  expect main() == 0 and Terminal.mode is :normal
  expect Stdout.out.contains("Breakwater")
}

test "Ctrl-C isn't a success" {
  run_as_written()
  Stdin.after(1s, "\x03")
  expect main() == 130
}

test "the terminal is put back after SIGTERM" {
  run_as_written()  // If the signal were lost, the program would rightly keep running.
  Signals.after(1s, :term)
  _ = main()
  expect Terminal.mode is :normal and Signals.exit_signal == :term
}

test "it says so if there's no terminal" {
  Terminal.attached = false
  expect main() == 1 and Log.lines.any(line => line.contains("can't use the terminal"))
}

test "--seed chooses the herd" {
  run_as_written()
  Env.arguments = ["--seed", "4321"]
  Stdin.after(1s, "q")
  expect main() == 0 and Stdout.out.contains("herd 4321")
}

test "a seed that isn't a number is refused" {
  Env.arguments = ["--seed", each("many", "-1")]
  expect main() == 2
}

test "--river chooses where practice starts, with that river's own herd" {
  run_as_written()
  (name, title, waiting) = each(
    ("sand", "Sand River 1.65 m/s", 100),
    ("grumeti", "Grumeti 1.95 m/s", 90),
    ("mara", "Mara 2.25 m/s", 100),
  )
  Env.arguments = ["--river", name]
  Stdin.after(1s, "q")
  expect main() == 0 and Stdout.out.contains(title) and Stdout.out.contains("{waiting} waiting")
}

test "any other river is refused, with the three names" {
  Env.arguments = ["--river", each("nile", "Mara", "")]
  expect main() == 2
  expect Log.lines.any(line => ["sand", "grumeti", "mara"].all(name => line.contains(name)))
}
