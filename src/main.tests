// These tests run the real main on a fake terminal. Time is simulated, so waiting takes no time.
import sockets { FakeSignals }
import system { FakeEnv, FakeLog, FakeStdin, FakeStdout }
import unix { FakeTerminal }

with Env = FakeEnv.new(),
  Log = FakeLog.new(),
  Signals = FakeSignals.new(),
  Stdin = FakeStdin { input: [], stays_open: true },
  Stdout, Console = FakeStdout.new(),
  Terminal = FakeTerminal.new()

test "q and then y quits, and the terminal is put back" {
  // If the q were lost, the program would rightly keep running.
  run_as_written()
  Stdin.after(1s, "\rdjq")
  Stdin.after(2s, "jqq")
  Stdin.after(3s, "qy")
  expect main() == 0 and Terminal.mode is :normal
  expect Stdout.out.contains("Dawn") and Stdout.out.contains("Quit?")
}

// It waits for dawn by the canal, where ties decide which cell the dancer ends in.
test "ties fall differently each time the program is run" {
  run_as_written()
  var sittings = Set<Text>()
  for _ in 0..16 {
    start = Stdout.out.size
    Stdin.after(1s, "\x1b[B\x1b[B\x1b[B\r{" ".repeat(30)}")
    Stdin.after(2s, "qy")
    expect main() == 0
    drawn = Stdout.out[start..].utf8_lossy()
    expect drawn.contains("Dawn breaks")
    sittings.add(drawn)
  }

  expect sittings.size > 1
}

test "Ctrl-C quits at once from any screen, and isn't a success" {
  run_as_written()
  Stdin.after(1s, each("\x03", "\r\x03", "\rq\x03", "\x1b[F\r1\x03"))
  expect main() == 130
}

test "the terminal is put back after SIGTERM" {
  run_as_written()  // If the signal were lost, the program would rightly keep running.
  Signals.after(1s, :term)
  _ = main()
  expect Terminal.mode is :normal and Signals.exit_signal == :term
}

test "it says so if there's no terminal" {
  Terminal.attached = false
  expect main() == 1 and Log.lines.any(line => line.contains("can't use the terminal"))
}
