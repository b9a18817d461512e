// These tests run the real main on a fake terminal. Time is simulated, so waiting takes no time.
import sockets { FakeSignals }
import system { FakeEnv, FakeLog, FakeStdin, FakeStdout }
import unix { FakeTerminal }
import extra/tui
import ./samples { alt, ctrl_c, down, end, escape, thirty_waits, win_garden_1 }

with Env = FakeEnv.new(),
  Log = FakeLog.new(),
  Signals = FakeSignals.new(),
  Stdin = FakeStdin { input: [], stays_open: true },
  Stdout, Console = FakeStdout.new(),
  Terminal = FakeTerminal.new()

test "q and then y quits, and the terminal is put back" {
  // If the q were lost, the program would rightly keep running.
  run_as_written()
  Stdin.after(1s, "\rdjq")
  Stdin.after(2s, "jqq")
  Stdin.after(3s, "qy")
  expect main() == 0 and Terminal.mode is :normal
  expect Stdout.out.contains("Dawn") and Stdout.out.contains("Quit?")
}

// It waits for dawn by the canal, where ties decide which cell the dancer ends in.
test "ties fall differently each time the program is run" {
  run_as_written()
  var sittings = Set<Text>()
  for _ in 0..16 {
    start = Stdout.out.size
    Stdin.after(1s, "{down.repeat(3)}\r{thirty_waits}")
    Stdin.after(2s, "qy")
    expect main() == 0
    drawn = Stdout.out[start..].utf8_lossy()
    expect drawn.contains("Dawn breaks")
    sittings.add(drawn)
  }

  expect sittings.size > 1
}

test "Ctrl-C quits at once from any screen, and isn't a success" {
  run_as_written()
  Stdin.after(1s, each(Text(ctrl_c), "\r{ctrl_c}", "\rq{ctrl_c}", "{end}\r1{ctrl_c}"))
  expect main() == 130
}

test "the terminal is put back after SIGTERM" {
  run_as_written()  // If the signal were lost, the program would rightly keep running.
  Signals.after(1s, :term)
  _ = main()
  expect Terminal.mode is :normal and Signals.exit_signal == :term
}

test "it says so if there's no terminal" {
  Terminal.attached = false
  expect main() == 1 and Log.lines.any(line => line.contains("can't use the terminal"))
}

// All that a run draws, with a pause after each burst of keys. None of them may end it.
fn drawn_by(bursts: [Text]) -> Text {
  start = Stdout.out.size
  for at, keys in bursts { Stdin.after(1s * (at + 1), keys) }
  Stdin.after(1s * (bursts.size + 1), ctrl_c)
  expect main() == 130
  Stdout.out[start..].utf8_lossy()
}

const leave_full_screen = "\x1b[?1049l"

// What the terminal shows just before such a run ends.
fn terminal_after(bursts: [Text]) -> Text {
  var screen = tui.Pane.new(80, 24, 0)
  _ = screen.push(drawn_by(bursts).cut_text(leave_full_screen).0)
  screen.frame(0).text()
}

test "a key held with Alt costs neither the night nor a tick" {
  run_as_written()
  keys = "\r{win_garden_1}\r.."
  slip = alt(each("q", "j", "r", "n", "\r"))
  playing = terminal_after([keys])
  expect playing.contains("2. The Gateposts") and playing.contains("Dawn in 28 turns")
  expect terminal_after([keys, slip]) == playing
  expect terminal_after([keys, slip, escape, alt("q")]).contains("✓  1. ")
}

test "Esc by itself shows the menu, where q quits" {
  run_as_written()
  Stdin.after(1s, "\r..{escape}")
  Stdin.after(1.1s, "q")
  expect main() == 0
}

test "two Escs with a pause between them are two keys" {
  run_as_written()
  expect terminal_after(["\rdjq", escape, escape]) == terminal_after(["\rdj?"])
}

test "at the question before quitting, a key held with Alt only dismisses it" {
  run_as_written()
  playing = terminal_after(["\rdj"])
  expect playing.contains("Dawn in 28 turns")
  expect terminal_after(["\rdjq", alt(each("j", "r", "n", "q", "y"))]) == playing
}

// No screen has a use for x, so it only dismisses "Quit?"
test "on every screen, every key held with Alt does no more than x" {
  run_as_written()
  (opening, before_each) = each(
    (Text(down), ""),          // the menu
    ("{end}\r4", ""),          // "Which garden"
    ("\rdl", ""),              // a night that's under way, with news
    ("\r{thirty_waits}", ""),  // dawn
    ("\r{win_garden_1}", ""),  // a win
    ("\rdj", "q"),             // "Quit?"
  )

  // Some terminals put Alt inside a key's own sequence, as for these arrows, Backspace and q.
  held = samples.keyboard().map(key => alt(key))
    + [alt(ctrl_c), "\x1b[1;3A", "\x1b[1;3B", "\x1b[127;3u", "\x1b[27;3;113~"]
  expect drawn_by([opening] + held.flat_map(key => [Text(before_each), key]) + ["u"])
    == drawn_by([opening] + held.flat_map(_ => [Text(before_each), "x"]) + ["u"])
}
