// These tests run the real main on a fake terminal. Time is simulated, so waiting takes no time.
import sockets { FakeSignals }
import system { FakeEnv, FakeLog, FakeStdin, FakeStdout }
import unix { FakeTerminal }
import extra/tui
import ./frames { squeezed }

with Env = FakeEnv.new(),
  Log = FakeLog.new(),
  Signals = FakeSignals.new(),
  Stdin = FakeStdin { input: [], stays_open: true },
  Stdout, Console = FakeStdout.new(),
  Terminal = FakeTerminal.new()

const esc = "\x1b"
const alt_esc = "\x1b\x1b"

test "q quits, and the terminal is put back" {
  // If the q were lost, the program would rightly keep running.
  run_as_written()
  Stdin.after(2s, "q")
  expect main() == 0 and Terminal.mode is :normal
  expect Stdout.out.contains("The last stretch")
}

// A terminal sends Alt and a key as Esc and that key. Some send Alt-← as Alt-b.
test "q gives a mission up, but neither Esc nor a key that's pressed with Alt does" {
  run_as_written()
  key = each("q", esc, "{esc}a", "{esc}d", "{esc}b", "{esc}q", "{esc} ", "{esc}\x1b[D")
  Stdin.after(1s, "\r")
  Stdin.after(2s, key)
  Stdin.after(3s, "\x03")
  expect main() == 130
  expect Stdout.out.contains("PAUSED") and Stdout.out.contains("CALLED OFF") == (key == "q")
}

// Runs the game until Ctrl-C comes, and returns what was then on the screen. Any run of spaces
// counts as one.
fn screen_at(time: Duration) -> Text {
  run_as_written()
  Stdin.after(time, "\x03")
  expect main() == 130

  (drawn, _) = Stdout.out.cut_bytes("\x1b[?1049l")  // That puts the shell's screen back.
  var terminal = tui.Pane.new(80, 24, 0)
  _ = terminal.push(drawn)
  squeezed(terminal.frame(0).text())
}

test "a flight goes on after Alt-Esc, one Esc or two" {
  (first, second) = each((alt_esc, ""), (esc, ""), (esc, esc))
  Stdin.after(1s, "\r" + "\x1b[C".repeat(9) + " ")
  Stdin.after(2s, first)
  if not second.is_empty() { Stdin.after(2100ms, second) }
  screen = screen_at(4025ms)
  expect screen.contains("The last stretch 1:00 ×20") and screen.contains("71 of 80")
}

test "Alt-Esc, or an Esc that's held, closes the planner and keeps the plan" {
  (key, presses) = each((esc, 60), (alt_esc, 1))
  Stdin.after(1s, "\rp>\x1b[C")
  for press in 0..presses { Stdin.after(2s + 1s * press / 30, key) }
  screen = screen_at(5s)
  expect screen.contains("PAUSED 0:00") and screen.contains("1 planned, next at 1:00 →1")
}

// The screen is drawn again by a timer, since no key comes.
test "Ctrl-C works at once on the closing screen, which lists its other keys after a second" {
  Stdin.after(1s, "\rq")
  time = each(1100ms, 2100ms)
  screen = screen_at(time)
  expect screen.contains("CALLED OFF") and screen.contains("q quit") == (time > 2s)
}

test "Ctrl-C isn't a success" {
  run_as_written()
  Stdin.after(1s, "\x03")
  expect main() == 130
}

test "the terminal is put back after SIGTERM" {
  run_as_written()  // If the signal were lost, the program would rightly keep running.
  Signals.after(1s, :term)
  _ = main()
  expect Terminal.mode is :normal and Signals.exit_signal == :term
}

test "it says so if there's no terminal" {
  Terminal.attached = false
  expect main() == 1 and Log.lines.any(line => line.contains("can't use the terminal"))
}
