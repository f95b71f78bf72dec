// Wins the first mission in the built program, PROGRAM, on a terminal of its own. It does so by
// hand, by a plan and by skips, times the keys and a skip on the longest plan, and holds q.
import exec
import net
import settings
import tasks
import extra/tui

// →9 ↓4, which docks in the first mission.
const docking_keys: Text = "\x1b[C".repeat(9) + "\x1b[B".repeat(4)

// Plays the program's output on `screen`, which is a terminal emulator, until that shows `text`.
fn wait_for(terminal: net.Conn, edit screen: tui.Pane, text: Str) {
  while not screen.frame(0).text().contains(text) {
    output = tasks.limit_waits(10s, () => terminal.next()) catch _ { none }
    _ = screen.push(output else panic("it didn't show {text}, but {screen.frame(0).text()}"))
  }
}

// Plans the whole tank as 80 burns that end three hours away, and moves the cursor among them.
fn time_longest_plan(terminal: net.Conn, edit screen: tui.Pane) {
  terminal.add(("p" + ">".repeat(100) + ">a>d".repeat(40)).bytes)
  wait_for(terminal, edit screen, "80 planned, cursor at 3:00:00 d1")

  start = Clock.monotonic()
  for _ in 0..50 {
    terminal.add(",".bytes)
    wait_for(terminal, edit screen, "AT 2:59:59")
    terminal.add(".".bytes)
    wait_for(terminal, edit screen, "AT 3:00:00")
  }

  // A key that's held repeats about every 33 ms. Each takes about 3 ms on an idle machine.
  each_key = (Clock.monotonic() - start) / 100
  if each_key > 33ms { panic("a key takes {each_key} on the longest plan") }
}

// Skips the three hours of that plan, and then nine times as much again.
fn time_longest_skips(terminal: net.Conn, edit screen: tui.Pane) {
  var skipping = 0s
  for skips in 1..=10 {
    start = Clock.monotonic()
    terminal.add("\r".bytes)
    wait_for(terminal, edit screen, "PAUSED  {3 * skips}:00:00")
    skipping += Clock.monotonic() - start

    terminal.add(">".repeat(180).bytes)
    wait_for(terminal, edit screen, "AT {3 * skips + 3}:00:00")
  }

  // Each takes a few milliseconds on an idle machine.
  if skipping / 10 > 100ms { panic("a skip of three hours takes {skipping / 10}") }
}

// Gives up by a q that's held for two seconds. If that quit too, r wouldn't start the mission
// again.
fn hold_q(terminal: net.Conn, edit screen: tui.Pane) {
  for _ in 0..60 {
    terminal.add("q".bytes)
    _ = tasks.sleep(33ms)
  }

  wait_for(terminal, edit screen, "CALLED OFF")
  terminal.add("r".bytes)
  wait_for(terminal, edit screen, "PAUSED  0:00")
}

fn main() {
  program = settings.program("PROGRAM") else panic("PROGRAM isn't set")
  options = exec.Start {
    input: :terminal,
    output: :terminal,
    rows: 24,
    columns: 80,
    input_permit: exec.any_input(),
  }

  :started(child) = exec.start(program, options) else panic("it didn't start")
  terminal = Exec.stream(child, :input) else panic("it has no terminal")
  var screen = tui.Pane.new(80, 24, 0)
  wait_for(terminal, edit screen, "Choose a mission")
  terminal.add("\r".bytes)
  wait_for(terminal, edit screen, "PAUSED")
  terminal.add(docking_keys.bytes)
  wait_for(terminal, edit screen, "You dock in 5:54")
  terminal.add("+++ ".bytes)
  wait_for(terminal, edit screen, "DOCKED")
  wait_for(terminal, edit screen, "13 of 80")
  wait_for(terminal, edit screen, "5:54")

  terminal.add("r".bytes)
  time_longest_plan(terminal, edit screen)
  time_longest_skips(terminal, edit screen)
  hold_q(terminal, edit screen)
  terminal.add(("p>" + docking_keys).bytes)
  wait_for(terminal, edit screen, "You dock in 6:54")
  terminal.add("+++ ".bytes)
  wait_for(terminal, edit screen, "DOCKED")
  wait_for(terminal, edit screen, "6:54")

  // The first Enter skips to the burn, the second to the docking, and the third comes too soon.
  terminal.add(("rp>>" + docking_keys + "\r").bytes)
  wait_for(terminal, edit screen, "PAUSED  2:00")
  terminal.add(">>>>>>\r\r".bytes)
  wait_for(terminal, edit screen, "DOCKED")
  wait_for(terminal, edit screen, "7:54")
  wait_for(terminal, edit screen, "r try again  q quit")
  terminal.add("q".bytes)

  // Read to the end, since it can't end while the terminal's buffer is full.
  while tasks.limit_waits(10s, () => terminal.next()) is not none {}
  if not exec.wait_for_end(child) is :exited(0) { panic("it didn't end cleanly") }
}
