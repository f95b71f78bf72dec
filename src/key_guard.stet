// Keeps a key that was meant for the flight, or that's still down, from dismissing the closing
// screen. A terminal doesn't say when a key is let go, so that's told from when its presses come.
import extra/tui { Key }

// A key that's held starts to repeat within this long.
const reaction_time = 1s

// A press that comes this soon after another of the same key is a repeat.
const repeat_time = 200ms

// Its times count from the start of the program.
pub type KeyGuard { shown: Duration, last_pressed: Map<Key, Duration> = Map() }

// For a closing screen that has just come up.
pub fn KeyGuard.new(now: Duration) -> KeyGuard { KeyGuard { shown: now } }

// How much longer it ignores every press, or none once that time is over.
pub fn KeyGuard.wait_left(self, now: Duration) -> Duration? {
  left = @shown + reaction_time - now
  if left >= 0s { left } else { none }
}

// Notes a press, and returns whether to act on it.
pub fn KeyGuard.press(edit self, key: Key, now: Duration) -> Bool {
  is_repeat = @last_pressed.get(key) is some(earlier) and now - earlier <= repeat_time
  @last_pressed[key] = now
  @wait_left(now) is none and not is_repeat
}
