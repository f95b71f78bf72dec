// Keeps a key that was meant for the flight, or that's still down, from dismissing the closing
// screen. A terminal doesn't say when a key is let go, so that's told from when its presses come.
import extra/tui { Key }

// A key that's held starts to repeat within this long.
const reaction_time = 1s

// A press that comes this soon after another of the same key is a repeat.
const repeat_time = 200ms

// Keys wait while a frame is drawn, which is slow after a long flight. So a press may have come at
// any time since the game last looked for keys, and it counts only if a wait was over even then.
pub type KeyGuard {
  now: Duration,  // when the game looked for keys, from the start of the program
  last_look: Duration,
  reaction_end: Duration,
  repeat_ends: Map<Key, Duration> = Map(),
}

// For a closing screen that has just come up.
pub fn KeyGuard.new(now: Duration) -> KeyGuard {
  KeyGuard { now, last_look: now, reaction_end: now + reaction_time }
}

// A second call with the same time changes nothing.
pub fn KeyGuard.look(edit self, now: Duration) {
  if now > @now { (@last_look, @now) = (@now, now) }
}

// When the next wait ends. The game has to look then, or it would ignore the press that follows.
pub fn KeyGuard.next_look(self) -> Duration? {
  (@repeat_ends.values() + [@reaction_end]).filter(end => end > @now).min()
}

pub fn KeyGuard.is_reaction_over(self) -> Bool { @now >= @reaction_end }

// Notes a press, and returns whether to act on it.
pub fn KeyGuard.press(edit self, key: Key) -> Bool {
  is_repeat = @repeat_ends.get(key) is some(end) and @last_look < end
  @repeat_ends[key] = @now + repeat_time
  @last_look >= @reaction_end and not is_repeat
}
