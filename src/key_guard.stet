// Decides when Enter, Esc and q count on the closing screen, so that a key that was meant for the
// flight, or that's still down, can't dismiss it. A terminal doesn't say when a key is let go, so
// that's told from when its presses come. A press counts only once both waits below are over.
import extra/term_ui as ui
import extra/tui { Key }

// After the ending. It gives the player time to notice, and a held key time to start repeating.
const ending_wait = 1s

// After any press of the same key, even one that didn't count. A held key repeats sooner than this.
const repeat_wait = 200ms

const guarded_keys = [Key.enter, :escape, :char('q')]

pub type KeyGuard { waits: Waits? = none }  // none unless a flight is over

// Each time is from the start of the program.
type Waits {
  now: Duration,        // when the game is looking for keys
  last_look: Duration,  // when it looked before that
  ending_wait_end: Duration,
  repeat_wait_ends: Map<Key, Duration> = Map(),
}

pub data ExitKeys {
  are_offered: Bool = false,  // whether the wait after the ending is over
  pressed: Key? = none,       // one that has just been pressed, if it counts
}

pub fn KeyGuard.new() -> KeyGuard { KeyGuard {} }

// The view calls this in every pass, whatever it shows. So each ending gets waits of its own, and a
// key that's held while the closing screen is hidden is still known for one when that comes back.
// It's safe outside a handler, since a second call at the same time changes nothing.
pub fn KeyGuard.watch(edit self, is_flight_over: Bool) -> ExitKeys {
  if not is_flight_over {
    @waits = none
    return ExitKeys {}
  }

  now = ui.elapsed()
  var waits = @waits.take() else Waits { now, last_look: now, ending_wait_end: now + ending_wait }
  if now > waits.now { (waits.last_look, waits.now) = (waits.now, now) }

  var exit_keys = ExitKeys { are_offered: waits.now >= waits.ending_wait_end }
  for key in guarded_keys {
    if not ui.is_pressed(key) { continue }
    if waits.are_over_for(key) { exit_keys.pressed = key }
    waits.repeat_wait_ends[key] = waits.now + repeat_wait
  }

  // The game has to look as each wait ends, or it would ignore the press that follows.
  if waits.next_end() is some(end) { _ = ui.after("look at {end}", end - now) }
  @waits = waits
  exit_keys
}

// Keys queue up while a frame is drawn, which is slow after a long flight. So a press may have come
// at any time since the last look, and it counts only if the waits were over even then.
fn Waits.are_over_for(self, key: Key) -> Bool {
  is_repeat = @repeat_wait_ends.get(key) is some(end) and @last_look < end
  @last_look >= @ending_wait_end and not is_repeat
}

fn Waits.next_end(self) -> Duration? {
  (@repeat_wait_ends.values() + [@ending_wait_end]).filter(end => end > @now).min()
}
