// What counts as one press. A season's end can bring a new warning, and a second press that wasn't
// meant would spend the turn that the warning is for. Each way of pressing twice has its guard:
//
// - Two presses in quick succession, by any buttons, keys or taps: `pass` ignores the second.
// - A double click that's slower than that: `is_first_click`, on both buttons.
// - E or W held down: `is_first_stroke`, on the shortcuts.
// - Enter or Space held down on a button: Stet itself presses it only once.
//
// The coast uses the two tests as well, or a second press would take down the barrier that the
// first had built.
import ./last_press
import ./playback
import ./session { OutOfDate, Span }

// A press that has no storm to show still takes this long, which outlasts most double clicks.
const pause = 600ms

// A double click is one press, however slow the player's system lets one be.
pub fn is_first_click(event: PointerEvent) -> Bool { event.click_count <= 1 }

pub fn is_first_stroke(event: KeyEvent) -> Bool { not event.repeat }

// Ends the seasons, and hears no other press until they've been played out or the pause is over.
pub action pass(span: Span) {
  skip if running

  seasons = session.end_seasons(span) catch failure {
    // Catching up with another tab can bring a new warning, just as ending a season can.
    if failure is OutOfDate(_) { await sleep(pause) }
    return
  }

  last_press.remember(span, seasons)
  if playback.is_motion_reduced() { await sleep(pause) } else { await playback.play_out() }
}
