// Plays out the storms of the seasons that the last press ended. Those are already saved, so this
// only decides what's on show meanwhile.
import ./last_press
import ./picture/passage { Passage }
import ./rules/game { Game }
import ./session

// It takes this long, however many seasons there are.
const duration_ms = 2600.0

// How much has been played, from 0 to 1. It rests at 1, which is past the last season.
var share_played = 1.0

live seasons_played = @share_played * F64(last_press.seasons.size)
live index = @seasons_played.floor().to_int_clamped(0, last_press.seasons.size)

// The game before the season that's being played out, or none if none is.
pub live passing: Game? = last_press.seasons.get(@index)

live outcome: Game = last_press.seasons.get(@index + 1) else session.game

pub live passage = @passing.map(before => Passage {
  before,
  after: @outcome,
  progress: @seasons_played - F64(@index),
})

// The figures on the page wait for the picture to catch up.
pub live shown = @passing else session.game

// Returns when the last season has been played out, or at the first frame after `cut_short`.
pub fn play_out() {
  @share_played = 0.0
  started = await Window.next_frame()
  while @passing is not none {
    now = await Window.next_frame()

    // It never goes back, or this would undo a `cut_short` that came while it waited.
    @share_played = ((now - started) / duration_ms).clamp(@share_played, 1.0)
  }
}

pub fn cut_short() { @share_played = 1.0 }

pub fn is_motion_reduced() -> Bool { Window.matches_media("(prefers-reduced-motion: reduce)") }
