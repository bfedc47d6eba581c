// The game that's being played, which is the one on the chosen coast.
import ./rules/game { Game, Move, replay }
import ./rules/history
import ./saves { change_moves }

const passage_ms = 2600.0

pub type OutOfDate {}

live moves = saves.moves_on(saves.chosen)

pub live game = replay(@moves, coast: saves.chosen)

// While a season is being played out, these are the game as it was, and how far that has got.
pub var passing: Game? = none
pub var progress = 0.0

// A storm doesn't follow the player to another coast.
task leave_the_storm {
  restart on saves.chosen

  @passing = none
}

// The figures on the page wait for the picture to catch up.
pub live shown = @passing else @game

// The game as it stood just before the latest season ended.
pub live last_season = if @moves.find_last_where(move => move == :end_season) is some(end) {
  replay(@moves[..end], coast: saves.chosen)
} else {
  none
}

pub live has_begun = not @moves.is_empty()

// A season that has ended can't be taken back.
pub live can_undo = history.can_take_back(@moves)

// Fails with a Refusal if the move isn't allowed, and with OutOfDate if the game has moved on.
pub fn play(move: Move) {
  coast = saves.chosen
  is_made = change_moves(moves => {
    var latest = replay(moves, coast: coast)
    latest.play(move)
    moves.push(move)
  })

  if not is_made { fail OutOfDate {} }

  // Whoever builds during a storm has seen enough of it.
  @passing = none
}

// The season is saved at once, and then played out. Meanwhile a second call is ignored, since a
// double click would otherwise spend the turn that a warning is for.
pub action pass_season() {
  skip if running

  before = @game
  play(:end_season) catch _ { return }
  if is_motion_reduced() { return await sleep(600ms) }

  @passing = before
  @progress = 0.0
  started = await Window.next_frame()
  while @passing is not none and @progress < 1.0 {
    now = await Window.next_frame()
    @progress = min((now - started) / passage_ms, 1.0)
  }

  @passing = none
}

pub fn is_motion_reduced() -> Bool { Window.matches_media("(prefers-reduced-motion: reduce)") }

pub fn start_again() {
  @passing = none
  _ = change_moves(moves => moves.clear())
}

pub fn undo() { _ = change_moves(moves => history.take_back(edit moves)) }
