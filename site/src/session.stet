// The game that's being played. Only its moves are saved, and the game is worked out from them, so
// nothing that's in the browser's storage can break a rule.
import json { Json }
import storage
import ./rules/game { Game, Move, replay }
import ./rules/history

const passage_ms = 2600.0

data Saved is Json { moves: List<Move> = [] }

pub type OutOfDate {}

live saved = storage.slot("village", Saved {})

pub live game = replay(@saved.value.moves)

// While a season is being played out, these are the game as it was, and how far that has got.
pub var passing: Game? = none
pub var progress = 0.0

// The figures on the page wait for the picture to catch up.
pub live shown = @passing else @game

// The game as it stood just before the latest season ended.
pub live last_season = if @saved.value.moves.find_last_where(move => move == :end_season)
    is some(end) {
  replay(@saved.value.moves[..end])
} else {
  none
}

pub live has_begun = not @saved.value.moves.is_empty()

// A season that has ended can't be taken back.
pub live can_undo = history.can_take_back(@saved.value.moves)

// Every change goes through here. A tab that was frozen has missed what other tabs saved, so its
// player chose for a game that's gone. Then this only catches up, and returns false.
fn change_moves<E>(make_change: pure fn(edit List<Move>) fails E) -> Bool fails E {
  seen = copy @saved.value.moves
  @saved.change(saved => {
    if saved.moves != seen { return false }
    make_change(edit saved.moves)
    true
  })
}

// Fails with a Refusal if the move isn't allowed, and with OutOfDate if the game has moved on.
pub fn play(move: Move) {
  is_made = change_moves(moves => {
    var latest = replay(moves)
    latest.play(move)
    moves.push(move)
  })

  if not is_made { fail OutOfDate {} }

  // Whoever builds during a storm has seen enough of it.
  @passing = none
}

// The season is saved at once, and then played out. Meanwhile a second call is ignored, since a
// double click would otherwise spend the turn that a warning is for.
pub action pass_season() {
  skip if running

  before = @game
  play(:end_season) catch _ { return }
  if is_motion_reduced() { return await sleep(600ms) }

  @passing = before
  @progress = 0.0
  started = await Window.next_frame()
  while @passing is not none and @progress < 1.0 {
    now = await Window.next_frame()
    @progress = min((now - started) / passage_ms, 1.0)
  }

  @passing = none
}

pub fn is_motion_reduced() -> Bool { Window.matches_media("(prefers-reduced-motion: reduce)") }

pub fn start_again() {
  @passing = none
  _ = change_moves(moves => moves.clear())
}

pub fn undo() { _ = change_moves(moves => history.take_back(edit moves)) }
