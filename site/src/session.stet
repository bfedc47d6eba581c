// The game that's being played, which is the one on the chosen coast. A move changes it at once,
// and what's on the page can lag behind it, as playback.stet says.
import ./rules/game { Game, Move, replay }
import ./rules/history
import ./saves { change_moves }
import ./waiting

pub type OutOfDate {}
pub type Span = season | rest_of_year

live moves = saves.moves_on(saves.chosen)

pub live game = saves.game_on(saves.chosen)

// The game as it stood just before the latest season ended.
pub live last_season = if @moves.find_last_where(move => move == :end_season) is some(end) {
  replay(@moves[..end], saves.chosen)
} else {
  none
}

pub live has_begun = not @moves.is_empty()

// A season that has ended can't be taken back.
pub live can_undo = history.can_take_back(@moves)

// Fails with a Refusal if the move isn't allowed, and with OutOfDate if the game has moved on.
pub fn play(move: Move) { play_all([move]) }

// Returns the game as it stood before each season that was ended, and fails as `play` does.
pub fn end_seasons(span: Span) -> List<Game> {
  seasons: List<Game> = match span {
    :season => [@game]
    :rest_of_year => waiting.seasons_to_end(@game)
  }

  play_all(List.filled(seasons.size, Move.end_season))
  seasons
}

// The moves are saved together, so neither a reload nor another tab can come between them.
fn play_all(new_moves: [Move]) {
  is_made = change_moves(moves => {
    var latest = copy @game
    for move in new_moves { latest.play(move) }
    moves.extend(new_moves)
  })

  if not is_made { fail OutOfDate {} }
}

pub fn start_again() { _ = change_moves(moves => moves.clear()) }

pub fn undo() { _ = change_moves(moves => history.take_back(edit moves)) }
