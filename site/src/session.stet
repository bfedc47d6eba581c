// The game that's being played. Only its moves are saved, and the game is worked out from them, so
// nothing that's in the browser's storage can break a rule.
import json { Json }
import storage
import ./rules/game { Move, replay }

data Saved is Json { moves: List<Move> = [] }

live saved = storage.slot("village", Saved {})

pub live game = replay(@saved.value.moves)

// The game as it stood just before the latest season ended.
pub live last_season = if @saved.value.moves.find_last_where(move => move == :end_season) is some(end) {
  replay(@saved.value.moves[..end])
} else {
  none
}

// A season that has ended can't be taken back.
pub live can_undo = ends_with_building(@saved.value.moves)

fn ends_with_building(moves: [Move]) -> Bool { moves.last() is some(move) and move != :end_season }

// Fails with a Refusal if the move isn't allowed.
pub fn play(move: Move) {
  @saved.change(saved => {
    var latest = replay(saved.moves)
    latest.play(move)
    saved.moves.push(move)
  })
}

pub fn undo() {
  @saved.change(saved => if ends_with_building(saved.moves) { _ = saved.moves.pop() })
}
