// Taking moves back. A game is saved as its moves, so undoing one is dropping it from that list.
import ./coasts { Coast }
import ./game { Move, replay }

pub fn can_take_back(moves: [Move]) -> Bool { moves.last() is some(move) and move != :end_season }

// Whether the date, the sand, the cliff and its toll are the same after both lists of moves.
spec fn leave_the_same_sea(coast: Coast, moves: [Move], fewer: [Move]) -> Bool {
  if replay(moves, coast) returns before {
    if replay(fewer, coast) returns after {
      after.season == before.season
        and after.shore == before.shore
        and after.cliff == before.cliff
        and after.homes_lost == before.homes_lost
    }
  }
}

pub fn take_back(edit moves: List<Move>) {
  // The last move goes, unless it ended a season.
  claim if (old moves).last() is none | some(:end_season) {
    moves == old moves
  } else {
    moves == (old moves)[..old moves.size - 1]
  }

  // So nobody can turn the sea back, on any coast.
  claim every coast: Coast { leave_the_same_sea(coast, old moves, moves) }

  if not can_take_back(moves) { return }
  _ = moves.pop()
  prove every coast: Coast { leave_the_same_sea(coast, old moves, moves) } by {
    // The two replays go the same way until the last move.
    prove every done in 0..old moves.size {
      if replay.given(old moves, coast).reaches(done) {
        identical(
          replay.given(moves, coast).after(done).game,
          replay.given(old moves, coast).after(done).game,
        )
      }
    }
  }
}
