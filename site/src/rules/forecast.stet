// What the end of the season holds for each stretch. It comes from playing that season on a copy of
// the game, so it can't disagree with what then happens.
import ./cliff { wide_beach }
import ./game { Game }
import ./grid { Stretch, row_count, stretch_count }

pub table Fate  | title: Str {
  falls_and_cut | "Falls + cut"
  falls         | "Falls"
  cut           | "Will be cut"
  bedrock       | "Bedrock"
  shielded      | "Shielded"
  spared        | "Spared"
}

pub fn Fate.is_cut(self) -> Bool { self is :cut | :falls_and_cut }

// `sand` is the loads that the beach will have when the storm comes.
pub data Prospect { sand: Int, fate: Fate }

// What each word of a forecast promises, of a season that turns `game` into `next`.
spec fn Prospect.comes_true(self, game: Game, next: Game, stretch: Stretch) -> Bool {
  has_rows_left = game.cliff.edges[stretch] < row_count
  does_fall = next.cliff.edges[stretch] > game.cliff.edges[stretch]
  is_cut = next.cliff.cracks[stretch]
  @sand == next.shore.beaches[stretch] and @fate.is_cut() == is_cut and match @fate {
    :falls_and_cut | :falls => does_fall and is_cut == (@fate == :falls_and_cut)
    :cut => not does_fall and is_cut
    :bedrock => not has_rows_left
    :shielded => has_rows_left and not does_fall and not is_cut and @sand >= 4
    :spared => has_rows_left and not does_fall and not is_cut and @sand < 4
  }
}

// One prospect for each stretch, or none at all if the game is over.
pub fn forecast(game: Game) -> List<Prospect> {
  claim result.size == if game.ending() is none { stretch_count } else { 0 }
  claim if game.after(:end_season) is some(next) {
    every stretch in 0..stretch_count { result[stretch].comes_true(game, next, stretch) }
  }

  next = game.after(:end_season) else return []
  List.filled_by(stretch_count, stretch => Prospect {
    sand: next.shore.beaches[stretch],
    fate: fate_of(game, next, stretch),
  })
}

fn fate_of(game: Game, next: Game, stretch: Stretch) -> Fate {
  match (game.cliff.cracks[stretch], next.cliff.cracks[stretch]) {
    (true, true) => :falls_and_cut
    (true, false) => :falls
    (false, true) => :cut
    _ if next.cliff.edges[stretch] == row_count => :bedrock
    else => if next.shore.beaches[stretch] >= wide_beach { :shielded } else { :spared }
  }
}
