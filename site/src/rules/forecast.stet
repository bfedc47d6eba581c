// What the end of the season holds for each stretch. It comes from playing that season on a copy of
// the game, so it can't disagree with what then happens.
import ./cliff { wide_beach }
import ./game { Game }
import ./grid { Stretch, row_count, stretch_count }

pub table Fate  | title: Str {
  falls_and_cut | "Falls + cut"
  falls         | "Falls"
  cut           | "Will be cut"
  bedrock       | "Bedrock"
  shielded      | "Shielded"
  spared        | "Spared"
}

pub fn Fate.is_cut(self) -> Bool { self is :cut | :falls_and_cut }

// `sand` is the loads that the beach will have when the storm comes.
pub data Prospect { sand: Int, fate: Fate }

// One prospect for each stretch, or none at all if the game is over.
pub fn forecast(game: Game) -> List<Prospect> {
  next = game.after(:end_season) else return []
  List.filled_by(stretch_count, stretch => Prospect {
    sand: next.shore.beaches[stretch],
    fate: fate_of(game, next, stretch),
  })
}

fn fate_of(game: Game, next: Game, stretch: Stretch) -> Fate {
  match (game.cliff.cracks[stretch], next.cliff.cracks[stretch]) {
    (true, true) => :falls_and_cut
    (true, false) => :falls
    (false, true) => :cut
    _ if next.cliff.edges[stretch] == row_count => :bedrock
    else => if next.shore.beaches[stretch] >= wide_beach { :shielded } else { :spared }
  }
}
