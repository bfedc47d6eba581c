// How far one press of Wait out the year goes.
import ./bulletin
import ./rules/game { Game }
import ./rules/weather { quarter_of }

// Whether the player has to see this season before it ends.
fn has_warning(game: Game) -> Bool {
  not bulletin.warnings(game).is_empty() or bulletin.notice(game) is not none
}

// The seasons that a press ends, each as the game stands before it does. The first is always tried,
// as End season would try it, since the player has seen its warnings.
pub fn seasons_to_end(game: Game) -> List<Game> {
  var seasons: List<Game> = [game]
  while seasons[seasons.size - 1].after(:end_season) is some(next) {
    if quarter_of(next.season) == :spring or next.ending() is not none or has_warning(next) {
      break
    }

    seasons.push(next)
  }

  seasons
}
