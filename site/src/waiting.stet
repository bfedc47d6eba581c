// How far one press of Wait out the year goes.
import ./rules/game { Game }
import ./rules/weather { quarter_of }
import ./warnings

// Whether the player has to see this season before it ends.
fn has_warning(game: Game) -> Bool {
  spec is_threatened = any plot, _ in game.village.buildings { game.cliff.is_cracked(plot) }
  claim if game.ending() is none {
    result == (is_threatened or warnings.notice(game) is not none)
  }

  not game.falling().is_empty() or warnings.is_chapel_at_risk(game)
}

// The seasons that a press ends, each as the game stands before it does. The first is always tried,
// as End season would try it, since the player has seen its warnings.
pub fn seasons_to_end(game: Game) -> List<Game> {
  // Each season is just as End season would have left it, and can be ended in its turn.
  claim result.size >= 1 and identical(result[0], game)
  claim every i in 1..result.size {
    identical(result[i - 1].after(:end_season), some(result[i])) and result[i].ending() is none
  }

  // No season that has a warning is ended unseen.
  claim every i in 1..result.size { not has_warning(result[i]) }

  // A press never goes past the next spring, and stops short only for an ending or a warning.
  claim game.season % 4 + result.size <= 4
  claim if result[result.size - 1].after(:end_season) is some(end) {
    end.season == game.season + result.size
      and (end.season % 4 == 0 or end.ending() is not none or has_warning(end))
  }

  // Whoever waits loses no building but those that they were warned of as they pressed.
  claim if result[result.size - 1].after(:end_season) is some(end) {
    every plot, building in game.village.buildings {
      game.cliff.is_cracked(plot) or end.village.buildings.get(plot) == building
    }
  }

  // Nor is their chapel doomed, unless they pressed under its notice.
  claim if result[result.size - 1].after(:end_season) is some(end) {
    if end.is_chapel_on_crack() and end.season < 24 { warnings.notice(game) is not none }
  }

  var seasons: List<Game> = [game]
  while seasons[seasons.size - 1].after(:end_season) is some(next) {
    if quarter_of(next.season) == :spring or next.ending() is not none or has_warning(next) {
      break
    }

    seasons.push(next)
  }

  seasons
}
