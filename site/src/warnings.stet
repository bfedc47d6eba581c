// What the player is told of a coming fall: a warning for each building, their count, and the
// chapel's notice.
import ./rules/game { Game, moving_price }
import ./rules/village { Building }
import ./rules/weather { season_count }

const chapel_doomed = "The chapel falls when this season ends. It can't be moved."

pub fn warnings(game: Game) -> List<Text> {
  // While the game is on, each building on a crack has its warning, and there are no others.
  claim every plot, building in game.village.buildings {
    if game.ending() is none and game.cliff.is_cracked(plot) {
      result.has(warning_about(building, game.coins))
    }
  }

  claim result.size
    == if game.ending() is none {
      game.village.buildings.count((plot, _) => game.cliff.is_cracked(plot))
    } else {
      0
    }

  // A move is offered just when the village can pay for one, and never for the chapel.
  claim every warning in result {
    warning.ends_with("unless you move it.") == (game.coins >= 8 and warning != chapel_doomed)
  }

  claim if game.ending() is none and game.is_chapel_on_crack() { result.has(chapel_doomed) }

  game.falling().map(building => warning_about(building, game.coins))
}

fn warning_about(building: Building, coins: Int) -> Text {
  // `warnings` says as much, but its proof is much quicker with this.
  claim result.ends_with("unless you move it.") == (coins >= 8 and result != chapel_doomed)

  if building == :chapel { return chapel_doomed }
  fate = "{building.title()} falls when this season ends"
  if coins >= moving_price { return "{fate}, unless you move it." }
  "{fate}. Moving it costs {moving_price} coins, and the village has {coins}."
}

// The warnings in a few words, or none if nothing will fall.
pub fn toll(game: Game) -> Text? {
  spec falling = game.village.buildings.count((plot, _) => game.cliff.is_cracked(plot))
  claim (result is none) == (falling == 0 or game.ending() is not none)
  claim if result is some(words) {
    words == "{falling.with_noun("building", "buildings")} will fall"
  }

  threats = game.falling().size
  if threats == 0 { return none }
  "{threats.with_noun("building", "buildings")} will fall"
}

// Whether this season's storm will crack the chapel's plot. The last storm's cracks don't count.
pub fn is_chapel_at_risk(game: Game) -> Bool {
  next = game.after(:end_season) else return false
  next.season != season_count and next.is_chapel_on_crack()
}

// A crack dooms the chapel, so the player hears of it a season sooner.
pub fn notice(game: Game) -> Text? {
  claim (result is not none)
    == (game.season < 23
      and game.after(:end_season) is some(next)
      and any plot, building in next.village.buildings {
        building == :chapel and next.cliff.is_cracked(plot)
      })

  // Whoever ends a season with no notice hasn't doomed the chapel to fall in the next.
  claim if result is none and game.after(:end_season) is some(next) {
    if next.after(:end_season) is some(later) { later.ending() != :chapel_fallen }
  }

  if not is_chapel_at_risk(game) { return none }
  "This season's storm will crack the ground under the chapel."
}
