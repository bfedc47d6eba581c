// What the coastguard has to say: warnings, advice, and the news of the last season.
import ./rules/game { Game, homes_wanted, moving_price }
import ./rules/grid { stretch_count, stretch_name }
import ./rules/skeleton { Bone, buried_in }
import ./rules/village { Building }
import ./rules/weather { season_count, weather_in }

const chapel_doomed = "The chapel falls when this season ends. It can't be moved."

pub fn warnings(game: Game) -> List<Text> {
  // While the game is on, each building on a crack has its warning, and there are no others.
  claim every plot, building in game.village.buildings {
    if game.ending() is none and game.cliff.is_cracked(plot) {
      result.has(warning_about(building, game.coins))
    }
  }

  claim result.size
    == if game.ending() is none {
      game.village.buildings.count((plot, _) => game.cliff.is_cracked(plot))
    } else {
      0
    }

  // A move is offered just when the village can pay for one, and never for the chapel.
  claim every warning in result {
    warning.ends_with("unless you move it.") == (game.coins >= 8 and warning != chapel_doomed)
  }

  claim if game.ending() is none and game.is_chapel_on_crack() { result.has(chapel_doomed) }

  game.falling().map(building => warning_about(building, game.coins))
}

fn warning_about(building: Building, coins: Int) -> Text {
  // `warnings` says as much, but its proof is much quicker with this.
  claim result.ends_with("unless you move it.") == (coins >= 8 and result != chapel_doomed)

  if building == :chapel { return chapel_doomed }
  fate = "{building.title()} falls when this season ends"
  if coins >= moving_price { return "{fate}, unless you move it." }
  "{fate}. Moving it costs {moving_price} coins, and the village has {coins}."
}

// The warnings in a few words, or none if nothing will fall.
pub fn toll(game: Game) -> Text? {
  spec falling = game.village.buildings.count((plot, _) => game.cliff.is_cracked(plot))
  claim (result is none) == (falling == 0 or game.ending() is not none)
  claim if result is some(words) {
    words == "{falling.with_noun("building", "buildings")} will fall"
  }

  threats = game.falling().size
  if threats == 0 { return none }
  "{threats.with_noun("building", "buildings")} will fall"
}

// Whether this season's storm will crack the chapel's plot. The last storm's cracks don't count.
pub fn is_chapel_at_risk(game: Game) -> Bool {
  next = game.after(:end_season) else return false
  next.season != season_count and next.is_chapel_on_crack()
}

// A crack dooms the chapel, so the player hears of it a season sooner.
pub fn notice(game: Game) -> Text? {
  claim (result is not none)
    == (game.season < 23
      and game.after(:end_season) is some(next)
      and any plot, building in next.village.buildings {
        building == :chapel and next.cliff.is_cracked(plot)
      })

  // Whoever ends a season with no notice hasn't doomed the chapel to fall in the next.
  claim if result is none and game.after(:end_season) is some(next) {
    if next.after(:end_season) is some(later) { later.ending() != :chapel_fallen }
  }

  if not is_chapel_at_risk(game) { return none }
  "This season's storm will crack the ground under the chapel."
}

const save_the_chapel = "Get more sand onto Crab Hole, or draw the storm elsewhere."
const move_to_win = "Move what's on cracked ground, and the game is won."
const move_to_save = "Move what's on cracked ground before you end the season."
const all_clear = "All is in hand. End the season when you're ready."

// The one thing that would help most just now, or none if the chapel is past saving.
pub fn advice(game: Game) -> Text? {
  // Whoever ends the season on the all-clear loses no building.
  claim if result == all_clear and game.after(:end_season) is some(next) {
    every plot, building in game.village.buildings { next.village.buildings.get(plot) == building }
  }

  // No other advice comes before a win that's there for the moving, and none is promised otherwise.
  claim (result == move_to_win) == game.can_win_by_moving()

  // Next comes the chapel, for as long as it can be saved.
  claim (result == save_the_chapel) == (notice(game) is not none and not game.can_win_by_moving())
  claim (result is none) == game.is_chapel_on_crack()

  // Then comes any warning that offers a move.
  claim if warnings(game).any(warning => warning.ends_with("unless you move it.")) {
    result == move_to_save
      or game.can_win_by_moving()
      or notice(game) is not none
      or game.is_chapel_on_crack()
  }

  // Coins that could save a building are never sent elsewhere, except to save the chapel.
  claim every plot, _ in game.village.buildings {
    if game.will_fall(plot) and game.coins >= 8 and result is some(words) {
      words == move_to_save or words == move_to_win or words == save_the_chapel
    }
  }

  if game.is_chapel_on_crack() { return none }
  if game.can_win_by_moving() { return move_to_win }
  if is_chapel_at_risk(game) { return save_the_chapel }

  // Other advice would spend the coins, so it waits while those could save a building.
  is_threatened = not game.falling().is_empty()
  can_save_one = is_threatened and game.coins >= moving_price
  if not can_save_one and improvement(game) is some(words) { return words }

  // All isn't in hand while a building will fall, even if no move can be paid for. The owner has
  // settled that the advice is then still to move it.
  if is_threatened { move_to_save } else { all_clear }
}

// What the village lacks most, on its way to a win.
fn improvement(game: Game) -> Text? {
  if not game.village.has_museum() {
    return "Build a museum, well back from the brink, to take in the bones."
  }

  reach = game.village.reach()
  if game.collection.waiting(game.cliff).first_where(bone => not reach[bone.stretch])
      is some(bone) {
    return "Nobody can reach the {bone.title}. Build steps at or beside {stretch_name(bone.stretch)}."
  }

  if steering_advice(game) is some(words) { return words }
  if game.trade().beds < game.trade().interested() {
    return "Visitors are being turned away. A cottage by the brink sleeps four."
  }

  if game.village.homes() < homes_wanted {
    return "A town worth staying in needs {homes_wanted} homes. Save up for cottages."
  }

  none
}

// Points out a storm that will be wasted, in part or in whole, while there are still bones to cut
// to.
fn steering_advice(game: Game) -> Text? {
  next = try game.after(:end_season)
  if Bone.all.all(bone => bone.is_found(next.cliff)) { return none }

  for stretch in 0..stretch_count {
    if next.cliff.cracks[stretch] and buried_in(next.cliff, stretch) == 0 {
      return "The storm will cut {stretch_name(stretch)} and find no bone. Steer it with barriers."
    }
  }

  has_force_left = next.cliff.cracks.count(is_cut => is_cut) < weather_in(game.season).force
  has_bones_left =
    Bone.all.any(bone => not bone.is_found(next.cliff) and not next.cliff.cracks[bone.stretch])
  if not (has_force_left and has_bones_left) { return none }
  "The storm has force to spare. Put a barrier just {game.heading().opposite().name} of some buried bones."
}

// What happened in the season that began as `before`, with the worst first.
pub fn news(before: Game) -> List<Text> {
  after = before.after(:end_season) else return []
  var lines =
    before.village.threatened(before.cliff).map(building => "{building.title()} fell into the sea.")

  lost_steps = places(
    List.filled_by(stretch_count, it => before.village.steps[it] and not after.village.steps[it])
  )
  if not lost_steps.is_empty() { lines.push("The steps fell at {lost_steps}.") }

  found = Bone.all.filter(bone => bone.is_found(after.cliff) and not bone.is_found(before.cliff))
  if not found.is_empty() {
    lines.push("Uncovered: the {in_words(found.map(bone => bone.title))}.")
  }

  shelved = after.collection.bones().size - before.collection.bones().size
  if shelved > 0 {
    lines.push("The museum took in {shelved.with_noun("bone", "bones")}.")
  }

  cut = places(after.cliff.cracks)
  if not cut.is_empty() { lines.push("The storm cracked {cut}.") }

  lines + ["Visitors spent {(after.coins - before.coins).with_noun("coin", "coins")}."]
}

fn places(marks: [Bool]) -> Text {
  var names = List<Text>()
  for stretch in 0..stretch_count {
    if marks[stretch] { names.push(stretch_name(stretch)) }
  }

  in_words(names)
}

fn in_words(items: [Text]) -> Text {
  if items.size < 2 { return items.join("") }
  "{items[..items.size - 1].join(", ")} and {items[items.size - 1]}"
}
