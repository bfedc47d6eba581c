// What the player should do next.
import ./rules/game { Game, homes_wanted, moving_price }
import ./rules/grid { stretch_count, stretch_name }
import ./rules/skeleton { Bone, buried_in }
import ./rules/weather { weather_in }
import ./warnings { is_chapel_at_risk, notice, warnings }

const save_the_chapel = "Get more sand onto Crab Hole, or draw the storm elsewhere."
const move_to_win = "Move what's on cracked ground, and the game is won."
const move_to_save = "Move what's on cracked ground before you end the season."
const all_clear = "All is in hand. End the season when you're ready."

// The one thing that would help most just now, or none if the chapel is past saving.
pub fn advice(game: Game) -> Text? {
  // Whoever ends the season on the all-clear loses no building.
  claim if result == all_clear and game.after(:end_season) is some(next) {
    every plot, building in game.village.buildings { next.village.buildings.get(plot) == building }
  }

  // No other advice comes before a win that's there for the moving, and none is promised otherwise.
  claim (result == move_to_win) == game.can_win_by_moving()

  // Next comes the chapel, for as long as it can be saved.
  claim (result == save_the_chapel) == (notice(game) is not none and not game.can_win_by_moving())
  claim (result is none) == game.is_chapel_on_crack()

  // Then comes any warning that offers a move.
  claim if warnings(game).any(warning => warning.ends_with("unless you move it.")) {
    result == move_to_save
      or game.can_win_by_moving()
      or notice(game) is not none
      or game.is_chapel_on_crack()
  }

  // Coins that could save a building are never sent elsewhere, except to save the chapel.
  claim every plot, _ in game.village.buildings {
    if game.will_fall(plot) and game.coins >= 8 and result is some(words) {
      words == move_to_save or words == move_to_win or words == save_the_chapel
    }
  }

  if game.is_chapel_on_crack() { return none }
  if game.can_win_by_moving() { return move_to_win }
  if is_chapel_at_risk(game) { return save_the_chapel }

  // Other advice would spend the coins, so it waits while those could save a building.
  is_threatened = not game.falling().is_empty()
  can_save_one = is_threatened and game.coins >= moving_price
  if not can_save_one and improvement(game) is some(words) { return words }

  // All isn't in hand while a building will fall, even if no move can be paid for. The owner has
  // settled that the advice is then still to move it.
  if is_threatened { move_to_save } else { all_clear }
}

// What the village lacks most, on its way to a win.
fn improvement(game: Game) -> Text? {
  if not game.village.has_museum() {
    return "Build a museum, well back from the brink, to take in the bones."
  }

  reach = game.village.reach()
  if game.collection.waiting(game.cliff).first_where(bone => not reach[bone.stretch])
      is some(bone) {
    return "Nobody can reach the {bone.title}. Build steps at or beside {stretch_name(bone.stretch)}."
  }

  if steering_advice(game) is some(words) { return words }
  if game.trade().beds < game.trade().interested() {
    return "Visitors are being turned away. A cottage by the brink sleeps four."
  }

  if game.village.homes() < homes_wanted {
    return "A town worth staying in needs {homes_wanted} homes. Save up for cottages."
  }

  none
}

// Points out a storm that will be wasted, in part or in whole, while there are still bones to cut
// to.
fn steering_advice(game: Game) -> Text? {
  next = try game.after(:end_season)
  if Bone.all.all(bone => bone.is_found(next.cliff)) { return none }

  for stretch in 0..stretch_count {
    if next.cliff.cracks[stretch] and buried_in(next.cliff, stretch) == 0 {
      return "The storm will cut {stretch_name(stretch)} and find no bone. Steer it with barriers."
    }
  }

  has_force_left = next.cliff.cracks.count(is_cut => is_cut) < weather_in(game.season).force
  has_bones_left =
    Bone.all.any(bone => not bone.is_found(next.cliff) and not next.cliff.cracks[bone.stretch])
  if not (has_force_left and has_bones_left) { return none }
  "The storm has force to spare. Put a barrier just {game.heading().opposite().name} of some buried bones."
}
