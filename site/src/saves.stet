// What the browser keeps. Only a game's moves are saved, and the game is worked out from them, so
// nothing that's in the browser's storage can break a rule.
import json { Json }
import storage
import ./rules/bests { Bests, score_of }
import ./rules/coasts { Coast }
import ./rules/game { Move, replay }

data Saved is Json { moves: List<Move> = [] }

// Each coast has a slot of its own, so that neither a damaged save nor a tab that's still running
// the version with one coast can touch another's game. That version's slot was "village".
live fossil_cliffs = storage.slot("village", Saved {})
live chapel_bay = storage.slot("village.chapel_bay", Saved {})
live turning_sands = storage.slot("village.turning_sands", Saved {})
live wreckers_cove = storage.slot("village.wreckers_cove", Saved {})

live choice = storage.slot("coast", Coast.fossil_cliffs)
live results = storage.slot("bests", Bests())

pub live chosen = @choice.value
pub live bests = @results.value

// The games that stand as won.
live wins = Coast.all.filter_map(coast => (coast, try score_of(replay(moves_on(coast), coast))))

// The version with one coast saved its wins without counting them.
task count_saved_wins {
  restart on @wins

  count_wins()
}

// A save that failed is tried again, since New game may have made room for it.
fn count_wins() {
  won = copy @wins
  if won.is_empty() and not @results.has_failed { return }
  @results.change(best => for (coast, score) in won { best.record(coast, score) })
}

pub fn moves_on(coast: Coast) -> List<Move> {
  match coast {
    :fossil_cliffs => @fossil_cliffs.value.moves
    :chapel_bay => @chapel_bay.value.moves
    :turning_sands => @turning_sands.value.moves
    :wreckers_cove => @wreckers_cove.value.moves
  }
}

// A tab that was frozen has missed what other tabs saved.
fn catch_up() {
  @choice.read_again()
  @results.read_again()
  @fossil_cliffs.read_again()
  @chapel_bay.read_again()
  @turning_sands.read_again()
  @wreckers_cove.read_again()
}

pub fn choose(coast: Coast) {
  catch_up()
  @choice.set(coast)
}

// Every change to a game goes through here. If the tab was out of date, its player chose for a game
// that's gone, or that's on another coast. Then this only catches up, and returns false.
pub fn change_moves<E>(make_change: pure fn(edit List<Move>) fails E) -> Bool fails E {
  coast = @chosen
  seen = moves_on(coast)
  catch_up()
  if @chosen != coast { return false }
  is_made = match coast {
    :fossil_cliffs => @fossil_cliffs.change(saved => saved.change_if(seen, make_change))
    :chapel_bay => @chapel_bay.change(saved => saved.change_if(seen, make_change))
    :turning_sands => @turning_sands.change(saved => saved.change_if(seen, make_change))
    :wreckers_cove => @wreckers_cove.change(saved => saved.change_if(seen, make_change))
  }

  count_wins()
  is_made
}

fn Saved.change_if<E>(
  edit self,
  seen: [Move],
  make_change: pure fn(edit List<Move>) fails E,
) -> Bool fails E {
  if @moves != seen { return false }
  make_change(edit @moves)
  true
}
