// What the browser keeps. Only a game's moves are saved, and the game is worked out from them, so
// nothing that's in the browser's storage can break a rule.
import json { Json }
import storage
import ./rules/bests { Bests, score_of }
import ./rules/coasts { Coast }
import ./rules/game { Game, Move, replay }

data Saved is Json { moves: List<Move> = [] }

// Each coast has a slot of its own, so that neither a damaged save nor a tab that's still running
// the version with one coast can touch another's game. That version's slot was "village".
live fossil_cliffs = storage.slot("village", Saved {})
live chapel_bay = storage.slot("village.chapel_bay", Saved {})
live turning_sands = storage.slot("village.turning_sands", Saved {})
live wreckers_cove = storage.slot("village.wreckers_cove", Saved {})

live choice = storage.slot("coast", Coast.fossil_cliffs)
live results = storage.slot("bests", Bests())

pub live chosen = @choice.value
pub live bests = @results.value

// The games that stand as won.
live wins = Coast.all.filter_map(coast => (coast, try score_of(game_on(coast))))

// The version with one coast saved its wins without counting them.
task count_saved_wins {
  restart on @wins

  count_wins()
}

// A save that failed is tried again, since New game may have made room for it.
fn count_wins() {
  won = copy @wins
  if won.is_empty() and not @results.has_failed { return }
  @results.change(best => for (coast, score) in won { best.record(coast, score) })
}

pub fn game_on(coast: Coast) -> Game { replay(moves_on(coast), coast) }

// A tab that was frozen has missed what other tabs saved.
fn catch_up() {
  @choice.read_again()
  @results.read_again()
  for coast in Coast.all { _ = ask(coast, :read_again) }
}

pub fn choose(coast: Coast) {
  catch_up()
  @choice.set(coast)
}

// Every change to a game goes through here. If the tab was out of date, its player chose for a game
// that's gone, or that's on another coast. Then this only catches up, and returns false.
pub fn change_moves<E>(make_change: fn(edit List<Move>) fails E) -> Bool fails E {
  coast = @chosen
  seen = moves_on(coast)
  catch_up()
  if @chosen != coast { return false }

  var moves = moves_on(coast)
  is_up_to_date = moves == seen
  if is_up_to_date { make_change(edit moves) }
  is_made = is_up_to_date and ask(coast, :replace(seen, moves))
  count_wins()
  is_made
}

// A slot can't be put in a list or returned, so these two pick out a coast's by name: this one to
// read it, which a live value may do, and the next for all that goes to the storage.
pub fn moves_on(coast: Coast) -> List<Move> {
  match coast {
    :fossil_cliffs => @fossil_cliffs.value.moves
    :chapel_bay => @chapel_bay.value.moves
    :turning_sands => @turning_sands.value.moves
    :wreckers_cove => @wreckers_cove.value.moves
  }
}

fn ask(coast: Coast, request: Request) -> Bool {
  match coast {
    :fossil_cliffs => carry_out(@fossil_cliffs, request)
    :chapel_bay => carry_out(@chapel_bay, request)
    :turning_sands => carry_out(@turning_sands, request)
    :wreckers_cove => carry_out(@wreckers_cove, request)
  }
}

type Request = read_again | replace(seen: List<Move>, moves: List<Move>)

// Returns false if another tab has just replaced the moves that were seen.
fn carry_out(slot: storage.slot<Saved>, request: Request) -> Bool {
  match request {
    :read_again => {
      slot.read_again()
      true
    }
    :replace(seen, moves) => slot.change(saved => {
      if saved.moves != seen { return false }
      saved.moves = moves
      true
    })
  }
}
