// The game that's being played, which is the one on the chosen coast.
import ./rules/game { Game, Move, replay }
import ./rules/history
import ./rules/weather { quarter_of }
import ./saves { change_moves }
import ./waiting

const passage_ms = 2600.0

// A press that has no storm to show still takes this long, which outlasts a double click.
const pause = 600ms

pub type OutOfDate {}
pub type Span = season | rest_of_year

live moves = saves.moves_on(saves.chosen)

pub live game = replay(@moves, coast: saves.chosen)

// While seasons are being played out, these are the game as it was before each, and how many of
// them have gone by.
var storms: List<Game> = []
var elapsed = 0.0

live storm_index = @elapsed.floor().to_int_clamped(0, max(@storms.size - 1, 0))

// The game before and after the season that's being played out, and how far that has got.
pub live passing: Game? = @storms.get(@storm_index)
pub live outcome: Game = @storms.get(@storm_index + 1) else @game
pub live progress = @elapsed - F64(@storm_index)

// A storm doesn't follow the player to another coast.
task leave_the_storm {
  restart on saves.chosen

  @storms = []
}

// The figures on the page wait for the picture to catch up.
pub live shown = @passing else @game

// The game as it stood just before the latest season ended.
live last_season = if @moves.find_last_where(move => move == :end_season) is some(end) {
  replay(@moves[..end], coast: saves.chosen)
} else {
  none
}

// The seasons that this tab's latest press ended, until the game has a later one or none.
var just_ended: List<Game> = []
var latest_span = Span.season

live is_press_the_latest = @just_ended.last() == @last_season

// Otherwise a new game that came to the same season would be given the old one's news.
task forget_the_press {
  restart on @is_press_the_latest

  if not @is_press_the_latest { @just_ended = [] }
}

// The seasons that the news tells of, oldest first, each as the game stood before it ended.
pub live in_the_news: List<Game> = match @last_season {
  none => []
  some(before) => if @is_press_the_latest { @just_ended } else { [before] }
}

pub live has_begun = not @moves.is_empty()

// A season that has ended can't be taken back.
pub live can_undo = history.can_take_back(@moves)

// Whether a warning has stopped a wait short of spring, and no move has been made since.
pub live is_wait_stopped = @latest_span == :rest_of_year
  and @is_press_the_latest
  and @passing is none
  and not @can_undo
  and @game.ending() is none
  and quarter_of(@game.season) != :spring

// Fails with a Refusal if the move isn't allowed, and with OutOfDate if the game has moved on.
pub fn play(move: Move) { play_all([move]) }

// The moves are saved together, so neither a reload nor another tab can come between them.
fn play_all(new_moves: [Move]) {
  coast = saves.chosen
  is_made = change_moves(moves => {
    var latest = replay(moves, coast: coast)
    for move in new_moves { latest.play(move) }
    moves.extend(new_moves)
  })

  if not is_made { fail OutOfDate {} }

  // Whoever builds during a storm has seen enough of it.
  @storms = []
}

// The seasons are saved at once, and then played out, in the same time however many there are.
// Meanwhile a second call is ignored, since a double click would otherwise spend the turn that a
// warning is for.
pub action pass(span: Span) {
  skip if running

  seasons: List<Game> = match span {
    :season => [@game]
    :rest_of_year => waiting.seasons_to_end(@game)
  }

  play_all(List.filled(seasons.size, Move.end_season)) catch failure {
    // Catching up can bring a new warning, just as ending a season can.
    if failure is OutOfDate(_) { await sleep(pause) }
    return
  }

  @just_ended = seasons
  @latest_span = span
  if is_motion_reduced() { return await sleep(pause) }

  count = F64(seasons.size)
  @storms = seasons
  @elapsed = 0.0
  started = await Window.next_frame()
  while @passing is not none and @elapsed < count {
    now = await Window.next_frame()
    @elapsed = min((now - started) / passage_ms, 1.0) * count
  }

  @storms = []
}

pub fn is_motion_reduced() -> Bool { Window.matches_media("(prefers-reduced-motion: reduce)") }

pub fn start_again() {
  @storms = []
  _ = change_moves(moves => moves.clear())
}

pub fn undo() { _ = change_moves(moves => history.take_back(edit moves)) }
