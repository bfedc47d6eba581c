// What this tab's last press of End season or Wait out the year did. It isn't saved, so after a
// reload, or in another tab, the news tells of one season.
import ./rules/game { Game }
import ./rules/weather { quarter_of }
import ./session { Span }

// The seasons that it ended, oldest first, each as the game stood before it did.
pub var seasons: List<Game> = []

var span = Span.season
var is_remembered = false

pub fn remember(span: Span, take seasons: List<Game>) {
  @span = span
  @seasons = seasons
  @is_remembered = true
}

// Whether the game's latest season is still the one that the press ended.
live is_current = @is_remembered and @seasons.last() == session.last_season

// Otherwise a new game that came to the same season would be given the old one's news.
task forget {
  restart on @is_current

  if not @is_current { @is_remembered = false }
}

// The seasons that the news tells of, given as `seasons` is.
pub live in_the_news: List<Game> = match session.last_season {
  none => []
  some(before) => if @is_current { @seasons } else { [before] }
}

// Whether a warning has stopped a wait short of spring, and no move has been made since.
pub live is_wait_stopped = @span == :rest_of_year
  and @is_current
  and not session.can_undo
  and session.game.ending() is none
  and quarter_of(session.game.season) != :spring
