// The best win on each coast. It's kept apart from the games, so Undo and New game leave it alone.
import json { Json }
import ./coasts { Coast }
import ./game { Game }
import ./weather { Season }

pub type Stars = Int where 1 <= it <= 3
pub data Score is Json { stars: Stars, seasons: Season }

pub fn score_of(game: Game) -> Score? {
  claim (result is not none) == (game.ending() == :won)
  claim if result is some(score) {
    score.seasons == game.season
      and score.stars
        == 1 + (if game.homes_lost == 0 { 1 } else { 0 }) + (if game.season <= 20 { 1 } else { 0 })
  }

  if game.ending() != :won { return none }
  var stars = 1
  if game.is_unscathed() { stars += 1 }
  if game.is_quick() { stars += 1 }
  Score { stars, seasons: game.season }
}

pub fn Score.in_words(self) -> Text { "{@stars.with_noun("star", "stars")} in {@seasons} seasons" }

// Whether `now` has more stars than `earlier`, or as many in no more seasons.
spec fn is_no_worse(now: Score?, earlier: Score?) -> Bool {
  if earlier is some(was) {
    now is some(best)
      and (best.stars > was.stars or (best.stars == was.stars and best.seasons <= was.seasons))
  }
}

pub type Bests { scores: Map<Coast, Score> = Map() }
  // A best result never gets worse.
  claim every method {
    every coast: Coast { is_no_worse(@scores.get(coast), (old @scores).get(coast)) }
  }

pub Bests is Json

pub fn Bests.new() -> Bests { Bests {} }

pub fn Bests.on(self, coast: Coast) -> Score? { @scores.get(coast) }

pub fn Bests.record(edit self, coast: Coast, score: Score) {
  // The win counts, unless there has been one as good, and it counts on no other coast.
  claim @on(coast) == if is_no_worse(old @on(coast), score) { old @on(coast) } else { score }
  claim every other: Coast { other == coast or @on(other) == (old self).on(other) }

  if @on(coast) is some(best) and (score.stars, -score.seasons) <= (best.stars, -best.seasons) {
    return
  }

  @scores[coast] = score
}
