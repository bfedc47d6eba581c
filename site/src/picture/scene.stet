// Puts the picture together, from the back to the front.
import browser
import ../rules/forecast { Prospect }
import ../rules/game { Game }
import ../rules/grid { stretch_count }
import ../rules/skeleton { Bone }
import ../rules/weather { quarter_of, season_count }
import ./backdrop { Backdrop }
import ./bones { Casts }
import ./crowd
import ./cursor { Cursor, draw_cursor }
import ./land
import ./layout { Outline, Profile }
import ./offing
import ./omens
import ./paint { Pen, faded, region_above }
import ./passage { Passage }
import ./sea
import ./town

pub data Scene { game: Game, prospects: List<Prospect>, cursor: Cursor, passage: Passage? }

// What's kept from one frame to the next.
pub type Painter { casts: Casts, backdrop: Backdrop }

pub fn Painter.new() -> Painter { Painter { casts: Casts(), backdrop: Backdrop() } }

// `time` is in seconds, and moves the waves and the clouds.
pub fn Painter.draw(edit self, pen: Pen, scene: Scene, time: F64) {
  game = scene.game_in_view()
  outline = outline_of(game)
  buried = Bone.all.filter(bone => not bone.is_found(game.cliff))

  @draw_bay(pen, scene, outline, time)
  @backdrop.draw(pen, @casts, outline, buried, quarter_of(min(game.season, season_count - 1)))
  land.draw_clouds(pen, time)
  @draw_village(pen, scene, outline, time)
  offing.draw_boat(pen, time)
  offing.draw_gulls(pen, time)
  match scene.passage {
    some(passage) => passage.draw(pen, @casts, time)
    none => omens.draw_forecast(pen, scene.prospects, outline, time)
  }

  draw_cursor(pen, scene.cursor, scene.game, outline, time)
  faded(pen, scene.crack_opacity(), () => town.draw_warnings(pen, game, time))
}

fn Painter.draw_bay(self, pen: Pen, scene: Scene, outline: Outline, time: F64) {
  game = scene.game_in_view()
  shoreline = scene.passage?.shoreline() else copy outline
  fury = scene.passage?.fury() else 0.0

  sea.draw_water(pen, game.heading(), time, fury)
  if game.ending() == :won { bones.draw_ghost(pen, @casts, time) }
  sea.draw_beaches(pen, shoreline, time, fury)
  offing.draw_drift(pen, game.village.barriers, game.heading(), shoreline, time)
  if game.coast.has_turning_drift { offing.draw_arrows(pen, game.heading()) }
  offing.draw_stumps(pen, game.coast, shoreline, time)
}

fn Painter.draw_village(self, pen: Pen, scene: Scene, outline: Outline, time: F64) {
  game = scene.game_in_view()
  ground = region_above(outline.brink)
  crowd_opacity = scene.passage?.crowd_opacity() else 1.0

  // A bone that's flying to the museum has already left its cliff.
  found = scene.outcome().collection.waiting(game.cliff)

  faded(pen, scene.crack_opacity(), () => town.draw_cracks(pen, game.cliff, outline, ground))
  town.draw_shore_works(pen, game.village, game.heading(), outline)
  bones.draw_found(pen, @casts, found, outline, time)
  town.draw_buildings(pen, game.village, time)
  faded(pen, crowd_opacity, () => crowd.draw_visitors(pen, game, outline, time))
}

// The old coast stays in view until its cracked cliffs have begun to fall.
fn Scene.game_in_view(self) -> read Game {
  if @passage is some(passage) and not passage.has_fallen() { passage.before } else { @outcome() }
}

// In a wait, `game` can be seasons ahead of the one that's passing.
fn Scene.outcome(self) -> read Game {
  if @passage is some(passage) { passage.after } else { @game }
}

fn Scene.crack_opacity(self) -> F64 { @passage?.crack_opacity() else 1.0 }

fn outline_of(game: Game) -> Outline {
  Outline.of(List.filled_by(stretch_count, stretch => Profile {
    edge: F64(game.cliff.edges[stretch]),
    sand: F64(game.shore.beaches[stretch]),
  }))
}
