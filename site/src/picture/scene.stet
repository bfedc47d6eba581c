// Puts the picture together, from the back to the front.
import browser
import ../rules/forecast { Prospect }
import ../rules/game { Game }
import ../rules/grid { stretch_count }
import ../rules/skeleton { Bone }
import ../rules/weather { quarter_of }
import ./backdrop { Backdrop }
import ./bones { Casts }
import ./cursor { Cursor, draw_cursor }
import ./land
import ./layout { Outline, Profile }
import ./omens
import ./paint { Pen, region_above }
import ./sea
import ./town

pub data Scene { game: Game, prospects: List<Prospect>, cursor: Cursor }

// What's kept from one frame to the next.
pub type Painter { casts: Casts, backdrop: Backdrop }

pub fn Painter.new() -> Painter { Painter { casts: Casts(), backdrop: Backdrop() } }

// `time` is in seconds, and moves the waves and the clouds.
pub fn Painter.draw(edit self, pen: Pen, scene: Scene, time: F64) {
  game = scene.game
  outline = Outline.of(List.filled_by(stretch_count, stretch => Profile {
    edge: F64(game.cliff.edges[stretch]),
    sand: F64(game.shore.beaches[stretch]),
  }))

  sea.draw_water(pen, time, 0.0)
  sea.draw_beaches(pen, outline, time, 0.0)
  buried = Bone.all.filter(bone => not bone.is_found(game.cliff))
  @backdrop.draw(pen, @casts, outline, buried, quarter_of(game.season))
  land.draw_clouds(pen, time)
  town.draw_cracks(pen, game.cliff, outline, region_above(outline.brink))
  town.draw_shore_works(pen, game.village, outline)
  bones.draw_found(pen, @casts, game.collection.waiting(game.cliff), outline, time)
  town.draw_buildings(pen, game.village, time)
  omens.draw_forecast(pen, scene.prospects, outline, time)
  draw_cursor(pen, scene.cursor, game, outline, time)
  town.draw_warnings(pen, game.village, game.cliff, time)
}
