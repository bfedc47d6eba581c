// Puts the picture together, from the back to the front.
import browser
import ../rules/game { Game }
import ../rules/grid { stretch_count }
import ../rules/weather { quarter_of }
import ../rules/skeleton { Bone }
import ./backdrop { Backdrop }
import ./bones { Casts }
import ./cursor { Cursor, draw_cursor }
import ./land
import ./layout { Outline, Profile }
import ./paint { Pen, region_above }
import ./sea
import ./town

// `time` is in seconds, and moves the waves and the clouds.
pub fn draw(
  pen: Pen,
  casts: Casts,
  edit backdrop: Backdrop,
  game: Game,
  cursor: Cursor,
  time: F64,
) {
  outline = Outline.of(List.filled_by(stretch_count, stretch => Profile {
    edge: F64(game.cliff.edges[stretch]),
    sand: F64(game.shore.beaches[stretch]),
  }))

  ground = region_above(outline.brink)
  quarter = quarter_of(game.season)

  sea.draw_water(pen, time, 0.0)
  sea.draw_beaches(pen, outline, time, 0.0)
  buried = Bone.all.filter(bone => not bone.is_found(game.cliff))
  backdrop.draw(pen, casts, outline, buried, quarter)
  land.draw_clouds(pen, time)
  town.draw_cracks(pen, game.cliff, outline, ground)
  town.draw_shore_works(pen, game.village, outline)
  bones.draw_found(pen, casts, game.collection.waiting(game.cliff), outline, time)
  town.draw_buildings(pen, game.village, time)
  draw_cursor(pen, cursor, game, outline, time)
  town.draw_warnings(pen, game.village, game.cliff, time)
}
