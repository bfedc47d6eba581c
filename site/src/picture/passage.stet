// The few seconds in which a season passes. First the sand drifts and bones are carried to the
// museum, then the cracked cliff falls, and last the waves make their new cuts.
import browser
import math { pi }
import ../rules/game { Game }
import ../rules/grid { Plot, stretch_count }
import ../rules/skeleton { Bone }
import ../rules/weather { weather_in }
import ./bones { Casts, draw_bone }
import ./buildings
import ./layout { Outline, Profile, brink_y, center, cliff_height, ease, middle_x, mix }
import ./paint { Pen, faded, placed }
import ./storm
import ./town { doorstep }

const fall_begins = 0.4
const fall_ends = 0.85
const waves_strike = 0.68

// `progress` goes from 0 to 1.
pub data Passage { before: Game, after: Game, progress: F64 }

pub fn Passage.has_fallen(self) -> Bool { @progress >= fall_begins }

pub fn Passage.fury(self) -> F64 {
  strength = (F64(weather_in(@before.season).force) / 3.0).sqrt()
  strength * ease(@progress, 0.05, 0.35) * (1.0 - ease(@progress, 0.8, 1.0))
}

// The old cracks show until they fall, and the new ones open as the waves strike.
pub fn Passage.crack_opacity(self) -> F64 {
  if @has_fallen() { ease(@progress, 0.78, 0.92) } else { 1.0 }
}

// The visitors leave before the fall, and new ones come after it.
pub fn Passage.crowd_opacity(self) -> F64 {
  1.0 - ease(@progress, 0.0, 0.2) + ease(@progress, 0.9, 1.0)
}

pub fn Passage.shoreline(self) -> Outline {
  (drifted, fallen) = (ease(@progress, 0.0, 0.45), ease(@progress, fall_begins + 0.1, 1.0))
  Outline.of(List.filled_by(stretch_count, it => Profile {
    edge: mix(F64(@before.cliff.edges[it]), F64(@after.cliff.edges[it]), fallen),
    sand: mix(F64(@before.shore.beaches[it]), F64(@after.shore.beaches[it]), drifted),
  }))
}

pub fn Passage.draw(self, pen: Pen, casts: Casts, time: F64) {
  if @has_fallen() { @draw_falls(pen, time) } else { @draw_deliveries(pen, casts) }
  storm.draw_weather(pen, @fury(), time)
  for stretch in 0..stretch_count {
    if not @after.cliff.cracks[stretch] { continue }
    foot = brink_y(F64(@after.cliff.edges[stretch])) + cliff_height
    age = (@progress - waves_strike) / (1.0 - waves_strike)
    placed(pen, middle_x(stretch), foot, () => storm.draw_spray(pen, age))
  }
}

fn Passage.draw_falls(self, pen: Pen, time: F64) {
  age = min((@progress - fall_begins) / (fall_ends - fall_begins), 1.0)
  for stretch in 0..stretch_count {
    if not @before.cliff.cracks[stretch] { continue }
    brink = brink_y(F64(@before.cliff.edges[stretch]))
    placed(pen, middle_x(stretch), brink, () => storm.draw_collapse(pen, age))
  }

  for plot, building in @before.village.buildings {
    if not @before.cliff.is_cracked(plot) { continue }
    slump = ease(age, 0.05, 0.8)
    placed(pen, doorstep(plot).x, doorstep(plot).y + 90.0 * slump, () => {
      pen.rotate(0.8 * slump)
      faded(pen, 1.0 - ease(age, 0.65, 0.95), () => buildings.draw_building(pen, building, time))
    })
  }
}

// Each bone that was collected flies from its cliff to the museum.
fn Passage.draw_deliveries(self, pen: Pen, casts: Casts) {
  site = @before.village.museum() else return
  flown = ease(@progress, 0.0, fall_begins)
  for bone in @before.collection.waiting(@before.cliff) {
    if not @after.collection.has(bone) { continue }
    x = mix(middle_x(bone.stretch), center(site).x, flown)
    y = mix(brink_y(F64(@before.cliff.edges[bone.stretch])) + 48.0, center(site).y, flown)
    size = mix(1.0, 0.3, flown * flown)
    placed(
      pen,
      x,
      y - 60.0 * (flown * pi).sin(),
      () => draw_bone(pen, casts, bone, 66.0 * size, 46.0 * size),
    )
  }
}
