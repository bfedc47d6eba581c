// The visitors. There's one figure for each who stays, standing by whatever they came to see.
import browser
import ../rules/cliff { wide_beach }
import ../rules/game { Game }
import ../rules/grid { stretch_count }
import ../rules/tourism { visitors_per_bone_showing, walkers }
import ./layout { Outline, Point, inland, middle_x, mix, noise }
import ./paint { Pen, oval, placed, polygon, stroke }
import ./town { doorstep }

const coats: List<Text> = [
  "#d8443a", "#f2b544", "#2f6fb0", "#7c4fa3", "#fbf7ee", "#e87aa0", "#1f8a7a",
]

// A visitor strolls up to `range` to each side of their place.
data Visitor { place: Point, range: F64, has_parasol: Bool = false }

fn visitors_of(game: Game, outline: Outline) -> List<Visitor> {
  var visitors = List<Visitor>()
  reach = game.village.reach()
  for bone in game.collection.waiting(game.cliff).filter(bone => reach[bone.stretch]) {
    place = Point { x: middle_x(bone.stretch), y: outline.foot(bone.stretch) + 9.0 }
    visitors.grow_by(visitors_per_bone_showing, Visitor { place, range: 26.0 })
  }

  for stretch in 0..stretch_count {
    if not reach[stretch] or game.shore.beaches[stretch] < wide_beach { continue }
    place = Point { x: middle_x(stretch) + 4.0, y: outline.foot(stretch) + 26.0 }
    visitors.push(Visitor { place, range: 20.0, has_parasol: true })
  }

  visitors.grow_by(walkers, Visitor { place: Point { x: 500.0, y: inland + 6.0 }, range: 470.0 })
  if game.village.museum() is some(plot) {
    visitors.grow_by(game.collection.bones().size, Visitor { place: doorstep(plot), range: 40.0 })
  }

  visitors.truncate(game.trade().visitors())
  visitors
}

pub fn draw_visitors(pen: Pen, game: Game, outline: Outline, time: F64) {
  for i, visitor in visitors_of(game, outline) {
    (seed, coat) = (F64(i), coats[i % coats.size])
    if visitor.has_parasol {
      placed(pen, visitor.place.x, visitor.place.y, () => draw_parasol(pen, coat))
    }

    pace = mix(3.0, 7.0, noise(seed)) / visitor.range
    x = visitor.place.x + visitor.range * (time * pace + seed * 2.4).sin()
    placed(
      pen,
      x,
      visitor.place.y + 6.0 * noise(seed + 0.5),
      () => draw_person(pen, coat, time * 5.0 + seed),
    )
  }
}

fn draw_person(pen: Pen, coat: Str, stride: F64) {
  step = 1.8 * stride.sin()
  stroke(pen, "#2d3340", 1.5, [(-step, 0.0), (0.0, -5.0), (step, 0.0)])
  oval(pen, coat, 0.0, -7.5, 2.9, 4.2)
  oval(pen, "#d9a47c", 0.0, -13.0, 2.3, 2.3)
  oval(pen, "#4a3526", 0.0, -14.6, 2.6, 1.2)
}

fn draw_parasol(pen: Pen, color: Str) {
  oval(pen, "rgb(90 70 30 / 0.2)", 4.0, 0.0, 11.0, 3.0)
  stroke(pen, "#6e5138", 1.2, [(0.0, 0.0), (0.0, -17.0)])
  polygon(pen, color, [(-12.0, -14.0), (-7.0, -20.0), (0.0, -22.0), (7.0, -20.0), (12.0, -14.0)])
  polygon(pen, "#fff", [(-4.0, -14.0), (0.0, -22.0), (4.0, -14.0)])
}
