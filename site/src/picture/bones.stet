// The giant: marked out on the turf where it's buried, and shining in the cliff where it's found.
import browser
import ../rules/grid { stretch_count }
import ../rules/skeleton { Bone }
import ./anatomy { Figure, figure_of, row_depth, skeleton_height }
import ./layout { Outline, brink_y, middle_x, plot_depth }
import ./paint { Pen, faded, fill_path, oval, placed, polygon, stroke_path }

// The shapes take a while to work out, so that's done once. Both lists are in the order of
// Bone.all.
pub type Casts { figures: List<Figure>, paths: List<Path2D> }

pub fn Casts.new() -> Casts {
  figures = Bone.all.map(figure_of)
  Casts { paths: figures.map(figure => Path2D(figure.path)), figures }
}

pub fn draw_buried(pen: Pen, casts: Casts, buried: [Bone], land: Path2D) {
  pen.save()
  pen.clip(land, :nonzero)
  pen.translate(0, brink_y(5.0))
  pen.scale(1, plot_depth / row_depth)
  for bone in buried {
    stroke_path(pen, "rgb(60 70 30 / 0.2)", 6.0, casts.paths[Int(bone)])
  }

  for bone in buried {
    fill_path(pen, "rgb(255 252 228 / 0.62)", casts.paths[Int(bone)])
  }

  pen.restore()
}

// A stretch's newest bone shows in its cliff, and any older ones lie at the foot.
pub fn draw_found(pen: Pen, casts: Casts, found: [Bone], outline: Outline, time: F64) {
  for stretch in 0..stretch_count {
    (x, y) = (middle_x(stretch), outline.top(stretch) + 48.0)
    for age, bone in found.filter(it => it.stretch == stretch).reversed() {
      if age == 0 {
        placed(pen, x + 6.0, y, () => draw_bone(pen, casts, bone, 66.0, 46.0))
        draw_glint(pen, x + 28.0, y - 16.0, time + x)
      } else {
        placed(
          pen,
          x - 46.0 + F64(age) * 19.0,
          y + 32.0,
          () => draw_bone(pen, casts, bone, 26.0, 18.0),
        )
      }
    }
  }
}

// Draws a bone about the origin, as large as fits.
pub fn draw_bone(pen: Pen, casts: Casts, bone: Bone, wide: F64, high: F64) {
  (figure, path) = (casts.figures[Int(bone)], casts.paths[Int(bone)])
  scale = min(wide / figure.width, high / figure.height)
  pen.scale(scale, scale)
  pen.translate(-figure.center.x, -figure.center.y)
  stroke_path(pen, "#2f2a2b", 3.0 / scale, path)
  fill_path(pen, "#fff3d2", path)
}

fn draw_glint(pen: Pen, x: F64, y: F64, time: F64) {
  size = 5.0 + 3.0 * (time * 2.5).sin()
  polygon(pen, "#fffbe0", [(x - size, y), (x, y - 1.2), (x + size, y), (x, y + 1.2)])
  polygon(pen, "#fffbe0", [(x, y - size), (x + 1.2, y), (x, y + size), (x - 1.2, y)])
}

// Once it's whole, the giant's ghost swims in the bay.
pub fn draw_ghost(pen: Pen, casts: Casts, time: F64) {
  pen.save()
  pen.translate((time * 22.0 + 800.0).floor_mod(1600.0) - 600.0, 430.0 + 6.0 * (time * 0.7).sin())
  pen.scale(0.6, 0.36 + 0.03 * (time * 1.4).sin())
  for path in casts.paths { fill_path(pen, "rgb(215 255 245 / 0.4)", path) }
  pen.restore()
}
