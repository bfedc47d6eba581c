// The shape of each bone, where it lies in the whole skeleton. Each is over its own plot, in a grid
// whose rows are deeper than the picture's, since the picture sees the ground at a slant.
import math { pi }
import ../rules/skeleton { Bone }
import ./layout { Point, mix }

pub const row_depth = 62.0
pub const skeleton_height = 5.0 * row_depth

const spine_y = skeleton_height / 2.0

// The corners of a shape, which are rounded off when it's drawn.
type Corners = List<Point>

// `path` is in SVG's notation, which a canvas reads too.
pub data Figure { path: Text, center: Point, width: F64, height: F64 }

pub fn figure_of(bone: Bone) -> Figure {
  shapes = shapes_of(bone)
  xs = shapes.flat_map(corners => corners.map(it => it.x))
  ys = shapes.flat_map(corners => corners.map(it => it.y))
  (left, right) = (xs.min() else 0.0, xs.max() else 0.0)
  (top, bottom) = (ys.min() else 0.0, ys.max() else 0.0)
  Figure {
    path: shapes.map(rounded_path).join(""),
    center: Point { x: mix(left, right, 0.5), y: mix(top, bottom, 0.5) },
    width: right - left,
    height: bottom - top,
  }
}

fn shapes_of(bone: Bone) -> List<Corners> {
  match bone {
    :tail_tip => vertebrae(0.0, 100.0)
    :tail_middle => vertebrae(100.0, 152.0)
    :tail_root => vertebrae(152.0, 205.0)
    :hips => vertebrae(205.0, 300.0) + girdle(258.0)
    :lower_back => vertebrae(300.0, 400.0)
    :upper_back => vertebrae(400.0, 500.0)
    :shoulders => vertebrae(500.0, 600.0) + girdle(558.0)
    :neck_base => vertebrae(600.0, 700.0)
    :lower_neck => vertebrae(700.0, 752.0)
    :neck_middle => vertebrae(752.0, 806.0)
    :upper_neck => vertebrae(806.0, 900.0)
    :right_rear_ribs => ribs(316.0)
    :left_rear_ribs => mirrored(ribs(316.0))
    :right_front_ribs => ribs(416.0)
    :left_front_ribs => mirrored(ribs(416.0))
    :right_thigh => limb(274.0)
    :left_thigh => mirrored(limb(274.0))
    :right_arm => limb(574.0)
    :left_arm => mirrored(limb(574.0))
    :right_hind_paddle => paddle(256.0)
    :left_hind_paddle => mirrored(paddle(256.0))
    :right_fore_paddle => paddle(556.0)
    :left_fore_paddle => mirrored(paddle(556.0))
    :skull => skull()
    :jaw => jaw()
  }
}

// Turns and scales a shape that's given about its own origin, and moves it into place.
fn put(shape: [(F64, F64)], origin: Point, angle: F64 = 0.0, size: F64 = 1.0) -> Corners {
  (cos, sin) = (angle.cos() * size, angle.sin() * size)
  shape.map(((x, y)) => Point { x: origin.x + x * cos - y * sin, y: origin.y + x * sin + y * cos })
}

fn mirrored(shapes: [Corners]) -> List<Corners> {
  shapes.map(corners => corners.map(it => Point { x: it.x, y: skeleton_height - it.y }))
}

// The curve passes through the middle of each side, and bends toward each corner.
fn rounded_path(corners: Corners) -> Text {
  between = List.filled_by(corners.size, i => {
    (a, b) = (corners[i], corners[(i + 1) % corners.size])
    "{mix(a.x, b.x, 0.5).to_fixed(1)} {mix(a.y, b.y, 0.5).to_fixed(1)}"
  })

  var path = "M{between[between.size - 1]}"
  for i, corner in corners {
    path.add("Q{corner.x.to_fixed(1)} {corner.y.to_fixed(1)} {between[i]}")
  }

  path + "Z"
}

// The spine is straight through the body, and swings inland at the tail and the neck.
fn spine_at(x: F64) -> Point {
  tail = ((235.0 - x) / 190.0).clamp(0.0, 1.15)
  neck = ((x - 655.0) / 195.0).clamp(0.0, 1.3)
  Point { x, y: spine_y - 35.0 * (1.0 - (tail * pi).cos()) - 35.0 * (1.0 - (neck * pi).cos()) }
}

fn vertebrae(from: F64, to: F64) -> List<Corners> {
  shape = [
    (-0.46, -0.5), (-0.2, -0.45), (-0.42, -1.25), (0.08, -1.2), (0.2, -0.5), (0.46, -0.5),
    (0.46, 0.5), (0.2, 0.5), (0.08, 1.2), (-0.42, 1.25), (-0.2, 0.45), (-0.46, 0.5),
  ]

  var shapes = List<Corners>(), x = 12.0
  while x < to {
    size = min(4.5 + x * 0.045, 14.3).min_ignoring_nan(14.3 - (x - 600.0) * 0.014)
    angle = (spine_at(x + 1.0).y - spine_at(x).y).atan()
    if x >= from {
      shapes.push(put(shape, spine_at(x), angle: angle, size: size))
    }

    x += size * angle.cos()
  }

  shapes
}

fn girdle(x: F64) -> List<Corners> {
  plate = [
    (-48.0, 19.0), (-8.0, 19.0), (38.0, 18.0), (36.0, 36.0), (14.0, 30.0), (-4.0, 37.0),
    (-42.0, 38.0),
  ]
  right: List<Corners> = [put(plate, Point { x, y: spine_y })]
  right + mirrored(right)
}

fn ribs(first_x: F64) -> List<Corners> {
  List.filled_by(6, i => {
    x = first_x + F64(i) * 16.0
    length = 1.0 - 0.42 * ((x - 415.0) / 100.0).powi(2)
    shape = [
      (-4.0, -1.0), (4.0, -1.0), (8.0, 26.0), (1.0, 56.0), (-16.0, 78.0), (-5.0, 54.0), (0.5, 26.0),
    ]
    put(shape.map(((across, along)) => (across, along * length)), Point { x, y: spine_y + 19.0 })
  })
}

fn limb(x: F64) -> List<Corners> {
  shape = [
    (-2.0, -10.0), (9.0, -9.0), (16.0, -3.0), (34.0, -7.0), (54.0, -19.0), (54.0, 19.0),
    (34.0, 7.0), (16.0, 3.0), (9.0, 9.0), (-2.0, 10.0),
  ]
  [put(shape, Point { x, y: spine_y + 38.0 }, angle: 1.86)]
}

// Five fingers of small bones, which sweep back to a point.
fn paddle(x: F64) -> List<Corners> {
  pebble = [(-0.56, -0.46), (0.56, -0.46), (0.56, 0.46), (-0.56, 0.46)]
  var shapes = List<Corners>()
  for joint in 0..9 {
    along = F64(joint)
    size = 9.6 - along * 0.55
    angle = 1.95 + along * 0.085
    middle = Point {
      x: x - along * (3.6 + along * 0.2),
      y: spine_y + 96.0 + along * (10.0 - along * 0.47),
    }

    fingers = [4, 5, 5, 4, 4, 4, 3, 2, 1][joint]
    for finger in 0..fingers {
      aside = (F64(finger) - F64(fingers - 1) / 2.0) * size
      origin = Point { x: middle.x + aside * angle.sin(), y: middle.y - aside * angle.cos() }
      shapes.push(put(pebble, origin, angle: angle, size: size * 0.92))
    }
  }

  shapes
}

// The shapes that lie inside the first are drawn as holes.
fn skull() -> List<Corners> {
  origin = Point { x: 902.0, y: 98.0 }
  head = [
    (-2.0, 10.0), (-3.0, -20.0), (26.0, -28.0), (54.0, -20.0), (72.0, -9.0), (92.0, -6.0),
    (95.0, 9.0), (60.0, 9.0), (30.0, 11.0), (14.0, 22.0), (2.0, 22.0),
  ]
  eye = [(34.0, -16.0), (52.0, -13.0), (51.0, 1.0), (35.0, 1.0)]
  temple = [(8.0, -14.0), (27.0, -19.0), (26.0, 0.0), (9.0, 4.0)]
  nostril = [(62.0, -7.0), (73.0, -3.0), (63.0, 0.0)]
  [put(head, origin), put(eye, origin), put(temple, origin), put(nostril, origin)]
    + teeth(origin, 0.0, 9.6)
}

fn jaw() -> List<Corners> {
  (origin, angle) = (Point { x: 905.0, y: 126.0 }, 0.27)
  shape = [
    (-4.0, -4.0), (16.0, -7.0), (30.0, -2.0), (60.0, -2.0), (93.0, -3.0), (88.0, 8.0), (52.0, 11.0),
    (16.0, 15.0), (-2.0, 9.0),
  ]
  [put(shape, origin, angle: angle)] + teeth(origin, angle, -2.6)
}

// The teeth start at the gum, and point away from the origin.
fn teeth(origin: Point, angle: F64, gum: F64) -> List<Corners> {
  List.filled_by(7, i => {
    (x, tip) = (39.0 + F64(i) * 7.4, gum + gum.sign() * (9.0 + F64(i)))
    put([(x - 2.6, gum), (x + 2.6, gum), (x + 1.0, tip)], origin, angle: angle)
  })
}

test "each bone is drawn over its own plot" {
  for bone in Bone.all {
    center = figure_of(bone).center
    expect (center.x / 100.0).floor() == F64(bone.stretch)
    expect ((skeleton_height - center.y) / row_depth).floor() == F64(bone.row)
  }
}
