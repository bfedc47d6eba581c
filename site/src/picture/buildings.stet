// What the player builds. Each is drawn about the point where it meets the ground.
import browser
import ../rules/village { Building }
import ./layout { cliff_height }
import ./paint { Pen, box, faded, oval, placed, polygon, stroke }

const timber = "#7a5434"
const pale_timber = "#d8b384"
const walls: List<Text> = ["#fbf4e4", "#f6c9c0", "#cfe3f0", "#fbe3a1", "#d7ead0"]
const roofs: List<Text> = ["#b8503c", "#4d5b70", "#c9793f"]
const doors: List<Text> = ["#2b6f8f", "#a83c32", "#2f6b4c", "#3b3f58"]

pub fn draw_building(pen: Pen, building: Building, time: F64) {
  match building {
    :cottage(number) => draw_cottage(pen, number, time)
    :museum => draw_museum(pen, time)
    :chapel => draw_chapel(pen)
  }
}

fn draw_cottage(pen: Pen, number: Size, time: F64) {
  (wall, roof) = (walls[number % walls.size], roofs[number % roofs.size])
  oval(pen, "rgb(30 50 30 / 0.25)", 6.0, 0.0, 33.0, 6.0)
  box(pen, wall, -25.0, -21.0, 50.0, 21.0)
  box(pen, "rgb(40 40 70 / 0.16)", -25.0, -21.0, 50.0, 4.0)
  polygon(pen, roof, [(-29.0, -20.0), (-22.0, -38.0), (22.0, -38.0), (29.0, -20.0)])
  for y in [-32.0, -26.0] { box(pen, "rgb(0 0 0 / 0.12)", -24.0, y, 48.0, 1.0) }
  box(pen, "#8a7566", 10.0, -45.0, 7.0, 11.0)
  box(pen, doors[number % doors.size], -4.5, -14.0, 9.0, 14.0)
  for x in [-19.0, 10.0] { draw_window(pen, x, -15.0) }
  for puff in 0..3 {
    age = (time * 0.25 + F64(puff) / 3.0 + F64(number) * 0.4).floor_mod(1.0)
    size = 2.0 + 4.0 * age
    faded(
      pen,
      0.6 * (1.0 - age),
      () => oval(pen, "#fff", 14.0 + 14.0 * age, -48.0 - 14.0 * age, size, size),
    )
  }
}

fn draw_window(pen: Pen, x: F64, y: F64) {
  box(pen, "#3f5670", x, y, 9.0, 8.0)
  box(pen, "#fff", x + 4.0, y, 1.0, 8.0)
  box(pen, "#fff", x - 1.0, y + 8.0, 11.0, 1.5)
}

fn draw_museum(pen: Pen, time: F64) {
  oval(pen, "rgb(30 50 30 / 0.25)", 6.0, 1.0, 46.0, 7.0)
  oval(pen, "#5fa596", 0.0, -42.0, 15.0, 16.0)
  polygon(pen, "#4d5b70", [(-41.0, -28.0), (-35.0, -43.0), (35.0, -43.0), (41.0, -28.0)])
  box(pen, "#c9b48c", -37.0, -29.0, 74.0, 26.0)
  box(pen, "#4a3526", -6.0, -21.0, 12.0, 18.0)
  for x in [-35.0, -23.0, -12.0, 7.0, 18.0, 30.0] { box(pen, "#fdf7e6", x, -27.0, 5.0, 24.0) }
  box(pen, "#efe4c8", -40.0, -4.0, 80.0, 4.0)
  polygon(pen, "#fdf7e6", [
    (-30.0, -26.0), (-30.0, -30.0), (0.0, -45.0), (30.0, -30.0), (30.0, -26.0),
  ])
  oval(pen, "#c98c4e", 0.0, -34.0, 4.5, 4.5)
  oval(pen, "#fdf7e6", 0.6, -34.0, 1.8, 1.8)
  stroke(pen, "#39424e", 1.2, [(0.0, -57.0), (0.0, -72.0)])
  polygon(pen, "#f2b544", [(0.0, -72.0), (13.0, -68.0 + 1.5 * (time * 4.0).sin()), (0.0, -65.0)])
}

// A stone nave with pointed windows, and a bell tower with a spire and a cross.
fn draw_chapel(pen: Pen) {
  oval(pen, "rgb(30 50 30 / 0.25)", 0.0, 0.0, 46.0, 6.0)
  box(pen, "#d9d4c5", -26.0, -22.0, 58.0, 22.0)
  polygon(pen, "#5d5470", [(-26.0, -21.0), (-26.0, -36.0), (28.0, -36.0), (36.0, -21.0)])
  for x in [-12.0, 4.0, 20.0] { draw_arch(pen, "#3f6fb0", x, -5.0, 3.5, 14.0) }

  // The tower stands to one side, so that it doesn't hide the cottage behind.
  placed(pen, -35.0, 0.0, () => {
    box(pen, "#ece7d8", -10.0, -44.0, 20.0, 44.0)
    box(pen, "rgb(40 40 70 / 0.16)", 7.0, -44.0, 3.0, 44.0)
    polygon(pen, "#5d5470", [(-13.0, -43.0), (0.0, -68.0), (13.0, -43.0)])
    draw_arch(pen, "#5c3f27", 0.0, 0.0, 5.5, 18.0)
    draw_arch(pen, "#39424e", 0.0, -27.0, 4.5, 14.0)
    polygon(pen, "#f2b544", [(-3.0, -29.0), (-1.5, -35.0), (1.5, -35.0), (3.0, -29.0)])
    stroke(pen, "#fdf7e6", 2.2, [(0.0, -67.0), (0.0, -81.0)])
    stroke(pen, "#fdf7e6", 2.2, [(-4.5, -76.5), (4.5, -76.5)])
  })
}

fn draw_arch(pen: Pen, color: Str, x: F64, sill: F64, aside: F64, high: F64) {
  shoulder = sill - high * 0.65
  polygon(pen, color, [
    (x - aside, sill),
    (x - aside, shoulder),
    (x, sill - high),
    (x + aside, shoulder),
    (x + aside, sill),
  ])
}

// Three flights go down the cliff from the origin.
pub fn draw_steps(pen: Pen) {
  drop = (cliff_height + 4.0) / 3.0
  for x in [-11.0, 11.0] {
    stroke(pen, timber, 2.4, [(x, -9.0), (x, cliff_height + 5.0)])
  }

  for flight in 0..3 {
    (top, side) = (F64(flight) * drop, if flight == 1 { -1.0 } else { 1.0 })
    box(pen, pale_timber, -14.0, top - 1.0, 28.0, 3.5)
    stroke(pen, "#fbf4e4", 1.4, [(-10.0 * side, top - 8.0), (10.0 * side, top + drop - 8.0)])
    for tread in 1..6 {
      share = F64(tread) / 6.0
      box(pen, pale_timber, (20.0 * share - 10.0) * side - 5.0, top + drop * share, 10.0, 2.6)
    }
  }
}

// A wall of planks runs from the foot of the cliff out into the water.
pub fn draw_barrier(pen: Pen) {
  (aside, out) = (15.0, 72.0)
  polygon(pen, "rgb(20 40 60 / 0.25)", [(0.0, 0.0), (8.0, 0.0), (aside + 8.0, out), (aside, out)])
  oval(pen, "rgb(255 255 255 / 0.7)", aside, out, 8.0, 3.0)
  stroke(pen, "#5c3f27", 7.0, [(0.0, -4.0), (aside, out - 6.0)])
  stroke(pen, "#a87c4f", 3.0, [(-1.5, -6.0), (aside - 1.5, out - 8.0)])
  for post in 0..6 {
    (x, y) = (aside * F64(post) / 5.0, out * F64(post) / 5.0)
    box(pen, "#4a3220", x - 1.0, y - 13.0, 6.0, 13.0)
    oval(pen, pale_timber, x + 2.0, y - 13.0, 3.0, 1.8)
  }
}
