// A wick: a rope of moss that runs from the bottom of a pool, over the lip and down to the spout.
import browser
import ../rules/plant { Plant }
import ../rules/wicks
import ../rules/world { World }
import ./bromeliad
import ./marks { ink, origin }
import ./shapes { Point, at, curve, disc, line, mix, oval, point, polygon }

const wet = "#8fe0e6"
const straw = "#d9c08a"

// It hangs on the side that the plant leans to, and on the left of an upright one.
fn side(plant: Plant) -> F64 {
  if plant.tilt > 0 { 1.0 } else { -1.0 }
}

// A point of the curve that shapes.curve draws, where `share` goes from 0 to 1.
fn along(from: Point, bend: Point, to: Point, share: F64) -> Point {
  from * (1.0 - share).powi(2) + bend * (2.0 * share * (1.0 - share)) + to * share.powi(2)
}

// A working wick is green, with beads running down it. A resting one is the color of straw.
pub fn paint_wick(pen: CanvasRenderingContext2D, world: World, pool: Size, seconds: F64) {
  wick = wicks.on_pool(world.garden, world.colony.nursery, pool) else return
  plant = world.garden.plants[pool]
  mouth = side(plant) * F64(plant.kind.mouth)
  lip = bromeliad.lip(plant, side(plant)) + point(0.0, -3.0)
  spout = at(plant.spout_x(), plant.spout_y())
  bend = if plant.tilt == 0 {
    spout + point(mouth * 1.8, -4.0)
  } else {
    point(mix(lip.x, spout.x, 0.85), lip.y - 5.0)
  }

  color = if wick is :filling(_) { "#3fdc8f" } else { straw }
  bottom = bromeliad.place(plant, mouth * 0.2, -9.0)
  paint_rope(pen, color, bottom, bromeliad.place(plant, mouth * 0.4, -F64(plant.kind.stature)), lip)
  paint_rope(pen, color, lip, bend, spout)
  if wick is :resting(_) { return }
  for bead in 0..3 {
    share = (seconds * 2.0 / 3.0 + F64(bead) / 3.0).floor_mod(1.0)
    oval(pen, "#eafcff", along(lip, bend, spout, share), 2.4, 3.2)
  }
}

fn paint_rope(pen: CanvasRenderingContext2D, color: Str, from: Point, bend: Point, to: Point) {
  curve(pen, "#17271a", 8.0, from, bend, to)
  curve(pen, color, 4.0, from, bend, to)
  for tuft in 0..=10 {
    aside = point((F64(tuft) * 2.4).cos(), (F64(tuft) * 2.4).sin()) * 2.0
    disc(pen, color, along(from, bend, to, F64(tuft) / 10.0) + aside, 2.0)
  }
}

// A drop on a working wick and a pause sign on a resting one, which even a small picture shows.
pub fn paint_sign(pen: CanvasRenderingContext2D, world: World, pool: Size, is_small: Bool) {
  wick = wicks.on_pool(world.garden, world.colony.nursery, pool) else return
  plant = world.garden.plants[pool]
  marks.stamp(
    pen,
    bromeliad.lip(plant, side(plant)) + point(side(plant) * 3.0, -3.0),
    is_small,
    () => {
      disc(pen, ink, origin, 9.5)
      if wick is :filling(_) {
        disc(pen, wet, point(0.0, 2.0), 4.6)
        polygon(pen, wet, [point(-4.0, -0.3), point(0.0, -7.5), point(4.0, -0.3)])
      } else {
        for x in [-2.6, 2.6] { line(pen, straw, 2.6, [point(x, -3.5), point(x, 3.5)]) }
      }
    },
  )
}
