// A bromeliad, cut away in front to show its pool.
import browser
import ../rules/plant { Kind, Plant }
import ./shapes { Point, at, blade, curve, line, mix, point }

data Colors { heart: Str, leaf: Str, shade: Str, tip: Str }

fn colors(kind: Kind) -> Colors {
  match kind {
    :saucer => Colors { heart: "#e2407a", leaf: "#6fb04c", shade: "#38733c", tip: "#f0679b" }
    :cup => Colors { heart: "#f08a2c", leaf: "#7cc24f", shade: "#3a8040", tip: "#d9dd63" }
    :vase => Colors { heart: "#8a5bc9", leaf: "#7dbb9a", shade: "#3a7a68", tip: "#c9a6ee" }
  }
}

// How far above its base the bottom of a pool is.
const floor_height = 5.0

// A plant is drawn leaning a little less than its tilt, which keeps its pool in view.
pub fn lean(plant: Plant) -> F64 { (F64(plant.tilt) * 0.7).to_radians() }

pub fn base(plant: Plant) -> Point { at(plant.perch.x, plant.perch.y()) }

// Where a point of the upright plant, measured from its base, is in the picture.
pub fn place(plant: Plant, x: F64, y: F64) -> Point {
  (sin, cos) = (lean(plant).sin(), lean(plant).cos())
  base(plant) + point(x * cos - y * sin, x * sin + y * cos)
}

// The edge of the cup on the left, for a `side` of -1, or on the right, for 1.
pub fn lip(plant: Plant, side: F64) -> Point {
  place(plant, side * F64(plant.kind.mouth - 3), -F64(plant.kind.stature))
}

fn low_side(plant: Plant) -> F64 {
  if plant.tilt < 0 { -1.0 } else { 1.0 }
}

pub fn floor_y(plant: Plant) -> F64 { base(plant).y - floor_height }

// The water is level however the plant leans, and reaches the lower lip when the pool is full.
pub fn surface_y(plant: Plant) -> F64 {
  mix(floor_y(plant), lip(plant, low_side(plant)).y + 2.0, F64(plant.water) / F64(plant.capacity()))
}

// Paints the plant, and calls `paint_swimmers` to put things in its water.
pub fn paint(pen: CanvasRenderingContext2D, plant: Plant, seconds: F64, paint_swimmers: fn()) {
  paint_rosette(pen, plant, seconds)
  pen.save()
  trace_cup(pen, plant)
  pen.fill_style = "#1b3322"
  pen.fill()
  pen.clip()
  paint_lining(pen, plant)
  if plant.water > 0 { paint_water(pen, plant, seconds) }
  paint_swimmers()
  pen.restore()
  paint_walls(pen, plant)
  if plant.tilt != 0 { paint_gutter(pen, plant) }
}

fn shade_leaf(pen: CanvasRenderingContext2D, root: Point, tip: Point, stops: [Str]) {
  gradient = pen.create_linear_gradient(root.x, root.y, tip.x, tip.y)
  for i, color in stops { gradient.add_color_stop(F64(i) / F64(stops.size - 1), color) }

  pen.fill_style = gradient
}

// The leaves behind the cup, from the outermost, which arch over, to the bright ones at its heart.
fn paint_rosette(pen: CanvasRenderingContext2D, plant: Plant, seconds: F64) {
  Colors { heart, leaf, shade, tip } = colors(plant.kind)
  (mouth, stature) = (F64(plant.kind.mouth), F64(plant.kind.stature))
  for spread in [1.0, 0.88, 0.72, 0.55, 0.34, 0.12] {
    for side in [-1.0, 1.0] {
      sway = 1.4 * (seconds * 1.2 + spread * 7.0 + side + F64(plant.perch.x)).sin()
      reach = side * spread * (mouth + 44.0)
      rise = (stature + 40.0 - 8.0 * (spread * 9.0).cos()) * (1.0 - 0.8 * spread.powi(4))
      end = place(plant, reach, sway - rise)
      bend = place(plant, reach * 0.55, -rise * 0.6 - 46.0 * spread)
      stops = if spread > 0.5 { [shade, shade, leaf, tip] } else { [shade, leaf, heart, heart] }
      shade_leaf(pen, base(plant), end, stops)
      blade(pen, base(plant), bend, end, 15.0)
      curve(pen, "rgb(10 40 20 / 0.2)", 0.8, base(plant), bend, end)
    }
  }
}

fn trace_cup(pen: CanvasRenderingContext2D, plant: Plant) {
  (left, right) = (lip(plant, -1.0), lip(plant, 1.0))
  left_foot = place(plant, -F64(plant.kind.mouth) * 0.85, 0.0)
  right_foot = place(plant, F64(plant.kind.mouth) * 0.85, 0.0)
  bottom = place(plant, 0.0, -2.0)
  back = place(plant, 0.0, -F64(plant.kind.stature) - 9.0)
  pen.begin_path()
  pen.move_to(left.x, left.y)
  pen.quadratic_curve_to(left_foot.x, left_foot.y, bottom.x, bottom.y)
  pen.quadratic_curve_to(right_foot.x, right_foot.y, right.x, right.y)
  pen.quadratic_curve_to(back.x, back.y, left.x, left.y)
}

// Whether a point of the picture is on the cup that `trace_cup` draws, or on its walls.
pub fn is_on_cup(plant: Plant, spot: Point) -> Bool {
  (sin, cos) = (lean(plant).sin(), lean(plant).cos())
  from_base = spot - base(plant)
  (across, up) = (from_base.x * cos + from_base.y * sin, from_base.x * sin - from_base.y * cos)
  (mouth, stature) = (F64(plant.kind.mouth), F64(plant.kind.stature))

  // The back of the rim arches a little above the lips.
  if up < 0.0 or up > stature + 5.0 { return false }
  along_wall = (up / stature).sqrt()
  across.abs() <= mouth * along_wall * (2.0 - along_wall)
}

// The overlapping leaves that make the back of the cup.
fn paint_lining(pen: CanvasRenderingContext2D, plant: Plant) {
  Colors { heart, shade, .. } = colors(plant.kind)
  for i in [-2.0, 2.0, -1.0, 1.0, 0.0] {
    end = place(plant, i * F64(plant.kind.mouth) * 0.5, -F64(plant.kind.stature) - 26.0)
    shade_leaf(pen, base(plant), end, ["#16281b", "#24492a", shade, heart])
    blade(pen, base(plant), (base(plant) + end) * 0.5, end, 17.0)
  }
}

fn paint_water(pen: CanvasRenderingContext2D, plant: Plant, seconds: F64) {
  (middle, top) = (base(plant).x, surface_y(plant))
  surface = List.filled_by(17, i => {
    point(middle + F64(i - 8) * 8.0, top + 0.6 * (seconds * 2.6 + F64(i)).sin())
  })

  water = pen.create_linear_gradient(0, top, 0, base(plant).y + 1.0)
  water.add_color_stop(0, "#8fe0e6")
  water.add_color_stop(1, "#3a9fbd")
  pen.fill_style = water
  pen.begin_path()
  for next in surface { pen.line_to(next.x, next.y) }

  pen.line_to(middle + 64.0, base(plant).y + 12.0)
  pen.line_to(middle - 64.0, base(plant).y + 12.0)
  pen.fill()
  line(pen, "#e6ffff", 1.4, surface)
}

// The two leaves that the cup is cut through, and the short ones round its foot.
fn paint_walls(pen: CanvasRenderingContext2D, plant: Plant) {
  Colors { heart, leaf, shade, .. } = colors(plant.kind)
  (mouth, stature) = (F64(plant.kind.mouth), F64(plant.kind.stature))
  for side in [-1.0, 1.0] {
    end = place(plant, side * (mouth + 1.0), -stature - 9.0)
    shade_leaf(pen, base(plant), end, [shade, leaf, leaf, heart])
    blade(pen, place(plant, -side * 8.0, 0.0), place(plant, side * mouth * 0.95, 4.0), end, 8.0)
    for (reach, droop) in [(mouth + 12.0, 3.0), (mouth * 0.6, 9.0)] {
      foot = base(plant) + point(side * reach, droop)
      shade_leaf(pen, base(plant), foot, [shade, leaf])
      blade(
        pen,
        base(plant) + point(-side * 3.0, 2.0),
        base(plant) + point(side * reach * 0.6, droop - 11.0),
        foot,
        8.0,
      )
    }
  }
}

// The long leaf down which a leaning plant's overflow runs.
fn paint_gutter(pen: CanvasRenderingContext2D, plant: Plant) {
  Colors { leaf, tip, .. } = colors(plant.kind)
  root = lip(plant, low_side(plant)) + point(0.0, 3.0)
  spout = at(plant.spout_x(), plant.spout_y())
  bend = point(mix(root.x, spout.x, 0.75), root.y - 3.0)
  shade_leaf(pen, root, spout, [leaf, leaf, tip])
  blade(pen, root + point(-low_side(plant) * 2.0, 4.0), bend + point(0.0, 3.0), spout, 9.0)
  if plant.water + 1 >= plant.capacity() { curve(pen, "#bdf3f7", 2.2, root, bend, spout) }
}
