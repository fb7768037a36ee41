// The labels and guides that are drawn over the scene.
import browser
import math { pi }
import ../rules/garden { Garden }
import ../rules/nursery { Appetite, Hunger }
import ../rules/plant { Plant, most_tilt }
import ../rules/tree
import ../rules/world { World }
import ../words
import ./bromeliad
import ./shapes { Point, at, disc, line, point }

pub const cream = "#fff8dc"
pub const ink = "#0a1a19"

pub const origin = Point { x: 0.0, y: 0.0 }

// In a small picture, marks are enlarged to stay legible.
const enlargement = 1.9

// Calls `paint` with the origin at `center`, and at the size for this picture.
pub fn stamp(pen: CanvasRenderingContext2D, center: Point, is_small: Bool, paint: fn()) {
  pen.save()
  pen.translate(center.x, center.y)
  if is_small { pen.scale(enlargement, enlargement) }
  paint()
  pen.restore()
}

// The handle that tilts a plant swings further than the plant does, so that it's easy to set.
pub const handle_swing = 1.5

const handle_radius = 15.0

fn handle_reach(plant: Plant) -> F64 { F64(plant.kind.stature) + 56.0 }

pub fn handle_at(plant: Plant) -> Point {
  angle = (F64(plant.tilt) * handle_swing).to_radians()
  bromeliad.base(plant) + point(angle.sin(), -angle.cos()) * handle_reach(plant)
}

// Whether a point is inside the circle that's drawn for a plant's handle.
pub fn is_on_handle(plant: Plant, spot: Point, is_small: Bool) -> Bool {
  spot.distance_to(handle_at(plant)) <= handle_radius * if is_small { enlargement } else { 1.0 }
}

pub fn paint_handle(pen: CanvasRenderingContext2D, plant: Plant, is_small: Bool) {
  base = bromeliad.base(plant)
  widest = (F64(most_tilt) * handle_swing).to_radians()
  pen.stroke_style = "rgb(255 248 220 / 0.55)"
  pen.line_width = 2
  pen.begin_path()
  pen.arc(base.x, base.y, handle_reach(plant), -pi / 2.0 - widest, -pi / 2.0 + widest)
  pen.stroke()

  stamp(pen, handle_at(plant), is_small, () => {
    disc(pen, "rgb(10 26 25 / 0.4)", origin, handle_radius)
    disc(pen, cream, origin, handle_radius - 2.0)
    for side in [-1.0, 1.0] {
      line(pen, ink, 2.0, [point(side * 3.5, -4.0), point(side * 7.5, 0.0), point(side * 3.5, 4.0)])
    }
  })
}

// A dashed line from a pool's spout to wherever its overflow would land.
pub fn paint_fall_line(
  pen: CanvasRenderingContext2D,
  garden: Garden,
  pool: Size,
  is_selected: Bool,
) {
  plant = garden.plants[pool]
  below = garden.pool_below(pool)
  if below is none and not is_selected { return }
  end = at(plant.spout_x(), below.map(other => garden.plants[other].rim_y()) else tree.height)
  color = if below is none { "rgb(255 248 220 / 0.5)" } else { "rgb(170 240 255 / 0.7)" }
  pen.save()
  pen.set_line_dash([3.0, 7.0])
  line(pen, color, if is_selected { 2.0 } else { 1.2 }, [at(plant.spout_x(), plant.spout_y()), end])
  pen.restore()
  line(pen, color, 2.0, [end + point(-5.0, -8.0), end + point(0.0, -2.0), end + point(5.0, -8.0)])
}

pub fn write(pen: CanvasRenderingContext2D, text: Str, color: Str, center: Point, size: Int = 14) {
  pen.font = "600 {size}px Helvetica, Arial, sans-serif"
  pen.text_align = :center
  pen.text_baseline = :middle
  pen.fill_style = color
  pen.fill_text(text, center.x, center.y + 1.0)
}

pub fn pill(pen: CanvasRenderingContext2D, color: Str, center: Point, width: F64, height: F64) {
  reach = point((width - height) / 2.0, 0.0)
  line(pen, color, height, [center - reach, center + reach])
}

table hunger_color(appetite: Appetite) -> Str {
  :content  => "#8fd16a"
  :hungry   => "#f2c14b"
  :starving => "#ff5f4d"
}

// A pool's letter and depth, with a bar that fills as its tadpole gets hungry. A small picture has
// room only for the letter.
pub fn paint_tag(
  pen: CanvasRenderingContext2D,
  world: World,
  pool: Size,
  is_selected: Bool,
  is_small: Bool,
) {
  plant = world.garden.plants[pool]
  tadpole = world.colony.nursery.tadpoles.get(pool)
  is_stranded = plant.water == 0 and tadpole is not none
  depth = if plant.water == 0 { "dry" } else { "{plant.depth_mm()} mm" }
  text = if is_small { words.pool_letter(pool) } else { "{words.pool_letter(pool)} · {depth}" }
  width = if is_small { 30.0 } else { 80.0 }
  fill = if is_stranded { "#ff8f7d" } else if is_selected { cream } else { "rgb(10 26 25 / 0.8)" }
  stamp(pen, bromeliad.base(plant) + point(0.0, 21.0), is_small, () => {
    pill(pen, fill, origin, width, 20.0)
    write(pen, text, if is_stranded or is_selected { ink } else { cream }, origin)
    if tadpole is some(tenant) { paint_hunger(pen, tenant.hunger, width * 0.75) }
  })
}

fn paint_hunger(pen: CanvasRenderingContext2D, hunger: Hunger, width: F64) {
  left = point(-width / 2.0, 14.0)
  filled = width * F64(hunger) / F64(nursery.most_hunger)
  line(pen, ink, 7.0, [left, left + point(width, 0.0)])
  line(pen, hunger_color(nursery.appetite(hunger)), 4.0, [left, left + point(filled, 0.0)])
}

// The height above the forest floor, up the side of the trunk.
pub fn paint_height_scale(pen: CanvasRenderingContext2D) {
  for meters in 8..=16 by 2 {
    y = tree.y_at(meters * 10)
    line(pen, "rgb(255 248 220 / 0.5)", 1.5, [at(0, y), at(7, y)])
    write(pen, "{meters} m", "rgb(255 248 220 / 0.6)", at(27, y), size: 13)
  }
}
