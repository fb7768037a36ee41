// Puts the picture together, from back to front.
import browser
import ../rules/family { Line }
import ../rules/mother { Mother }
import ../rules/tree
import ../rules/weather
import ../rules/world { World }
import ./bromeliad
import ./forest
import ./frogs
import ./marks
import ./moss
import ./shapes
import ./sky
import ./timing
import ./wildlife
import ./wishes
import ./wood

// Wipes a canvas, and scales its pen so that `width` units of the picture go across it.
pub fn clear(pen: CanvasRenderingContext2D, width: Int) {
  pen.reset()
  scale = F64(pen.canvas.width) / F64(width)
  pen.scale(scale, scale)
  pen.line_cap = :round
  pen.line_join = :round
}

pub fn paint_backdrop(pen: CanvasRenderingContext2D, is_parched: Bool) {
  clear(pen, tree.width)
  forest.paint_distance(pen)
  wood.paint(pen)
  forest.paint_canopy(pen)
  if is_parched { forest.parch(pen) }
  marks.paint_height_scale(pen)
}

// What the player is attending to, and whether that's on a small screen.
pub data Focus { pool: Size, mother: Mother?, is_dragging: Bool, is_small: Bool }

// `fraction` is how much of the next tick has passed, by which moving things are carried on.
pub fn paint(pen: CanvasRenderingContext2D, world: World, fraction: F64, focus: Focus) {
  seconds = timing.seconds(world, fraction)
  clear(pen, tree.width)
  sky.paint_light(pen, timing.moment(world, fraction))
  if focus.mother is some(frog) {
    if focus.is_dragging { wishes.paint_heights(pen, world, frog) }
    wishes.paint_trail(pen, world, frog)
  }

  for pool, plant in world.garden.plants {
    bromeliad.paint(pen, plant, seconds, () => wildlife.paint_swimmer(pen, world, pool, fraction))
  }

  count = world.garden.plants.size
  for pool in 0..count {
    moss.paint_wick(pen, world, pool, seconds)
    marks.paint_fall_line(pen, world.garden, pool, pool == focus.pool)
  }

  sky.paint_drips(pen, world.garden, fraction)
  for pool in 0..count { moss.paint_sign(pen, world, pool, focus.is_small) }
  for pool in 0..count {
    marks.paint_tag(pen, world, pool, pool == focus.pool, focus.is_small)
  }

  wildlife.paint_froglets(pen, world, fraction)
  wildlife.paint_mothers(pen, world, fraction)
  if focus.mother is some(frog) {
    feet = wildlife.pose(frog, world.garden.plants, fraction).feet
    wishes.paint_badges(pen, world, frog, focus.is_small)
    wishes.paint_name(pen, frog, feet, focus.is_small)
  }

  marks.paint_handle(pen, world.garden.plants[focus.pool], focus.is_small)
}

// How much of the picture, each way, is in a close-up.
const close_up_width = 136

pub fn paint_close_up(pen: CanvasRenderingContext2D, world: World, pool: Size, fraction: F64) {
  plant = world.garden.plants[pool]
  seconds = timing.seconds(world, fraction)
  clear(pen, close_up_width)
  pen.translate(close_up_width / 2 - plant.mouth_x(), close_up_width - 18 - plant.perch.y())
  limb = if weather.is_dry_season(world.tick) { "#7d5f26" } else { "#3f6a2e" }
  shapes.oval(pen, limb, bromeliad.base(plant) + shapes.point(0.0, 18.0), 130.0, 19.0)
  bromeliad.paint(pen, plant, seconds, () => wildlife.paint_swimmer(pen, world, pool, fraction))
  moss.paint_wick(pen, world, pool, seconds)
  sky.paint_drips(pen, world.garden, fraction)
  wildlife.paint_froglets(pen, world, fraction)
  wildlife.paint_mothers(pen, world, fraction)
}

// A frog of each color, sitting in a row.
pub fn paint_portrait(pen: CanvasRenderingContext2D) {
  clear(pen, 220)
  shapes.line(pen, "#3f6a2e", 6.0, [shapes.at(6, 50), shapes.at(214, 50)])
  for i, line in Line.all {
    pose = frogs.Pose { feet: shapes.at(32 + 52 * i, 47), facing: if i < 2 { 1.0 } else { -1.0 } }
    frogs.paint_frog(pen, frogs.skin(line), pose, 0.0)
  }
}
