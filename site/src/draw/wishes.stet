// What the followed mother likes and means to do, drawn over the scene in her color.
import browser
import ../rules/family
import ../rules/mother { Mother }
import ../rules/tree
import ../rules/world { World }
import ../words
import ./bromeliad
import ./frogs
import ./marks { cream, ink, origin }
import ./shapes { Point, at, disc, point }

// A band across the picture. She likes the height of any plant whose base is in it.
pub fn paint_heights(pen: CanvasRenderingContext2D, world: World, frog: Mother) {
  height = world.colony.family.frogs[frog.id].taste.height
  top = tree.y_at(height + family.height_leeway + 1)
  bottom = tree.y_at(height - family.height_leeway)
  pen.fill_style = "rgb(255 248 220 / 0.13)"
  pen.fill_rect(0, top, tree.width, bottom - top)
  for y in [top, bottom] {
    shapes.line(pen, "rgb(255 248 220 / 0.45)", 1.0, [at(0, y), at(tree.width, y)])
  }

  marks.write(pen, "Heights that {words.frog_name(frog.id)} likes", cream, at(215, top + 14))
}

// A trail of dots along the way that she's about to go, as far as the last stop of her round.
pub fn paint_trail(pen: CanvasRenderingContext2D, world: World, frog: Mother) {
  plants = world.garden.plants
  color = frogs.skin_of(world, frog.id).back
  ahead = if frog.errand is :carrying(_) { frog.memory.next_round() } else { frog.memory.round }
  var stop = frog.spot
  for next in [frog.destination(plants)] + ahead.map(note => plants[note.pool].perch.spot()) {
    for dot in tree.trail(stop, next, 16) { disc(pen, color, at(dot.x, dot.y() + 9), 2.0) }

    stop = next
  }
}

// A heart on each vacant pool that she likes, and a number on each stop of her round.
pub fn paint_badges(pen: CanvasRenderingContext2D, world: World, frog: Mother, is_small: Bool) {
  taste = world.colony.family.frogs[frog.id].taste
  color = frogs.skin_of(world, frog.id).back
  plan = frog.memory.plan()
  for pool, plant in world.garden.plants {
    marks.stamp(pen, bromeliad.base(plant) + point(48.0, 21.0), is_small, () => {
      if plan.find_where(note => note.pool == pool) is some(stop) {
        disc(pen, ink, origin, 12.0)
        disc(pen, color, origin, 10.5)
        marks.write(pen, "{stop + 1}", ink, origin)
      } else if taste.likes(plant) and not world.colony.nursery.tadpoles.has(pool) {
        disc(pen, ink, origin, 12.0)
        paint_heart(pen, color)
      }
    })
  }
}

fn paint_heart(pen: CanvasRenderingContext2D, color: Str) {
  for side in [-1.0, 1.0] { disc(pen, color, point(side * 3.4, -2.0), 4.0) }

  shapes.polygon(pen, color, [point(-6.6, 0.5), point(0.0, -2.0), point(6.6, 0.5), point(0.0, 7.5)])
}

pub fn paint_name(pen: CanvasRenderingContext2D, frog: Mother, feet: Point, is_small: Bool) {
  name = words.frog_name(frog.id)
  marks.stamp(pen, feet + point(2.0, -56.0), is_small, () => {
    marks.pill(pen, "rgb(10 26 25 / 0.6)", origin, 18.0 + 7.0 * F64(name.char_count()), 17.0)
    marks.write(pen, name, cream, origin, size: 12)
  })
}
