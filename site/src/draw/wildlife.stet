// Works out where each animal is to be seen, from what the colony says that it's doing.
import browser
import math { pi }
import ../rules/mother { Mother }
import ../rules/plant { Plant }
import ../rules/tree { Spot }
import ../rules/world { World }
import ./bromeliad
import ./frogs { Pose }
import ./shapes { Point, at, disc, ease, mix, point }
import ./timing

const hop_length = 56.0

fn feet(spot: Spot) -> Point { at(spot.x, spot.y()) }

pub fn pose(frog: Mother, plants: [Plant], fraction: F64) -> Pose {
  here = frog.spot
  if frog.pause > 0 and plants.first_where(plant => plant.perch.spot() == here) is some(plant) {
    return pose_at_pool(plant, (F64(frog.pause) - fraction) / F64(mother.ticks_at_pool))
  }

  next = if frog.pause > 0 { here } else { here.toward(frog.destination(plants), mother.pace) }
  if next == here { return Pose { feet: feet(here) } }
  gone = mix(F64(here.x + here.climbed), F64(next.x + next.climbed), fraction)
  leap = (pi * gone / hop_length).sin().abs()
  between = feet(here) + (feet(next) - feet(here)) * fraction
  if next.climbed == here.climbed {
    Pose { feet: between, facing: if next.x < here.x { -1.0 } else { 1.0 }, leap }
  } else {
    Pose {
      feet: between,
      pitch: if next.climbed > here.climbed { -pi / 2.0 } else { pi / 2.0 },
      leap: leap * 0.4,
    }
  }
}

// She springs up to the rim, peers in, and drops down again as `time_left` goes from 1 to 0.
fn pose_at_pool(plant: Plant, time_left: F64) -> Pose {
  up = ease(0.0, 0.2, time_left) - ease(0.8, 1.0, time_left)
  rim = bromeliad.lip(plant, -1.0) + point(-4.0, -3.0)
  Pose {
    feet: bromeliad.base(plant) + (rim - bromeliad.base(plant)) * up,
    pitch: 0.55 * up,
    leap: (pi * up).sin(),
  }
}

pub fn paint_mothers(pen: CanvasRenderingContext2D, world: World, fraction: F64) {
  seconds = timing.seconds(world, fraction)
  for frog in world.colony.mothers {
    paint_clutch(pen, frog)
    skin = frogs.skin_of(world, frog.id)
    frogs.paint_frog(
      pen,
      skin,
      pose(frog, world.garden.plants, fraction),
      seconds + F64(frog.id),
      has_rider: frog.has_rider,
    )
  }
}

// The tadpoles that wait in their jelly, in the leaf litter.
fn paint_clutch(pen: CanvasRenderingContext2D, frog: Mother) {
  for i in 0..frog.clutch - if frog.has_rider { 1 } else { 0 } {
    egg = feet(frog.home) + point(28.0 + 6.0 * F64(i), -3.0 - 6.0 * F64(i % 2))
    disc(pen, "rgb(225 245 235 / 0.7)", egg, 5.0)
    disc(pen, "#2b2226", egg, 2.2)
  }
}

const ticks_to_eat = 90.0

// The tadpole in a pool, if there is one, and the egg that it's eating.
pub fn paint_swimmer(pen: CanvasRenderingContext2D, world: World, pool: Size, fraction: F64) {
  tadpole = world.colony.nursery.tadpoles.get(pool) else return
  plant = world.garden.plants[pool]
  seconds = timing.seconds(world, fraction)
  floor = bromeliad.floor_y(plant)
  y = min(mix(bromeliad.surface_y(plant), floor, 0.45), floor - 5.0)
  middle = bromeliad.place(plant, 0.0, y - bromeliad.base(plant).y).x
  phase = seconds * 0.9 + F64(pool)
  roam = F64(plant.kind.mouth) * 0.22 * F64(plant.water) / F64(plant.capacity())

  if tadpole.fed_at is some(fed_at) {
    left = 1.0 - (timing.moment(world, fraction) - F64(fed_at)) / ticks_to_eat
    if left > 0.0 {
      disc(pen, "#fff6d8", point(middle, floor - 5.0), 4.5 * left.sqrt())
    }
  }

  skin = frogs.skin_of(world, tadpole.mother)
  center = point(middle + roam * phase.sin(), y)

  // It's foreshortened as it turns round.
  facing = (phase.cos().abs() * 5.0).clamp(0.5, 1.0).copysign(phase.cos())
  frogs.paint_tadpole(pen, tadpole, skin, center, facing, seconds)
}

const ticks_to_leave = 110.0

// A new froglet sits on the rim for a moment, and then hops away into the forest.
pub fn paint_froglets(pen: CanvasRenderingContext2D, world: World, fraction: F64) {
  for entry in world.colony.journal.entries {
    :emerged(froglet, pool) = entry.event else continue
    age = (F64(world.tick - entry.tick) + fraction) / ticks_to_leave
    if age >= 1.0 { return }
    plant = world.garden.plants[pool]
    rim = bromeliad.lip(plant, 1.0)
    away = max(age - 0.4, 0.0) / 0.6
    x = rim.x + 150.0 * away
    ground = F64(tree.limb_y(plant.perch.limb, x.to_int_clamped(0, tree.width)))
    feet_at = point(x, mix(rim.y - 4.0, ground, ease(0.05, 0.3, away)))
    shapes.glow(pen, "255 250 190", 0.7 * (1.0 - age), feet_at + point(0.0, -8.0), 42.0)
    pen.global_alpha = 1.0 - ease(0.8, 1.0, age)
    skin = frogs.skin_of(world, froglet)
    frogs.paint_frog(
      pen,
      skin,
      Pose { feet: feet_at, leap: (away * 4.0 * pi).sin().abs(), size: 0.62 },
      age * 5.0,
    )
    pen.global_alpha = 1
  }
}
