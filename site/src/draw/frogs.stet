// Frogs and tadpoles. Each is painted at the origin, facing right, and the pen puts it in place.
import browser
import math { pi }
import ../rules/family { Line }
import ../rules/nursery { Tadpole }
import ../rules/world { World }
import ./shapes { Point, curve, disc, ease, line, mix, oval, point }

pub data Skin { back: Literal, legs: Literal, spots: Literal }

pub fn skin(line: Line) -> Skin {
  match line {
    :blue_jeans => Skin { back: "#ff4a32", legs: "#3d6ee6", spots: "#7d1410" }
    :emerald => Skin { back: "#3fdc7a", legs: "#c3d94a", spots: "#0c3d22" }
    :golden => Skin { back: "#ffc928", legs: "#f3ead0", spots: "#3a2608" }
    :azure => Skin { back: "#58b4ff", legs: "#5560d8", spots: "#12265e" }
  }
}

pub fn skin_of(world: World, frog: Size) -> Skin { skin(world.colony.family.frogs[frog].line) }

// `leap` goes from 0, for a frog that's sitting, to 1 at the top of a hop.
pub data Pose { feet: Point, facing: F64 = 1.0, pitch: F64 = 0.0, leap: F64 = 0.0, size: F64 = 1.0 }

const tadpole_color = "#2b2226"

pub fn paint_frog(
  pen: CanvasRenderingContext2D,
  skin: Skin,
  pose: Pose,
  seconds: F64,
  has_rider: Bool = false,
) {
  pen.save()
  pen.translate(pose.feet.x, pose.feet.y)
  pen.scale(pose.facing * pose.size, pose.size)
  pen.rotate(pose.pitch)
  pen.translate(0, -13.0 * pose.leap)
  paint_body(pen, skin, seconds)
  paint_legs(pen, skin, pose.leap)
  if has_rider {
    curve(pen, tadpole_color, 2.6, point(-3.0, -24.0), point(-12.0, -22.0), point(-17.0, -14.0))
    oval(pen, tadpole_color, point(-1.0, -25.0), 6.0, 4.0, angle: -0.45)
    disc(pen, "#f4f1e4", point(2.0, -27.0), 1.0)
  }

  pen.restore()
}

fn paint_body(pen: CanvasRenderingContext2D, skin: Skin, seconds: F64) {
  oval(pen, "rgb(10 20 15 / 0.55)", point(0.0, -13.0), 17.0, 11.0, angle: -0.5)
  oval(pen, skin.back, point(0.0, -13.0), 16.0, 9.8, angle: -0.5)
  oval(pen, skin.back, point(12.0, -21.0), 10.0, 6.4, angle: -0.1)

  // Her throat pulses as she breathes.
  oval(pen, skin.back, point(11.0, -16.0), 6.0, 3.6 + 0.7 * (seconds * 9.0).sin())
  for (x, y) in [(-8.0, -13.0), (-3.0, -18.0), (3.0, -20.0), (0.0, -13.0), (6.0, -15.0)] {
    disc(pen, skin.spots, point(x, y), 1.1)
  }

  curve(
    pen,
    "rgb(255 255 255 / 0.45)",
    1.5,
    point(-9.0, -16.5),
    point(-4.0, -22.0),
    point(4.0, -23.0),
  )
  curve(pen, skin.spots, 0.7, point(21.0, -20.5), point(17.0, -18.0), point(12.0, -18.5))
  disc(pen, skin.back, point(13.0, -25.0), 4.4)
  disc(pen, "#0d0b10", point(13.6, -24.4), 3.3)
  disc(pen, "#ffffff", point(14.6, -25.6), 1.0)
}

fn paint_legs(pen: CanvasRenderingContext2D, skin: Skin, leap: F64) {
  hip = point(-11.0, -8.0)
  knee = point(mix(0.0, -16.0, leap), mix(-8.0, 0.0, leap))
  heel = point(mix(-12.0, -27.0, leap), mix(-1.5, 3.0, leap))
  toes = point(mix(-1.0, -33.0, leap), mix(-0.5, 9.0, leap))
  line(pen, skin.legs, 7.0, [hip, knee])
  line(pen, skin.legs, 4.2, [knee, heel])
  line(pen, skin.legs, 2.4, [heel, toes])

  hand = point(mix(11.0, 17.0, leap), mix(-0.8, -5.0, leap))
  line(pen, skin.legs, 3.0, [point(7.0, -12.0), point(7.0 + 3.0 * leap, -6.0), hand])
  for tip in [toes + point(2.0, 0.0), hand + point(2.5, 0.3), hand + point(-1.5, 0.8)] {
    disc(pen, skin.legs, tip, 1.5)
  }
}

// As it grows, a tadpole gets its legs, takes on its mother's color and loses its tail.
pub fn paint_tadpole(
  pen: CanvasRenderingContext2D,
  tadpole: Tadpole,
  skin: Skin,
  center: Point,
  facing: F64,
  seconds: F64,
) {
  grown = F64(tadpole.growth) / F64(nursery.full_grown)
  size = mix(0.8, 1.3, grown)
  pen.save()
  pen.translate(center.x, center.y)
  pen.scale(facing * size, size)

  // A hungry tadpole begs by quivering.
  wag = (
    seconds * if nursery.appetite(tadpole.hunger) is :content { 2.4 * pi } else { 8.0 * pi }
  ).sin()
  tail = mix(19.0, 7.0, ease(0.75, 1.0, grown))
  pen.fill_style = "rgb(43 34 38 / 0.8)"
  shapes.blade(pen, point(-1.0, 0.0), point(-tail * 0.5, -2.5 * wag), point(-tail, 3.0 * wag), 5.0)
  if grown > 0.45 {
    line(pen, skin.legs, 1.4, [point(-3.0, 2.0), point(-4.0, 6.0), point(-8.0, 6.5 + wag)])
  }

  if grown > 0.7 {
    line(pen, skin.legs, 1.2, [point(2.0, 3.0), point(4.0, 6.5)])
  }

  oval(pen, tadpole_color, point(0.0, 0.0), 6.2, 4.3)
  pen.global_alpha = ease(0.55, 1.0, grown)
  oval(pen, skin.back, point(0.0, 0.0), 6.2, 4.3)
  pen.global_alpha = 1
  disc(pen, "#f4f1e4", point(3.2, -1.3), 1.3)
  disc(pen, "#0d0b10", point(3.5, -1.3), 0.75)
  pen.restore()
}
