// The trunk, its limbs and the liana, with all that grows on them by itself.
import browser
import math { pi }
import random { Rng }
import ../rules/colony
import ../rules/tree
import ./shapes { Point, at, curve, disc, hsl, leaf, line, mix, point, polygon }

const limb_end = 1085

pub fn paint(pen: CanvasRenderingContext2D) {
  var rng = random.new(3)
  for limb in 1..=tree.top_limb { paint_limb(pen, edit rng, limb) }
  paint_trunk(pen, edit rng)
  for limb in 1..=tree.top_limb {
    paint_moss(pen, edit rng, limb)
    paint_litter(pen, edit rng, limb)
  }

  paint_liana(pen, edit rng)
}

// A limb tapers to its tip, and flares where it meets the trunk.
fn girth(x: Int) -> F64 {
  mix(36.0, 11.0, F64(x) / F64(limb_end))
    + 60.0 * (-F64(x - 80) / 55.0).exp()
    + 2.0 * (F64(x) / 47.0).sin()
}

// A line along a limb, where `depth` goes from 0 on top to 1 underneath.
fn grain(limb: Int, depth: F64, from: Int = 80, to: Int = limb_end) -> List<Point> {
  var points = List<Point>()
  for x in from..=to by 15 {
    points.push(at(x, tree.limb_y(limb, x)) + point(0.0, girth(x) * depth))
  }

  points
}

fn paint_limb(pen: CanvasRenderingContext2D, edit rng: Rng, limb: Int) {
  for _ in 0..16 { hanging_moss(pen, edit rng, limb) }

  for (depth, color) in [(1.0, "#261c17"), (0.78, "#3b2b20"), (0.45, "#523c2a")] {
    polygon(pen, color, grain(limb, 0.0) + grain(limb, depth).reversed())
  }

  for _ in 0..46 {
    from = 90 + rng.below(900)
    color = if rng.chance(0.6) { "rgb(20 12 8 / 0.35)" } else { "rgb(160 130 90 / 0.2)" }
    line(
      pen,
      color,
      1.2,
      grain(limb, 0.2 + rng.float() * 0.7, from: from, to: from + 30 + rng.below(60)),
    )
  }

  for _ in 0..16 {
    x = limb_end - rng.below(45)
    color = hsl(105.0 + rng.float() * 35.0, 45.0, 20.0 + rng.float() * 16.0)
    leaf(pen, color, at(x, tree.limb_y(limb, x) + 6), rng.normal() * 0.9, 30.0 + rng.float() * 16.0)
  }
}

fn hanging_moss(pen: CanvasRenderingContext2D, edit rng: Rng, limb: Int) {
  x = 140 + rng.below(900)
  for _ in 0..5 {
    top = at(x + rng.below(14), tree.limb_y(limb, x) + 10)
    fall = point(rng.normal() * 2.0, girth(x) + rng.float() * 26.0)
    curve(
      pen,
      "rgb(120 165 110 / 0.35)",
      1.2,
      top,
      top + fall * 0.5 + point(rng.normal() * 4.0, 0.0),
      top + fall,
    )
  }
}

fn trunk_edge(y: Int) -> F64 { 104.0 + F64(y) / 45.0 + 5.0 * (F64(y) / 80.0).sin() }

// A line down the trunk, where `across` goes from 0 at the picture's edge to 1 at the trunk's.
fn trunk_grain(across: F64, from: Int = -20, to: Int = tree.height + 20) -> List<Point> {
  var points = List<Point>()
  for y in from..=to by 20 { points.push(point(trunk_edge(y) * across, F64(y))) }

  points
}

fn paint_trunk(pen: CanvasRenderingContext2D, edit rng: Rng) {
  for (across, color) in [
    (1.0, "#523c2a"), (0.84, "#443123"), (0.56, "#35271d"), (0.26, "#261c17"),
  ] {
    polygon(pen, color, trunk_grain(-0.1) + trunk_grain(across).reversed())
  }

  for _ in 0..110 {
    from = rng.below(tree.height) - 40
    color = if rng.chance(0.7) { "rgb(15 9 6 / 0.35)" } else { "rgb(160 130 90 / 0.16)" }
    line(
      pen,
      color,
      1.0 + rng.float() * 1.5,
      trunk_grain(rng.float(), from: from, to: from + 40 + rng.below(90)),
    )
  }

  for _ in 0..15 {
    patch = point(rng.float() * 100.0, rng.float() * F64(tree.height))
    for _ in 0..45 {
      speck = patch + point(rng.normal() * 6.0, rng.normal() * 15.0)
      disc(pen, "rgb(95 140 60 / 0.25)", speck, 1.0 + rng.float() * 2.5)
    }
  }
}

fn paint_moss(pen: CanvasRenderingContext2D, edit rng: Rng, limb: Int) {
  line(pen, "#3f6a2e", 6.0, grain(limb, 0.06, from: 95))
  for _ in 0..620 {
    x = 90 + rng.below(limb_end - 90)
    depth = rng.float() * rng.float()
    color = hsl(82.0 + rng.float() * 28.0, 46.0, 42.0 - depth * 22.0 - rng.float() * 8.0)
    disc(
      pen,
      color,
      at(x, tree.limb_y(limb, x)) + point(0.0, depth * 11.0),
      1.2 + rng.float() * 2.0,
    )
  }

  for _ in 0..4 {
    x = 205 + rng.below(50)
    fern(pen, at(x, tree.limb_y(limb, x)), rng.normal() * 20.0, 26.0 + rng.float() * 24.0)
  }
}

fn fern(pen: CanvasRenderingContext2D, root: Point, lean: F64, height: F64) {
  for i in 1..10 {
    share = F64(i) / 10.0
    node = root + point(lean * share * share, -height * share)
    for angle in [-0.35, pi + 0.35] {
      leaf(pen, "#5f9c4a", node, angle + lean / 60.0, 13.0 * (1.1 - share))
    }
  }
}

// The dead leaves in which a mother lives and keeps her eggs.
fn paint_litter(pen: CanvasRenderingContext2D, edit rng: Rng, limb: Int) {
  for _ in 0..22 {
    x = colony.home_x - 32 + rng.below(70)
    color = hsl(22.0 + rng.float() * 20.0, 52.0, 24.0 + rng.float() * 20.0)
    angle = if rng.chance(0.5) { -rng.float() * 0.5 } else { pi + rng.float() * 0.5 }
    leaf(pen, color, at(x, tree.limb_y(limb, x) + 2 + rng.below(7)), angle, 24.0)
  }
}

fn paint_liana(pen: CanvasRenderingContext2D, edit rng: Rng) {
  for (phase, color) in [(0.0, "#3a3320"), (pi, "#6b6236")] {
    strand = List.filled_by(125, i => {
      at(tree.liana_x, i * 6) + point(3.5 * (F64(i) / 2.4 + phase).sin(), 0.0)
    })

    line(pen, color, 4.5, strand)
  }

  for y in 70..tree.height by 31 {
    angle = if y % 2 == 0 { 0.6 } else { pi - 0.6 }
    color = hsl(110.0 + rng.float() * 25.0, 42.0, 26.0 + rng.float() * 12.0)
    leaf(pen, color, at(tree.liana_x, y), angle + rng.normal() * 0.25, 18.0 + rng.float() * 9.0)
  }
}
