// The misty distance and the canopy overhead. These are on the canvas that's kept still, and
// aren't painted on every frame.
import browser
import math { pi, tau }
import random { Rng }
import ../rules/tree
import ../rules/weather
import ./shapes { at, glow, hsl, leaf, line, mix, point }

const width = F64(tree.width)
const height = F64(tree.height)

pub fn paint_distance(pen: CanvasRenderingContext2D) {
  var rng = random.new(11)
  air = pen.create_linear_gradient(0, 0, 0, height)
  air.add_color_stop(0, "#a9cfa2")
  air.add_color_stop(0.3, "#4f9480")
  air.add_color_stop(0.7, "#1f5a56")
  air.add_color_stop(1, "#0e3236")
  pen.fill_style = air
  pen.fill_rect(0, 0, width, height)

  for nearness in [0.2, 0.55, 1.0] {
    for i in 0..6 {
      distant_tree(pen, edit rng, (F64(i) + rng.float()) * width / 6.0, nearness)
    }

    for _ in 0..4 {
      glow(pen, "150 205 180", 0.1, point(rng.float() * width, rng.float() * height), 330.0)
    }
  }

  for i in 0..13 { palm(pen, edit rng, F64(i) * 92.0) }
  for gap in weather.gaps {
    glow(pen, "255 250 205", 0.8, at((gap.left + gap.right) / 2, -10), 190.0)
  }
}

fn distant_tree(pen: CanvasRenderingContext2D, edit rng: Rng, x: F64, nearness: F64) {
  color = "rgb(12 58 56 / {mix(0.06, 0.2, nearness).to_fixed(2)})"
  lean = rng.normal() * 30.0
  shapes.curve(
    pen,
    color,
    mix(9.0, 30.0, nearness),
    point(x, height + 20.0),
    point(x + lean, 350.0),
    point(x - lean, -20.0),
  )
  for _ in 0..3 {
    crown = point(x + rng.normal() * 45.0, 40.0 + rng.float() * 520.0)
    for _ in 0..22 {
      root = crown + point(rng.normal() * 34.0, rng.normal() * 11.0)
      leaf(pen, color, root, rng.float() * pi, mix(16.0, 32.0, nearness))
    }
  }
}

// The top of an understory palm, far below.
fn palm(pen: CanvasRenderingContext2D, edit rng: Rng, x: F64) {
  heart = point(x, height + 15.0 + rng.float() * 25.0)
  color = hsl(172.0, 55.0, 10.0 + rng.float() * 5.0)
  for i in 0..11 {
    angle = pi + pi * (F64(i) + rng.float()) / 11.0
    reach = point(angle.cos(), angle.sin()) * (75.0 + rng.float() * 45.0)
    pen.fill_style = color
    shapes.blade(pen, heart, heart + reach * 0.6 + point(0.0, -18.0), heart + reach, 13.0)
  }
}

// The leaves overhead, which part wherever the weather has a gap.
pub fn paint_canopy(pen: CanvasRenderingContext2D) {
  var rng = random.new(5)
  for (drop, lightness) in [(52.0, 12.0), (38.0, 18.0), (20.0, 26.0)] {
    for _ in 0..330 {
      x = rng.below(tree.width + 40) - 20
      clearance = weather.gaps.map(gap => max(gap.left - x, x - gap.right)).min() else 0
      if clearance < 22 { continue }
      thickness = drop * shapes.ease(0.0, 110.0, F64(clearance))
      color = hsl(118.0 + rng.float() * 40.0, 46.0, lightness + rng.float() * 7.0)
      root = point(F64(x), rng.float() * (thickness + 12.0) - 14.0)
      angle = rng.float() * pi
      length = 24.0 + rng.float() * 22.0
      leaf(pen, color, root, angle, length)
      line(pen, "rgb(190 235 150 / 0.12)", 0.8, [
        root,
        root + point(angle.cos(), angle.sin()) * (length * 0.85),
      ])
    }
  }
}

// Turns all that has been painted so far to the colors of straw and dust, keeping its shading.
pub fn parch(pen: CanvasRenderingContext2D) {
  dust = pen.create_linear_gradient(0, 0, 0, height)
  dust.add_color_stop(0, "rgb(214 168 84 / 0.92)")
  dust.add_color_stop(1, "rgb(150 98 62 / 0.92)")
  pen.save()
  pen.global_composite_operation = :color
  pen.fill_style = dust
  pen.fill_rect(0, 0, width, height)
  pen.restore()
}
