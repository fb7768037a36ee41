// The few shapes from which everything else is painted.
import browser
import math { tau }

pub data Point { x: F64, y: F64 }
pub Point is vector

pub fn at(x: Int, y: Int) -> Point { Point { x: F64(x), y: F64(y) } }
pub fn point(x: F64, y: F64) -> Point { Point { x, y } }

pub fn Point.distance_to(self, other: Point) -> F64 { (@x - other.x).hypot(@y - other.y) }

pub fn mix(from: F64, to: F64, share: F64) -> F64 { from + (to - from) * share }

// Rises smoothly from 0 at `low` to 1 at `high`.
pub fn ease(low: F64, high: F64, value: F64) -> F64 {
  share = ((value - low) / (high - low)).clamp(0.0, 1.0)
  share * share * (3.0 - 2.0 * share)
}

pub fn oval(
  pen: CanvasRenderingContext2D,
  color: Str,
  center: Point,
  width: F64,
  height: F64,
  angle: F64 = 0.0,
) {
  pen.fill_style = color
  pen.begin_path()
  pen.ellipse(center.x, center.y, width, height, angle, 0, tau)
  pen.fill()
}

pub fn disc(pen: CanvasRenderingContext2D, color: Str, center: Point, radius: F64) {
  oval(pen, color, center, radius, radius)
}

// A soft patch of light. `rgb` is its three channels, as in "255 240 200".
pub fn glow(pen: CanvasRenderingContext2D, rgb: Str, strength: F64, center: Point, radius: F64) {
  light = pen.create_radial_gradient(center.x, center.y, 0, center.x, center.y, radius)
  light.add_color_stop(0, "rgb({rgb} / {strength.to_fixed(3)})")
  light.add_color_stop(1, "rgb({rgb} / 0)")
  pen.fill_style = light
  pen.fill_rect(center.x - radius, center.y - radius, 2.0 * radius, 2.0 * radius)
}

fn trace(pen: CanvasRenderingContext2D, points: [Point]) {
  pen.begin_path()
  for next in points { pen.line_to(next.x, next.y) }
}

pub fn line(pen: CanvasRenderingContext2D, color: Str, width: F64, points: [Point]) {
  pen.stroke_style = color
  pen.line_width = width
  trace(pen, points)
  pen.stroke()
}

pub fn polygon(pen: CanvasRenderingContext2D, color: Str, points: [Point]) {
  pen.fill_style = color
  trace(pen, points)
  pen.fill()
}

pub fn curve(
  pen: CanvasRenderingContext2D,
  color: Str,
  width: F64,
  from: Point,
  bend: Point,
  to: Point,
) {
  pen.stroke_style = color
  pen.line_width = width
  pen.begin_path()
  pen.move_to(from.x, from.y)
  pen.quadratic_curve_to(bend.x, bend.y, to.x, to.y)
  pen.stroke()
}

// Fills a leaf that's pointed at both ends and arches toward `bend`, in the pen's current fill.
pub fn blade(pen: CanvasRenderingContext2D, root: Point, bend: Point, tip: Point, width: F64) {
  along = tip - root
  across = point(-along.y, along.x) * (width / max(root.distance_to(tip), 1.0))
  pen.begin_path()
  pen.move_to(root.x, root.y)
  pen.quadratic_curve_to(bend.x + across.x, bend.y + across.y, tip.x, tip.y)
  pen.quadratic_curve_to(bend.x - across.x, bend.y - across.y, root.x, root.y)
  pen.fill()
}

// A plain straight leaf. An angle of 0 points right, and a positive one turns it clockwise.
pub fn leaf(pen: CanvasRenderingContext2D, color: Str, root: Point, angle: F64, length: F64) {
  along = point(angle.cos(), angle.sin()) * length
  pen.fill_style = color
  blade(pen, root, root + along * 0.4, root + along, length * 0.4)
}

pub fn hsl(hue: F64, saturation: F64, lightness: F64) -> Text {
  "hsl({hue.to_fixed(0)} {saturation.to_fixed(0)}% {lightness.to_fixed(0)}%)"
}
