// The light and the water in the air. `moment` is the time in ticks, with a fraction.
import browser
import ../rules/garden { Garden, catcher }
import ../rules/tree
import ../rules/weather { Weather, scatter }
import ./shapes { at, ease, glow, line, oval, point }

fn time_of_day(moment: F64) -> F64 { (moment / F64(weather.ticks_per_day)).floor_mod(1.0) }

fn darkness(moment: F64) -> F64 {
  ease(0.74, 0.84, time_of_day(moment)) - ease(0.93, 1.0, time_of_day(moment))
}

fn weather_at(moment: F64) -> Weather {
  weather.on_day(weather.day_of(moment.to_int_clamped(low: 0)))
}

// From 1 while it rains, fading to 0 soon after.
fn cloudiness(moment: F64) -> F64 {
  today = weather_at(moment)
  rain_ends = F64(today.rain_ticks) / F64(weather.ticks_per_day)
  if today.rain == 0 { return 0.0 }
  ease(0.0, 0.02, time_of_day(moment)) - ease(rain_ends, rain_ends + 0.07, time_of_day(moment))
}

// Tints the forest for the weather and the hour. The plants and frogs are painted over this, so
// they stay easy to see at night.
pub fn paint_light(pen: CanvasRenderingContext2D, moment: F64) {
  (dark, cloud) = (darkness(moment), cloudiness(moment))
  pen.fill_style = "rgb(6 18 48 / {(0.6 * dark + 0.13 * cloud).to_fixed(3)})"
  pen.fill_rect(0, 0, tree.width, tree.height)

  shaft = pen.create_linear_gradient(0, 0, 0, tree.height)
  shaft.add_color_stop(
    0,
    "rgb(255 244 180 / {(0.03 + 0.13 * (1.0 - cloud) * (1.0 - dark)).to_fixed(3)})",
  )
  shaft.add_color_stop(1, "rgb(255 244 180 / 0)")
  pen.fill_style = shaft
  for gap in weather.gaps {
    for inset in [-8, 10, 32] {
      pen.fill_rect(gap.left + inset, 0, gap.right - gap.left - 2 * inset, tree.height)
    }
  }

  if weather_at(moment) == :mist {
    paint_mist(pen, moment, (0.16 + 0.26 * cloud) * (1.0 - 0.6 * dark))
  } else if cloud > 0.0 {
    paint_distant_rain(pen, moment, cloud)
  }

  if dark > 0.0 { paint_fireflies(pen, moment, dark) }
}

// This rain falls far behind the tree, and is only scenery.
fn paint_distant_rain(pen: CanvasRenderingContext2D, moment: F64, cloud: F64) {
  pen.stroke_style = "rgb(210 240 240 / {(0.13 * cloud).to_fixed(3)})"
  pen.line_width = 0.8
  pen.begin_path()
  for i in 0..130 {
    x = 130 + scatter(i) % (tree.width - 130)
    y = 60.0 + (F64(scatter(i + 500) % 700) + moment * F64(14 + i % 6)).floor_mod(700.0)
    pen.move_to(x, y)
    pen.line_to(x, y + 16.0)
  }

  pen.stroke()
}

// Banks of mist that drift to and fro. They keep clear of the trunk, where the heights are written.
fn paint_mist(pen: CanvasRenderingContext2D, moment: F64, thickness: F64) {
  for i in 0..15 {
    drift = 50.0 * (moment / 90.0 + F64(i) * 1.7).sin()
    pen.save()
    pen.translate(F64(390 + i * 263 % 680) + drift, 105 + i * 40)
    pen.scale(5.5, 1.0)
    glow(pen, "250 247 240", thickness, point(0.0, 0.0), 52.0)
    pen.restore()
  }
}

fn paint_fireflies(pen: CanvasRenderingContext2D, moment: F64, dark: F64) {
  for i in 0..30 {
    phase = moment / 25.0 + F64(i) * 1.7
    spot = at(scatter(i) % tree.width, 90 + scatter(i + 99) % 600)
      + point(26.0 * (phase * 0.7).sin(), 14.0 * phase.cos())
    brightness = dark * ease(-0.4, 0.8, (phase * 2.3).sin())
    glow(pen, "215 255 120", brightness * 0.5, spot, 13.0)
    glow(pen, "250 255 210", brightness, spot, 3.0)
  }
}

// Each streak and bead here is water that the garden is counting.
pub fn paint_drips(pen: CanvasRenderingContext2D, garden: Garden, fraction: F64) {
  for drip in garden.drips {
    y = F64(drip.y) + F64(drip.source.speed) * fraction
    head = point(F64(drip.x), y)
    if landing(garden, drip.x, drip.y, y) is some(rim_y) {
      paint_splash(pen, F64(drip.x), rim_y)
    } else if drip.source is :sky {
      line(pen, "rgb(225 248 255 / 0.75)", 1.5, [head - point(0.0, 20.0), head])
    } else {
      size = min(1.9 * F64(drip.drops).cbrt(), 5.0)
      oval(pen, "#bdf3f7", head, size, size * 1.9)
    }
  }
}

fn landing(garden: Garden, x: Int, from_y: Int, to_y: F64) -> F64? {
  pool = try catcher(garden.plants, x, from_y, to_y.to_int_clamped(-100, 1000))
  F64(garden.plants[pool].rim_y())
}

fn paint_splash(pen: CanvasRenderingContext2D, x: F64, y: F64) {
  for side in [-1.0, 1.0] {
    line(pen, "rgb(230 252 255 / 0.8)", 1.1, [
      point(x + side * 1.5, y + 2.0),
      point(x + side * 5.0, y - 4.0),
    ])
  }
}
