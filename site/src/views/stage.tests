// These read the picture back, a pixel at a time.
import json
import test_tabs { BrowserTab, TestColor, css, wait }
import ../helpers { color_at, in_pixels, is_water, open_game, open_saved, paused }
import ../rules/garden { Garden }
import ../rules/playing { untouched_until }
import ../rules/tree { Perch }
import ../rules/world { World }

with test_tabs

const yellow = TestColor { r: 242, g: 193, b: 75, a: 255 }
const ink = TestColor { r: 10, g: 26, b: 25, a: 255 }

test "a pool that's partly full is drawn to its depth" {
  tab = paused(open_game())

  // Pool D's floor is at 502 and its brim at 455. As a Neoregelia it keeps 20 mm of its 32.
  tab.click("Next pool")
  tab.click("Next pool")
  tab.type("Kind", "Neoregelia")
  tab.type("Kind", "Guzmania")
  wait(250ms)
  expect is_water(color_at(tab, 918, 477)) and not is_water(color_at(tab, 918, 468))
}

test "a tadpole is drawn in its own pool, over a bar that's as long as it's hungry" {
  // The tadpole in pool D is at 30% by now, and this puts it at 60%.
  hungrier =
    json.encode(untouched_until(567)).replace(`"mother":0,"hunger":299`, `"mother":0,"hunger":599`)
  tab = paused(open_saved(json.decode<World>(hungrier)))
  expect color_at(tab, 907, 542) == yellow and color_at(tab, 918, 542) == ink
  across = [895, 900, 905, 910, 915]
  expect across.any(x => color_at(tab, x, 478).b < 60)
  expect across.all(x => is_water(color_at(tab, x - 455, 349)))
}

test "a tadpole that has just been left has an egg in its pool, until it has eaten it" {
  tab = paused(open_saved(untouched_until(268)))
  for _ in 0..2 { tab.click("Next pool") }
  expect tab.texts(css("#hunger")) == ["0%"]
  expect tab.texts(css(".round li")) == ["Pool D was 30% hungry"]

  // As with any egg, she's in front of it until she has sprung up to the rim.
  egg = TestColor { r: 255, g: 246, b: 216, a: 255 }
  tab.click("1×")
  wait(750ms)
  expect color_at(tab, 905, 497) == egg
  wait(5s)
  expect color_at(tab, 905, 497) != egg
}

test "the stops of her round are marked in her color, and other pools aren't" {
  var world = untouched_until(900)
  tab = paused(open_saved(world))
  red = TestColor { r: 255, g: 74, b: 50, a: 255 }
  expect color_at(tab, 960, 528) == red and color_at(tab, 505, 399) == red
  expect color_at(tab, 595, 548) != red

  // Pool B is second until she has fed pool D, and a 2 takes more ink than a 1.
  as_second = ink_near(tab, 498, 399)
  tab.close()
  while world.colony.mothers[0].memory.round.map(note => Int(note.pool)) != [1] { world.advance() }
  expect ink_near(paused(open_saved(world)), 498, 399) < as_second
}

fn ink_near(tab: BrowserTab, x: Int, y: Int) -> Int {
  [-3, -2, -1, 0, 1, 2, 3].sum(dx => [-4, 0, 4].sum(dy => 255 - color_at(tab, x + dx, y + dy).r))
}

test "an arrow marks where one pool's overflow would land in another" {
  // The rain is over, so there's no real water at pool B's rim, under pool A's spout.
  tab = paused(open_saved(untouched_until(567)))
  expect color_at(tab, 445, 322).b > 150
  tab.click("Previous pool")
  tab.type("Tilt", "-10")
  wait(250ms)
  expect color_at(tab, 445, 322).b < 100
}

test "a tadpole whose pool has dried up is flagged, and its death is in the news" {
  // The first shower is over and pool D has its tadpole, when every pool is emptied.
  wet = untouched_until(330)
  var dry = Garden()
  for plant in wet.garden.plants { _ = dry.plant(plant.kind, plant.perch) }

  var world =
    json.decode<World>(json.encode(wet).replace(json.encode(wet.garden), json.encode(dry)))
  while world.colony.nursery.tadpoles[3].stranded_ticks < 380 { world.advance() }
  tab = paused(open_saved(world))
  expect color_at(tab, 870, 528) == TestColor { r: 255, g: 143, b: 125, a: 255 }
  tab.click("Previous pool")
  tab.click("Previous pool")
  expect tab.has_text(css(".tenant"), "stranded, and needs water")
  tab.click("1×")
  wait(1250ms)
  expect tab.texts(css(".news")) == ["Pumi’s tadpole in pool D has dried out."]
}

test "a wick is drawn in straw under a pause sign while it rests, and under a drop while it works" {
  straw = TestColor { r: 217, g: 192, b: 138, a: 255 }
  green = TestColor { r: 63, g: 220, b: 143, a: 255 }

  // Pool D's wick hangs from its left lip, and has nothing to fill until pool E is moved under it.
  var world = untouched_until(1400)
  _ = world.plant(:saucer, Perch { limb: 1, x: 850 })
  world.set_wick(3, true)
  tab = paused(open_saved(world))
  expect color_at(tab, 865, 491) == straw and color_at(tab, 869, 450) == ink
  for control in ["Previous pool", "Previous pool", "Move right"] { tab.click(control) }
  wait(250ms)
  expect color_at(tab, 865, 491) == green and is_water(color_at(tab, 869, 450))
  for control in ["Previous pool", "Take it off"] { tab.click(control) }
  wait(250ms)
  expect not [straw, green].has(color_at(tab, 865, 491)) and not is_water(color_at(tab, 869, 450))
}

fn is_forest_green(tab: BrowserTab) -> Bool {
  color = tab.color_at(css("#forest"), in_pixels(tab, 780), in_pixels(tab, 310))
  color.g > color.r
}

test "the forest is parched and misty for just as long as the dry season lasts" {
  (tick, is_dry_at_first) = each((16_190, false), (21_590, true))
  tab = open_saved(untouched_until(tick))
  expect is_forest_green(tab) != is_dry_at_first
  wait(2s)
  expect is_forest_green(tab) == is_dry_at_first

  // In front of the forest there's either a pale bank of mist, or the dark tint of a rain cloud.
  air = color_at(tab, 653, 145)
  expect (air.a > 70 and air.r > 150) != is_dry_at_first
}
