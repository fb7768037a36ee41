import json
import test_tabs { BrowserTab, TestColor, css, wait }
import ./helpers {
  color_at, drag, drag_finger, in_pixels, is_water, open_game, open_on_phone, open_saved, paused,
  plant_at, point_at, pool_facts, pool_title, saved, scrolled, tilt_and_depth, undo_label,
}
import ./rules/gardener
import ./rules/plant { Kind }
import ./rules/saves { twentieth_day }
import ./rules/tree { Perch }
import ./rules/world { World }

with test_tabs

test "a click selects a plant without moving it, and a click on nothing changes nothing" {
  tab = open_game()
  drag(tab, (905, 480), (905, 480))
  expect pool_title(tab) == "Pool D" and pool_facts(tab)[1] == "9.8 m"
  drag(tab, (760, 130), (500, 500))
  expect pool_title(tab) == "Pool D" and pool_facts(tab)[1] == "9.8 m"
}

test "a plant that's dragged under another's spout catches its overflow, and keeps its water" {
  tab = open_game()
  drag(tab, (905, 480), (450, 635))
  expect pool_facts(tab)[..3] == ["32 of 32 mm", "6.9 m", "pool B"]
  expect is_water(color_at(tab, 462, 622)) and not is_water(color_at(tab, 920, 468))
}

test "a drag changes only where a plant stands" {
  var world = gardener.play_until(it => it.garden.plants.size == 10)
  world.tilt(5, 15)
  tab = paused(open_saved(world))
  var wanted = copy world.garden.plants
  (from, to) = (wanted[5].perch, Perch { limb: 1, x: 800 })
  drag(tab, (from.x, from.y() - 28), (to.x, to.y() - 28))
  wanted[5].perch = to
  expect saved(tab).garden.plants == wanted
}

test "the handle tilts the selected plant, no further than it can go" {
  tab = open_game()
  drag(tab, (450, 268), (492, 276))
  expect tab.texts(css("#tilt")) == ["15° right"] and pool_facts(tab)[3] == "pool C"
  drag(tab, (492, 276), (100, 600))
  expect tab.texts(css("#tilt")) == ["30° left"]
}

test "on a phone, a finger that lands beside the handle and trembles doesn't tilt the plant" {
  tab = open_game()
  tab.resize(390, 800)
  tab.click("Pause")
  drag(tab, (485, 280), (485, 283))
  expect tab.texts(css("#tilt")) == ["upright"] and pool_facts(tab)[0] == "32 of 32 mm"
}

test "wherever a plant or its handle is grabbed, it's as it was if the pointer ends where it began" {
  set_time_limit(2m)
  tab = open_game()
  tab.resize(each(390, 1280), 800)
  wait(500ms)
  tab.click("Pause")
  wait(1s)
  before = tab.stored(:local, "branch")
  for y in 250..=340 by 30 {
    for x in [420, 450, 466] {
      point_at(tab, x, y)
      tab.pointer_down()
      point_at(tab, x, y + 3)
      point_at(tab, x, y)
      tab.pointer_up()
    }
  }

  expect before is not none and tab.stored(:local, "branch") == before
}

test "Escape puts a dragged plant back, and it then stays put" {
  tab = open_game()
  point_at(tab, 905, 480)
  tab.pointer_down()
  point_at(tab, 450, 635)
  expect pool_facts(tab)[1] == "6.9 m"
  tab.press("escape")
  point_at(tab, 800, 200)
  tab.pointer_up()
  expect pool_facts(tab)[1] == "9.8 m"
}

test "Escape stands a tilted plant up again, but the water that it poured stays poured" {
  tab = paused(open_game())
  point_at(tab, 450, 268)
  tab.pointer_down()
  point_at(tab, 650, 268)
  expect tilt_and_depth(tab) == "30° right, 30, 19 of 19 mm"
  tab.press("escape")
  point_at(tab, 300, 268)
  tab.pointer_up()
  expect tilt_and_depth(tab) == "upright, 0, 19 of 32 mm" and tab.is_disabled("Undo")
  expect tab.texts(css(".ledger dd"))[..2] == ["272", "159"]
}

test "where two cups overlap, a click takes the one that's drawn in front" {
  (spot, title) = each(((853, 485), "Pool D"), ((840, 490), "Pool C"))
  var world = World()
  for pool in [2, 3] { world.replant(pool, :saucer) }
  world.move(2, Perch { limb: 2, x: 801 })
  world.tilt(2, 30)
  world.tilt(3, -30)
  tab = paused(open_saved(world))
  drag(tab, spot, spot)
  expect pool_title(tab) == title
}

test "a right click selects nothing and changes no plant" {
  tab = paused(open_saved(World()))
  point_at(tab, 905, 480)
  tab.right_click(css("#branch"))
  expect pool_title(tab) == "Pool B" and saved(tab).garden == World().garden
}

// A test can't see the pointer, so this goes by the class that style.css shapes it by.
fn pointer_shape(tab: BrowserTab) -> Str {
  if tab.count(css("#branch.holding")) == 1 { return "closed hand" }
  if tab.count(css("#branch.can-grab")) == 1 { "open hand" } else { "ordinary" }
}

test "the pointer is an open hand over a plant or the handle, and a closed one while it holds" {
  tab = paused(open_game())
  for (x, y, shape) in [(450, 268, "open hand"), (760, 130, "ordinary"), (905, 480, "open hand")] {
    point_at(tab, x, y)
    expect pointer_shape(tab) == shape
  }

  tab.pointer_down()
  expect pointer_shape(tab) == "closed hand"
  tab.pointer_up()
  expect pointer_shape(tab) == "open hand"
}

test "a second finger is ignored, and an interrupted touch puts the plant back" {
  tab = open_game(has_touch: true)
  canvas = css("#branch")
  tab.finger_down(canvas, in_pixels(tab, 905), in_pixels(tab, 480))
  tab.finger_down(canvas, in_pixels(tab, 370), in_pixels(tab, 200), finger: 2)
  tab.finger_move(canvas, in_pixels(tab, 800), in_pixels(tab, 200), finger: 2)
  tab.finger_up(finger: 2)
  expect pool_title(tab) == "Pool D" and pool_facts(tab)[1] == "9.8 m"
  tab.finger_move(canvas, in_pixels(tab, 450), in_pixels(tab, 635))
  expect pool_facts(tab)[1] == "6.9 m"
  tab.cancel_touch()
  expect pool_facts(tab)[1] == "9.8 m"
}

// On day 20 pool E is right under pool C, so its handle is at the foot of C's cup.
fn select_e_on_day_20(width: Int, height: Int) -> BrowserTab {
  tab = open_on_phone(twentieth_day, width, height)
  drag_finger(tab, (540, 625), (540, 625))
  expect pool_title(tab) == "Pool E"
  tab
}

test "on a phone, a cup that's beside another plant's handle can be tapped or dragged" {
  (width, height) = each((390, 844), (320, 640))
  (x, label) = each((660, "Undo the move of pool C"), (540, "Undo"))
  tab = select_e_on_day_20(width, height)
  var wanted = copy saved(tab).garden.plants
  drag_finger(tab, (540, 492), (x, 492))
  wanted[2].perch = Perch { limb: 2, x }
  expect pool_title(tab) == "Pool C" and undo_label(tab) == label
  expect saved(tab).garden.plants == wanted
  expect wanted[4].tilt == 0 and wanted[4].depth_mm() == 46
}

test "on a phone, the handle is grabbed inside its circle, even by another plant's cup" {
  tab = select_e_on_day_20(390, 844)
  drag_finger(tab, (540, 530), (660, 530))
  expect tab.texts(css("#tilt")) == ["30° right"] and pool_facts(tab)[0] == "27 of 27 mm"
  expect pool_title(tab) == "Pool E" and plant_at(tab, 2).perch.x == 540
}

test "on a phone, the handle is grabbed from beside its circle, where there's no cup" {
  tab = open_on_phone(json.encode(World()))
  drag_finger(tab, (485, 268), (530, 268))
  expect tab.texts(css("#tilt")) == ["15° right"] and pool_facts(tab)[0] == "25 of 25 mm"
  expect pool_title(tab) == "Pool B"
}

// Whether a drag from this point tilts the selected plant. It's then called off.
fn is_handle_taken(tab: BrowserTab, x: Int, y: Int) -> Bool {
  point_at(tab, x, y)
  tab.pointer_down()
  point_at(tab, x + 60, y)
  is_tilted = undo_label(tab).starts_with("Undo the tilt")
  tab.press("escape")
  tab.pointer_up()
  is_tilted
}

// This goes by the picture's own pixels, so it knows nothing of how a press is worked out.
test "wherever a pool or the handle is drawn, a press there takes what's seen" {
  set_time_limit(5m)
  (width, kind, tilt, x_below) = each(
    (320, Kind.cup, 0, 905),
    (320, Kind.saucer, 30, 935),
    (390, Kind.vase, -30, 885),
    (590, Kind.saucer, 0, 880),
    (620, Kind.cup, 15, 905),
    (1280, Kind.cup, 0, 905),
  )

  // Pool D has water, and the selected Aechmea under it has none.
  var world = World()
  world.replant(3, kind)
  world.tilt(3, tilt)
  _ = world.plant(:vase, Perch { limb: 1, x: x_below })
  tab = open_on_phone(json.encode(world), width, 900)
  for _ in 0..2 { tab.press("b") }
  wait(250ms)

  cream = TestColor { r: 255, g: 248, b: 220, a: 255 }
  handle_y = tree.limb_y(1, x_below) - 124
  var on_water = List<(Int, Int)>(), on_handle = List<(Int, Int)>()
  for y in 460..=540 by 10 {
    for x in 865..=945 by 16 {
      color = color_at(tab, x, y)
      if is_water(color) { on_water.push((x, y)) }
      if color == cream and (x - x_below).abs() + (y - handle_y).abs() < 35 {
        on_handle.push((x, y))
      }
    }
  }

  expect not on_water.is_empty() and not on_handle.is_empty()
  for (x, y) in on_handle { expect is_handle_taken(tab, x, y) }
  for (x, y) in on_water {
    expect pool_title(tab) == "Pool E"
    drag_finger(tab, (x, y), (x, y))
    expect pool_title(tab) == "Pool D"
    tab.press("n")
  }
}

test "scrolling the page doesn't move a plant or a handle that's held still" {
  tab = open_saved(World())
  tab.resize(800, 600)
  tab.click("Pause")
  y = each(360, 275)
  point_at(tab, 466, y)
  tab.pointer_down()
  for down in [3, 0] { point_at(tab, 466, y + down) }

  tab.press("pagedown")
  wait(1s)
  expect scrolled(tab) > 50.0
  tab.pointer_up()
  expect saved(tab).garden == World().garden
}

test "clicking a frog follows her" {
  var world = World()
  while world.colony.mother(2)?.errand != :resting { world.advance() }
  tab = paused(open_saved(world))
  home = world.colony.mother(2)?.home else panic("Gota has gone")
  drag(tab, (home.x, home.y() - 15), (home.x, home.y() - 15))
  expect tab.texts(css(".choices [aria-pressed=true]")) == ["Gota"]
}
