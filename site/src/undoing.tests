import json
import test_tabs { BrowserTab, becomes_true, css, wait }
import ./helpers {
  drag, hold, is_paused, on_slider, open_game, open_saved, paused, plant_at, point_at, pool_facts,
  pool_title, saved, undo_label,
}
import ./rules/gardener
import ./rules/plant { Plant }
import ./rules/playing { untouched_until }
import ./rules/saves { twentieth_day }
import ./rules/tree { Perch }
import ./rules/world { World }

with test_tabs

fn is_at(tab: BrowserTab, pool: Size, limb: tree.Limb, x: tree.PerchX) -> Bool {
  plant_at(tab, pool).perch == Perch { limb, x }
}

// The point of the picture at which a plant on this perch is held.
fn leaves(limb: Int, x: Int) -> (Int, Int) { (x, tree.limb_y(limb, x) - 28) }

fn point_to(tab: BrowserTab, limb: Int, x: Int) { point_at(tab, x, leaves(limb, x).1) }
fn click_on(tab: BrowserTab, limb: Int, x: Int) { drag(tab, leaves(limb, x), leaves(limb, x)) }

fn has_nothing_to_undo(tab: BrowserTab) -> Bool { tab.is_disabled("Undo") }

test "a whole drag is one change, which the button names and takes back" {
  tab = paused(open_game())
  tab.press("z")
  expect has_nothing_to_undo(tab) and pool_title(tab) == "Pool B"
  point_to(tab, 2, 540)
  tab.pointer_down()
  point_to(tab, 3, 620)
  expect is_at(tab, 2, 3, 620)
  point_to(tab, 1, 700)
  tab.pointer_up()
  click_on(tab, 2, 905)
  expect is_at(tab, 2, 1, 700) and pool_title(tab) == "Pool D"

  tab.click("Undo the move of pool C")
  expect is_at(tab, 2, 2, 540) and pool_title(tab) == "Pool C"
  expect has_nothing_to_undo(tab) and is_paused(tab) and saved(tab).tick == 0
}

test "two drags of a handle are two changes, and one that ends where it began is none" {
  tab = paused(open_game())
  drag(tab, (450, 268), (492, 276))
  drag(tab, (492, 276), (100, 600))
  drag(tab, leaves(2, 905), leaves(2, 800))
  point_to(tab, 2, 800)
  tab.pointer_down()
  for x in [700, 800] { point_to(tab, 2, x) }
  tab.pointer_up()

  tab.click("Undo the move of pool D")
  for tilt in [15, 0] {
    tab.click("Undo the tilt of pool B")
    expect plant_at(tab, 1).tilt == tilt
  }

  expect has_nothing_to_undo(tab) and is_at(tab, 3, 2, 905)
}

test "a click, a drag that's called off and a Z in the help leave a wick as the latest change" {
  tab = paused(open_game())
  tab.click("Previous pool")
  tab.click("Hang a wick")
  click_on(tab, 2, 905)
  point_to(tab, 2, 540)
  tab.pointer_down()
  point_to(tab, 1, 700)
  tab.press("escape")
  tab.pointer_up()
  tab.click("How to play")
  tab.press("z")
  tab.click("Close")
  expect plant_at(tab, 0).has_wick and is_at(tab, 2, 2, 540)

  tab.click("Undo hanging a wick on pool A")
  expect not plant_at(tab, 0).has_wick and has_nothing_to_undo(tab)
}

test "Z, Ctrl+Z and ⌘Z each undo one change, even straight after a swap, but redo's keys don't" {
  tab = paused(open_game())
  for _ in 0..2 { tab.press("w") }
  tab.type("Kind", "Aechmea")
  tab.press_in("Kind", "ctrl+shift+z")
  key = each("z", "ctrl+z", "meta+z")
  for label in ["the swap of", "taking the wick off", "hanging a wick on"] {
    expect undo_label(tab) == "Undo {label} pool B"
    tab.press_in("Kind", key)
  }

  expect has_nothing_to_undo(tab) and tab.value("Kind") == "cup"
}

test "Undo does nothing during a drag, or in any dialog" {
  tab = paused(open_game())
  tab.press("w")
  point_to(tab, 2, 540)
  tab.pointer_down()
  point_to(tab, 1, 700)
  tab.press("z")
  tab.press_in(css(".undo"), "enter")
  tab.pointer_up()
  for opener in ["How to play", "Field notebook", "Start over"] {
    tab.click(opener)
    for key in ["z", "ctrl+z"] { tab.press(key) }

    tab.press("escape")
  }

  expect is_at(tab, 2, 1, 700) and plant_at(tab, 1).has_wick
  for _ in 0..2 { tab.press("z") }
  expect is_at(tab, 2, 2, 540) and not plant_at(tab, 1).has_wick
}

test "what's done with the keys during a drag can be undone too" {
  tab = paused(open_game())
  point_to(tab, 2, 540)
  tab.pointer_down()
  point_to(tab, 1, 700)
  for key in ["right", "w"] { tab.press(key) }

  point_to(tab, 1, 800)
  tab.pointer_up()
  tab.click("Undo hanging a wick on pool C")
  tab.click("Undo the move of pool C")
  expect is_at(tab, 2, 2, 540) and has_nothing_to_undo(tab)
}

test "a move can be undone 900 ticks later, without going back in time" {
  set_time_limit(2m)
  tab = paused(open_game())
  drag(tab, leaves(2, 540), leaves(1, 760))
  tab.click("4×")
  wait(11250ms)
  tab.click("Pause")
  wait(1s)
  before = saved(tab)
  expect before.tick == 900

  tab.press("z")
  after = saved(tab)
  expect after.garden.plants[2] == Plant { kind: :cup, perch: Perch { limb: 2, x: 540 } }
  expect after.tick == 900 and after.colony == before.colony
  expect after.colony.nursery.tadpoles.map((pool, it) => (pool, it.hunger)) == [(3, 152), (1, 295)]
}

test "Undo works in play, and doesn't pause it" {
  tab = open_game()
  tab.click("Move right")
  wait(1s)
  tab.click("Undo the move of pool B")
  expect is_at(tab, 1, 3, 450) and not is_paused(tab)
}

test "a pup stays planted, and the move before it can still be undone" {
  tab = paused(open_game())
  drag(tab, leaves(2, 905), leaves(1, 900))
  tab.click("Plant Aechmea")
  expect pool_title(tab) == "Pool E" and is_at(tab, 3, 1, 900)
  tab.click("Undo the move of pool D")
  expect is_at(tab, 3, 2, 905) and is_at(tab, 4, 1, 380)
  expect tab.is_visible("2 left") and has_nothing_to_undo(tab)
}

// Takes hold of the slider at the first tilt, and drags it through the rest.
fn slide(tab: BrowserTab, tilts: [Int]) {
  for step, tilt in tilts {
    (x, y) = on_slider(tab, tilt)
    tab.point_at("Tilt", x, y)
    if step == 0 { tab.pointer_down() }
    expect tab.value("Tilt") == "{tilt}"
  }
}

test "a slide, a wick, a swap and an arrow are taken back in turn, the latest first" {
  tab = paused(open_game())
  tab.click("Next pool")
  slide(tab, [0, 5, 10, 15, 20])
  tab.pointer_up()
  tab.click("Hang a wick")
  tab.type("Kind", "Aechmea")
  click_on(tab, 2, 905)
  tab.press("right")
  var wanted = Plant { kind: :vase, perch: Perch { limb: 2, x: 540 }, tilt: 20, has_wick: true }
  expect is_at(tab, 3, 2, 920)

  tab.press("z")
  expect is_at(tab, 3, 2, 905) and plant_at(tab, 2) == wanted
  tab.press("z")
  wanted.kind = :cup
  expect plant_at(tab, 2) == wanted and pool_title(tab) == "Pool C"
  tab.press("z")
  wanted.has_wick = false
  expect plant_at(tab, 2) == wanted
  tab.press("z")
  wanted.tilt = 0
  expect plant_at(tab, 2) == wanted and has_nothing_to_undo(tab)
}

test "each drag of the slider is a change, wherever it's let go, and Z waits for it to end" {
  tab = paused(open_game())
  slide(tab, [0, 5, 10])
  tab.pointer_up()
  slide(tab, [10, 20, 10])
  tab.pointer_up()
  slide(tab, [-10, -20, -30])
  tab.press("z")
  point_at(tab, 500, 100)
  tab.pointer_up()
  expect tab.value("Tilt") == "-30"
  for tilt in ["10", "0"] {
    tab.press("z")
    expect tab.value("Tilt") == tilt
  }

  expect has_nothing_to_undo(tab)
}

test "a finger's drag of the slider is one change too" {
  tab = open_game(has_touch: true)
  tab.resize(390, 844)
  for (from, to) in [(0, 20), (20, -15)] {
    (start, end) = (on_slider(tab, from), on_slider(tab, to))
    tab.finger_down("Tilt", start.0, start.1)
    tab.finger_move("Tilt", end.0, end.1)
    tab.finger_up()
  }

  for tilt in ["-15", "20"] {
    expect tab.value("Tilt") == tilt
    tab.tap("Undo the tilt of pool B")
  }

  expect tab.value("Tilt") == "0" and has_nothing_to_undo(tab)
}

test "the last twenty presses can be undone, and a key that's held is one press" {
  set_time_limit(2m)
  tab = paused(open_game())
  for _ in 0..25 { tab.press_in(css("#branch"), "right") }
  expect is_at(tab, 1, 3, 825)
  for _ in 0..20 { tab.click("Undo the move of pool B") }
  expect is_at(tab, 1, 3, 525) and has_nothing_to_undo(tab)

  tab.focus(css("#branch"))
  hold(tab, "right", 40)
  expect is_at(tab, 1, 3, 1000)

  // There's no further to go, so this doesn't count.
  tab.press("right")
  tab.press("z")
  expect is_at(tab, 1, 3, 525) and has_nothing_to_undo(tab)
}

test "a key that's held on any control is one change" {
  set_time_limit(2m)
  tab = paused(open_game())
  tab.type("Kind", "Neoregelia")
  before = Plant { ..plant_at(tab, 1), water: 0 }
  for (control, key) in [
    (css("#branch"), "e"),
    (css("[aria-label='Move right']"), "enter"),
    (css("input[type=range]"), "right"),
    (css(".pool select"), "down"),
    (css(".wick button"), "enter"),
  ] {
    tab.focus(control)
    hold(tab, key, 2)
    expect Plant { ..plant_at(tab, 1), water: 0 } != before
    tab.press("z")
    expect Plant { ..plant_at(tab, 1), water: 0 } == before
    expect undo_label(tab) == "Undo the swap of pool B"
  }
}

test "clicks after a held key, or with Shift held, are changes of their own" {
  tab = paused(open_game())
  tab.focus(css("#branch"))
  hold(tab, "right", 1)
  tab.click("Move right")
  tab.key_down("shift")
  tab.key_repeat("shift")
  tab.click("Move right")
  tab.key_up("shift")
  for x in [495, 480, 450] {
    tab.click("Undo the move of pool B")
    expect plant_at(tab, 1).perch.x == x
  }
}

test "the button works even if a key's release was never heard" {
  tab = paused(open_game())
  tab.focus(css("#branch"))
  tab.key_down("right")
  tab.key_repeat("right")
  tab.click("Undo the move of pool B")
  expect is_at(tab, 1, 3, 450)
}

test "holding Z, or Enter on the button, undoes only one change" {
  tab = paused(open_game())
  for _ in 0..3 { tab.click("Move right") }

  tab.focus(css(".undo"))
  hold(tab, "z", 3)
  expect is_at(tab, 1, 3, 480)
  hold(tab, "enter", 3)
  expect is_at(tab, 1, 3, 465)
}

fn notices(tab: BrowserTab) -> List<Text> { tab.texts(css(".toast[data-kind=warning]")) }

test "a swap that a tadpole is in the way of is passed over, and the page says why" {
  tab = paused(open_game())
  tab.press("w")
  click_on(tab, 2, 905)
  for kind in ["Neoregelia", "Guzmania"] { tab.type("Kind", kind) }

  tab.click("4×")
  expect becomes_true(30s, () => tab.is_disabled("Kind"))
  tab.click("Next pool")
  tab.click("Undo the swap of pool D")
  expect tab.is_visible("A tadpole lives in pool D, so it can’t be swapped back.")
  expect pool_title(tab) == "Pool D" and tab.value("Kind") == "cup"

  // It's a Guzmania already, so there's nothing in the way of this one.
  tab.click("Undo the swap of pool D")
  tab.click("Undo hanging a wick on pool B")
  expect notices(tab).size == 1 and not plant_at(tab, 1).has_wick
}

test "a plant whose old place a pup has taken goes beside it, and the page says so" {
  tab = paused(open_game())
  drag(tab, leaves(2, 905), leaves(1, 400))
  drag(tab, leaves(1, 400), leaves(3, 900))
  tab.click("Plant Aechmea")
  tab.press("z")
  expect is_at(tab, 3, 1, 484) and is_at(tab, 4, 1, 380)
  expect tab.is_visible("Pool D’s old place is taken, so it’s as close as it can be.")
  tab.click("Undo the move of pool D")
  expect is_at(tab, 3, 2, 905) and notices(tab).size == 1
}

test "a plant stays where it is if its old limb has filled up, and the page says so" {
  var world = World()
  world.move(2, Perch { limb: 1, x: 560 })
  world.move(3, Perch { limb: 1, x: 905 })
  _ = world.plant(:cup, Perch { limb: 1, x: 740 })
  world.move(1, Perch { limb: 1, x: 380 })
  tab = open_saved(world)
  tab.click("Move up")
  tab.click("Plant Aechmea")
  tab.click("Undo the move of pool B")
  expect is_at(tab, 1, 2, 380) and is_at(tab, 5, 1, 380) and has_nothing_to_undo(tab)
  expect tab.is_visible("There’s no room for pool B on its old limb, so it stays here.")
}

test "a reload forgets the changes, and so does starting over, but not thinking better of it" {
  tab = paused(open_game())
  drag(tab, leaves(2, 540), leaves(1, 760))
  tab.reload()
  tab.press("z")
  expect is_at(tab, 2, 1, 760) and has_nothing_to_undo(tab)

  tab.click("Plant Aechmea")
  tab.click("Move right")
  tab.click("Start over")
  tab.click("Cancel")
  expect undo_label(tab) == "Undo the move of pool E"
  tab.click("Start over")
  tab.click("Start a new branch")
  expect has_nothing_to_undo(tab)
}

test "another window shows an undo, and the one that follows forgets its changes" {
  (first, second) = (paused(open_game()), paused(open_game()))
  second.click("Next pool")
  height = pool_facts(second)[1]
  drag(first, leaves(2, 540), leaves(1, 760))
  wait(2s)
  expect pool_facts(second)[1] != height and has_nothing_to_undo(second)
  first.click("Undo the move of pool C")
  expect pool_facts(second)[1] == height and is_at(second, 2, 2, 540)

  drag(first, leaves(2, 540), leaves(1, 760))
  for _ in 0..2 { second.click("Previous pool") }
  second.click("Hang a wick")
  expect has_nothing_to_undo(first)
  second.click("Undo hanging a wick on pool A")
  expect not plant_at(second, 0).has_wick and is_at(second, 2, 1, 760)
}

test "on an old save in two windows, only the one that made the latest change can undo" {
  first = paused(open_game(save: twentieth_day))
  second = paused(open_game())
  expect is_paused(first) and is_paused(second)
  first.click("Move left")
  expect undo_label(first) == "Undo the move of pool B"
  second.click("Hang a wick")
  expect has_nothing_to_undo(first)

  before = saved(first)
  first.press("z")
  expect saved(first) == before and first.is_visible("Take it off")
  expect is_at(first, 1, 3, 435) and plant_at(first, 1).has_wick
  expect undo_label(second) == "Undo hanging a wick on pool B"
}

test "a swap that's undone on an old save leaves all sixteen plants as they were loaded" {
  loaded = json.decode<World>(twentieth_day).garden.plants
  tab = paused(open_game(save: twentieth_day))
  for _ in 0..8 { tab.click("Next pool") }
  tab.type("Kind", "Aechmea")
  expect pool_title(tab) == "Pool J" and plant_at(tab, 9).kind == :vase

  tab.press("z")
  expect loaded.size == 16 and saved(tab).garden.plants == loaded
  expect tab.value("Kind") == "cup" and pool_facts(tab)[0] == "32 of 32 mm"
  expect plant_at(tab, 0).tilt == 10 and saved(tab).tick == 17_500 and has_nothing_to_undo(tab)
}

test "while one window plays and another follows it, the first keeps its changes" {
  (first, second) = (open_game(), open_game())
  first.click("Move right")
  first.click("1×")
  wait(3s)
  expect is_paused(second) and not is_paused(first)
  first.click("Undo the move of pool B")
  wait(2s)
  expect is_at(second, 1, 3, 450) and not is_paused(first)
}

test "an undo isn't lost to a save that was already on its way" {
  tab = paused(open_saved(untouched_until(80)))
  for _ in 0..2 { tab.click("Move right") }
  tab.press("z")
  tab.store(:local, "branch", json.encode(untouched_until(160)))
  expect is_at(tab, 1, 3, 465) and undo_label(tab) == "Undo the move of pool B"
}

test "an undo in a window that has been asleep doesn't save over what was done in another" {
  tab = paused(open_game())
  tab.click("Plant Aechmea")
  tab.click("Move right")
  var theirs = World()
  theirs.tilt(1, 15)
  tab.store(:local, "branch", json.encode(theirs), is_heard: false)
  tab.press("z")
  wait(1s)
  expect saved(tab) == theirs and tab.value("Tilt") == "15" and has_nothing_to_undo(tab)
}

test "on a full branch at top speed, twenty changes to sixteen plants are all taken back" {
  set_time_limit(2m)
  world = gardener.play_until(it => it.tick == 17_100)
  expect world.garden.plants.size == 16
  tab = open_saved(world)
  tab.click("4×")
  for count in 0..20 {
    tab.press_in(css("#branch"), ["e", "w", "q"][count % 3])
    tab.press("n")
  }

  wait(2s)
  for _ in 0..20 { tab.press("z") }
  expect has_nothing_to_undo(tab) and saved(tab).tick == 17_260
  expect saved(tab).garden.plants.map(it => Plant { ..it, water: 0 })
    == world.garden.plants.map(it => Plant { ..it, water: 0 })
}
