import json
import random
import test_tabs { BrowserTab, becomes_true, css, open_blank_tab, open_tab, wait }
import ./helpers {
  is_paused, open_game, open_saved, paused, point_at, pool_facts, pool_title, saved,
}
import ./game { Speed }
import ./rules/gardener
import ./rules/playing { untouched_until }
import ./rules/tree { Perch }

with test_tabs

test "a reload keeps the plants, the rain and the goals, and cheers for nothing twice" {
  tab = open_game()
  tab.type("Tilt", "15")
  wait(3s)
  tab.click("Pause")
  wait(1s)
  fallen = tab.texts(css("#fallen"))
  tab.click("Plant Aechmea")
  tab.reload()
  expect tab.texts(css("#tilt")) == ["15° right"] and tab.is_visible("2 left")
  expect tab.texts(css("#fallen")) == fallen and tab.is_visible("1 of 10 done")
  expect tab.count(css(".toast")) == 0
}

test "starting over asks first, and then forgets everything" {
  tab = open_game()
  tab.click("Plant Aechmea")
  tab.click("Start over")
  tab.click("Cancel")
  expect pool_title(tab) == "Pool E"
  tab.click("Start over")
  tab.click("Start a new branch")
  expect pool_title(tab) == "Pool B" and tab.is_visible("3 left")
  tab.reload()
  expect tab.is_visible("3 left")
}

test "after starting over, the handle is on the pool that the first goal says to tilt" {
  tab = open_game()
  tab.click("Next pool")
  tab.click("Start over")
  tab.click("Start a new branch")
  expect pool_title(tab) == "Pool B"
}

test "nothing that was chosen on the old branch is still chosen on a new one" {
  set_time_limit(2m)
  tab = open_saved(gardener.play_until(it => it.colony.mother(2) is not none))
  for control in ["Next pool", "Gota", "2×", "Pause", "Start over", "Start a new branch"] {
    tab.click(control)
  }

  chosen = css(".pool h2, [aria-pressed=true]")
  expect tab.texts(chosen) == ["1×", "Pool B", "Pumi"]

  // The new branch has a Gota too, in time.
  tab.click("4×")
  expect becomes_true(30s, () => tab.is_visible("Gota"))
  expect tab.texts(chosen) == ["4×", "Pool B", "Pumi"]
}

test "a save that's damaged, or whose water doesn't add up, is set aside" {
  (from, to) = each((`"tick"`, "tick"), (`"fallen":`, `"fallen":1`), (`"id":0`, `"id":9`))
  tab = paused(open_game())
  tab.click("Plant Aechmea")
  damaged = (tab.stored(:local, "branch") else "").replace(from, to)
  tab.close()
  later = open_blank_tab()
  later.store(:local, "branch", damaged)
  later.visit("/")
  expect later.is_visible("Your saved branch couldn’t be read, so this is a new one.")
  expect later.is_visible("3 left")
}

test "with two tabs open, the one that was changed last plays and the other follows" {
  first = open_game()
  second = open_tab("/")
  second.set_frame_rate(4)
  second.click("Plant Aechmea")
  wait(2s)
  expect first.is_visible("2 left") and is_paused(first)
  first.click("Plant Aechmea")
  wait(2s)
  expect second.is_visible("1 left") and first.is_visible("1 left")

  // The pool that one tab has selected can vanish when the other starts over.
  second.click("Start over")
  second.click("Start a new branch")
  wait(2s)
  expect pool_title(first) == "Pool B" and first.is_visible("3 left")
}

test "a tab that slept through another's play doesn't save over it" {
  tab = open_game()
  tab.hide()
  wait(2s)
  further_on = gardener.play_until(it => it.goals_met.size == 4)
  tab.store(:local, "branch", json.encode(further_on), is_heard: false)
  tab.show()
  wait(2s)
  tab.reload()
  expect tab.is_visible("4 of 10 done")
}

type Doing = playing | paused | hidden

// A game that has been saved once, and is then left in one of the ways that a tab can be.
fn open_and_leave(doing: Doing) -> BrowserTab {
  tab = open_game()
  tab.click("Plant Aechmea")
  match doing {
    :playing => {}
    :paused => tab.click("Pause")
    :hidden => tab.hide()
  }

  wait(1500ms)
  tab
}

test "whatever this tab is doing, it takes up another's save, whether or not it heard of it" {
  set_time_limit(2m)
  (doing, is_heard, is_touched) = (each(Doing.all), each(true, false), each(true, false))
  tab = open_and_leave(doing)
  theirs = gardener.play_until(it => it.pups() == 0)
  tab.store(:local, "branch", json.encode(theirs), is_heard: is_heard)
  tab.show()
  if is_touched { tab.click("Move right") }
  wait(1500ms)
  expect saved(tab).garden.plants.size == 7 and tab.is_disabled("Plant Aechmea")
  expect is_paused(tab)
}

test "a game in play isn't started over when its save is erased" {
  tab = open_game()
  tab.click("Plant Aechmea")
  tab.store(:local, "branch", none)
  wait(1500ms)
  expect tab.is_visible("2 left") and tab.attribute("Pause", "aria-pressed") == "false"
  tab.reload()
  expect tab.is_visible("2 left")
}

test "a plant that couldn't be saved while the game was paused is saved once there's room" {
  tab = open_and_leave(:paused)
  tab.set_storage_full(true)
  tab.click("Plant Aechmea")
  expect tab.is_visible("Your changes couldn't be saved on this device.")
  tab.set_storage_full(false)
  wait(1500ms)
  tab.reload()
  expect tab.is_visible("1 left")
}

type Mishap = full_for_a_while | erased | erased_while_full

test "whatever goes wrong with storage, it has the game on the screen soon after it's put right" {
  set_time_limit(2m)
  (doing, mishap) = (each(Doing.all), each(Mishap.all))
  tab = open_and_leave(doing)
  tab.set_storage_full(mishap is not :erased)
  if doing is not :hidden { tab.click("Plant Aechmea") }
  if mishap is not :full_for_a_while { tab.store(:local, "branch", none) }
  wait(1s)
  tab.set_storage_full(false)
  wait(1s)
  expect saved(tab).garden.plants.size == if doing is :hidden { 5 } else { 6 }
}

// The second is opened half a second after the first, so that they save at different moments. A pup
// is planted in it, so it plays and the first follows.
fn open_two_windows() -> (BrowserTab, BrowserTab) {
  first = open_game()
  wait(500ms)
  second = open_game()
  second.click("Plant Aechmea")
  (first, second)
}

test "play can be pressed in a window that's following, at any moment between the other's saves" {
  set_time_limit(2m)
  (first, second) = open_two_windows()
  wait(1s + each(0ms, 200ms, 400ms, 600ms, 800ms, 990ms))
  expect is_paused(first) and not is_paused(second)
  first.click("Pause")
  wait(3s)
  expect not is_paused(first) and is_paused(second)
  expect first.is_visible("2 left") and second.is_visible("2 left")
}

// What a player can do in a window. `tilt` leans the selected plant, or stands it up again.
type Touch = pause_button | pause_key | speed(Speed) | tilt

fn perform(tab: BrowserTab, touch: Touch) {
  match touch {
    :pause_button => tab.click("Pause")
    :pause_key => tab.press_in(css("#branch"), "p")
    :speed(speed) => tab.click(speed.label)
    :tilt => tab.press_in(css("#branch"), if tab.value("Tilt") == "0" { "e" } else { "q" })
  }
}

const touches: List<Touch> = [
  :pause_button,
  :pause_key,
  :speed(:normal),
  :speed(:double),
  :speed(:fast),
  :tilt,
  :tilt,
]

// Two windows take seconds to open, so this draws a few long games and not many short ones.
test "whatever is done in two windows, just the right one plays, and both show all of it" {
  set_time_limit(2m)
  (first, second) = open_two_windows()
  for _ in 0..2 { first.click("Previous pool") }

  windows = [first, second]
  var rng = random.new(each(1, 2, 3)), playing: Int? = 1, is_tilted = false
  for _ in 0..30 {
    (window, touch) = (rng.below(2), touches[rng.below(touches.size)])
    perform(windows[window], touch)
    playing = match touch {
      :speed(_) => window
      :pause_button | :pause_key => if playing == window { none } else { window }
      :tilt => if playing == window { window } else { none }
    }

    if touch is :tilt { is_tilted = not is_tilted }
    wait(250ms * rng.below(5))
    for number, tab in windows {
      expect is_paused(tab) == (playing != number)
      expect tab.value("Tilt") == if is_tilted { "5" } else { "0" }
    }
  }

  wait(2s)
  for number, tab in windows {
    expect is_paused(tab) == (playing != number)
    expect pool_title(tab) == "Pool E" and tab.value("Tilt") == if is_tilted { "5" } else { "0" }
  }
}

// Saves what another window would, that has played a new branch for this long.
fn save_elsewhere(tab: BrowserTab, ticks: Int, is_heard: Bool = true) {
  tab.store(:local, "branch", json.encode(untouched_until(ticks)), is_heard: is_heard)
}

fn open_following() -> BrowserTab {
  tab = open_game()
  save_elsewhere(tab, 80)
  tab
}

// A browser takes a few milliseconds to tell one window of another's save.
test "nothing is undone by a save that was already on its way from the other window" {
  set_time_limit(2m)
  (touch, is_early) = (each(Touch.pause_button, :speed(:fast), :tilt), each(true, false))
  tab = open_following()
  if is_early { save_elsewhere(tab, 160, is_heard: false) }
  perform(tab, touch)
  if not is_early { save_elsewhere(tab, 160) }
  expect is_paused(tab) == (touch is :tilt)
  tab.reload()
  expect tab.value("Tilt") == if touch is :tilt { "5" } else { "0" }
}

test "starting over isn't undone by a save that was already on its way" {
  tab = open_following()
  tab.click("Start over")
  tab.click("Start a new branch")
  save_elsewhere(tab, 160)
  expect not is_paused(tab) and saved(tab).tick == 0
}

test "a plant stays in the hand while the other window only plays on" {
  tab = open_following()
  point_at(tab, 905, 480)
  tab.pointer_down()
  save_elsewhere(tab, 160)
  point_at(tab, 450, 635)
  tab.pointer_up()
  expect pool_facts(tab)[1] == "6.9 m"
}

test "play that's pressed in a window that has been asleep goes on from the other's save" {
  tab = open_following()
  theirs = gardener.play_until(it => it.goals_met.size == 4)
  tab.store(:local, "branch", json.encode(theirs), is_heard: false)
  perform(tab, each(Touch.pause_button, :pause_key, :speed(:double)))
  wait(1500ms)
  expect not is_paused(tab) and tab.is_visible("4 of 10 done")
}

test "a change that's taken back in the other window stays taken back" {
  (first, second) = open_two_windows()
  for _ in 0..2 { first.click("Previous pool") }

  // The plants and the water are now just as they were when the first window began to follow.
  perform(first, :tilt)
  perform(second, :tilt)
  expect first.value("Tilt") == "0" and second.value("Tilt") == "0"
}

test "a touch here doesn't save over a plant or a minute that was added there" {
  set_time_limit(2m)
  (touch, is_planted) = (each(Touch.pause_button, :tilt), each(true, false))
  tab = open_following()
  perform(tab, touch)
  var theirs = untouched_until(if is_planted { 100 } else { 1200 })
  if is_planted { _ = theirs.plant(:vase, Perch { limb: 1, x: 540 }) }
  tab.store(:local, "branch", json.encode(theirs))
  wait(1s)
  expect is_paused(tab) and saved(tab) == theirs
}

test "hanging a wick or taking it off pauses the other window, which shows it too" {
  (first, second) = open_two_windows()
  second.click("Next pool")
  second.click("Next pool")
  first.click("Hang a wick")
  wait(2s)
  expect is_paused(second) and second.is_visible("Take it off")
  first.click("1×")
  second.press_in(css("#branch"), "w")
  wait(2s)
  expect is_paused(first) and first.is_visible("Hang a wick")
}

test "a wick isn't undone by a save that was already on its way, or by a reload" {
  tab = open_following()
  tab.click("Hang a wick")
  save_elsewhere(tab, 160)
  tab.reload()
  expect tab.is_visible("Take it off")
}
