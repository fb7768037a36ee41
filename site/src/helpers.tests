// What the page tests share. Points are in the picture's units, whatever size it's shown at.
import json
import test_tabs { BrowserTab, TestColor, css, open_blank_tab, wait }
import ./rules/plant { Plant }
import ./rules/world { World }

// Opens the page with few frames a second, so that a test can wait for minutes. Without a `save`,
// it finds whatever another window has stored, or else starts a new branch.
pub fn open_game(save: Str? = none, has_touch: Bool = false) -> BrowserTab {
  tab = open_blank_tab()
  tab.resize(1280, 800)
  if has_touch { tab.add_touch_screen() }
  tab.set_frame_rate(4)
  if save is some(text) { tab.store(:local, "branch", text) }
  tab.visit("/")
  tab
}

pub fn open_saved(world: World) -> BrowserTab { open_game(save: json.encode(world)) }

// Opens a save on a touch screen of this size, and pauses it before its next tick.
pub fn open_on_phone(save: Str, width: Int = 390, height: Int = 844) -> BrowserTab {
  tab = open_game(save: save, has_touch: true)
  tab.resize(width, height)
  tab.tap("Pause")
  tab
}

pub fn select_d_on_phone() -> BrowserTab {
  tab = open_on_phone(json.encode(World()))
  for _ in 0..2 { tab.tap("Next pool") }
  tab
}

// Pauses a game that has just been opened, before its next tick, and waits for a frame to be drawn.
pub fn paused(tab: BrowserTab) -> BrowserTab {
  tab.click("Pause")
  wait(250ms)
  tab
}

pub fn is_paused(tab: BrowserTab) -> Bool { tab.attribute("Pause", "aria-pressed") == "true" }

// Each change is saved at once, and the save has the figures that the page doesn't show.
pub fn saved(tab: BrowserTab) -> World { json.decode<World>(tab.stored(:local, "branch") else "") }
pub fn plant_at(tab: BrowserTab, pool: Size) -> Plant { saved(tab).garden.plants[pool] }

pub fn undo_label(tab: BrowserTab) -> Text { tab.texts(css(".undo")).join("") }

pub fn in_pixels(tab: BrowserTab, units: Int) -> F64 {
  F64(units) * tab.bounding_box(css("#branch")).width / 1100.0
}

pub fn point_at(tab: BrowserTab, x: Int, y: Int) {
  tab.point_at(css("#branch"), in_pixels(tab, x), in_pixels(tab, y))
}

pub fn drag(tab: BrowserTab, from: (Int, Int), to: (Int, Int)) {
  point_at(tab, from.0, from.1)
  tab.pointer_down()
  point_at(tab, to.0, to.1)
  tab.pointer_up()
  wait(250ms)
}

pub fn drag_finger(tab: BrowserTab, from: (Int, Int), to: (Int, Int)) {
  tab.finger_down(css("#branch"), in_pixels(tab, from.0), in_pixels(tab, from.1))
  if to != from {
    tab.finger_move(css("#branch"), in_pixels(tab, to.0), in_pixels(tab, to.1))
  }

  tab.finger_up()
}

pub fn hold(tab: BrowserTab, key: Str, repeats: Int) {
  tab.key_down(key)
  for _ in 0..repeats { tab.key_repeat(key) }

  tab.key_up(key)
}

// How far along the slider its thumb is at this tilt, and how far down.
pub fn on_slider(tab: BrowserTab, tilt: Int) -> (F64, F64) {
  box = tab.bounding_box("Tilt")
  (8.0 + (box.width - 16.0) * F64(tilt + 30) / 60.0, box.height / 2.0)
}

pub fn color_at(tab: BrowserTab, x: Int, y: Int) -> TestColor {
  tab.color_at(css("#branch"), in_pixels(tab, x), in_pixels(tab, y))
}

pub fn is_water(color: TestColor) -> Bool { color.a == 255 and color.b > 180 and color.r < 160 }

// The selected pool's depth, its height, what fills it, where it spills and how fast it dries.
pub fn pool_facts(tab: BrowserTab) -> List<Text> { tab.texts(css(".pool .facts dd")) }

pub fn pool_title(tab: BrowserTab) -> Text { tab.texts(css(".pool h2")).join("") }

// The selected plant's tilt, where the slider's thumb is, and the pool's depth.
pub fn tilt_and_depth(tab: BrowserTab) -> Text {
  "{tab.texts(css("#tilt"))[0]}, {tab.value("Tilt")}, {pool_facts(tab)[0]}"
}

pub fn wick_text(tab: BrowserTab) -> Text { tab.texts(css("#wick")).join("") }

// How many pixels the page has been scrolled down.
pub fn scrolled(tab: BrowserTab) -> F64 { -tab.bounding_box(css(".game")).y }

// Whether all of an element is in a window of this size.
pub fn is_in_sight(tab: BrowserTab, target: Str, width: Int, height: Int) -> Bool {
  box = tab.bounding_box(target)
  0.0 <= box.x < box.x + box.width <= F64(width)
    and 0.0 <= box.y < box.y + box.height <= F64(height)
}
