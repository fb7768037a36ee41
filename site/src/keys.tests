import test_tabs { BrowserTab, css }
import ./helpers { open_saved, pool_facts, pool_title, saved }
import ./rules/plant { Plant }
import ./rules/world { World }

with test_tabs

fn open_paused(world: World) -> BrowserTab {
  tab = open_saved(world)
  tab.click("Pause")
  tab
}

fn is_paused(tab: BrowserTab) -> Bool { tab.attribute("Pause", "aria-pressed") == "true" }

test "straight after a swap, the help's keys do what it says, and other letters do nothing" {
  tab = open_paused(World())
  for _ in 0..2 { tab.click("Next pool") }
  tab.type("Kind", "Aechmea")
  tab.press_in("Kind", "g")
  expect tab.value("Kind") == "vase"
  tab.press("n")
  expect pool_title(tab) == "Pool A"
  tab.press("b")
  expect pool_title(tab) == "Pool D" and tab.value("Kind") == "vase"
  expect pool_facts(tab)[0] == "32 of 46 mm"
  for is_stopped in [false, true] {
    tab.press("p")
    expect is_paused(tab) == is_stopped
  }

  expect tab.is_focused("Kind")
  tab.press("?")
  expect tab.is_visible(css(".help"))
}

test "the arrows work the list of kinds while it's closed" {
  tab = open_paused(World())
  for _ in 0..2 { tab.click("Next pool") }
  tab.press_in("Kind", "down")
  expect pool_title(tab) == "Pool D" and saved(tab).garden.plants[3].kind == :vase
}

test "the keys go on working when the list that has the focus is disabled" {
  var world = World()
  for _ in 0..900 { world.advance() }

  tab = open_paused(world)
  tab.click("Next pool")
  tab.type("Kind", "Aechmea")
  tab.focus("Kind")
  for key in ["w", "e", "n"] { tab.press(key) }

  expect pool_title(tab) == "Pool D" and tab.is_disabled("Kind")
  tab.press("n")
  expect pool_title(tab) == "Pool A"
  var wanted = copy world.garden.plants
  wanted[2] = Plant { ..wanted[2], kind: :vase, tilt: 5, has_wick: true }
  expect saved(tab).garden.plants == wanted
}
