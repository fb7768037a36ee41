import test_tabs { BrowserTab, css, wait }
import ../helpers { color_at, is_water, open_game, open_saved, pool_facts, pool_title, wick_text }
import ../rules/gardener
import ../rules/tree { Perch }
import ../rules/world { World }

with test_tabs

test "each pool's figures are shown, and the arrows go round all of the pools" {
  tab = open_game()
  wait(2s)
  expect pool_title(tab) == "Pool B"
  expect pool_facts(tab) == ["32 of 32 mm", "12.4 m", "rain, pool A", "the ground", "7 mm a day"]
  tab.click("Previous pool")
  expect pool_facts(tab) == ["17 of 17 mm", "15.5 m", "rain", "pool B", "9 mm a day"]
  tab.click("Previous pool")
  expect pool_title(tab) == "Pool D"
  tab.click("Previous pool")
  expect pool_facts(tab)[2] == "stray drops"
}

test "tilting a full pool toward a dry one makes it shallower, and fills the other" {
  tab = open_game()
  tab.type("Tilt", "15")
  expect tab.texts(css("#tilt")) == ["15° right"]
  expect pool_facts(tab)[0] == "25 of 25 mm" and pool_facts(tab)[3] == "pool C"
  wait(9s)
  tab.click("Next pool")
  expect pool_facts(tab)[0] == "32 of 32 mm" and tab.value("Tilt") == "0"
  expect is_water(color_at(tab, 555, 490))
}

test "the buttons move a plant, and stop at the top limb" {
  tab = open_game()
  for _ in 0..3 { tab.click("Move up") }

  // It steps aside for pool A, which then pours past it.
  expect pool_facts(tab)[1] == "15.6 m" and pool_facts(tab)[2] == "rain"
  for _ in 0..5 { tab.click("Move right") }
  expect pool_facts(tab)[2] == "stray drops"
}

test "the buttons take a plant past a limb that has no room for it, as a drag can" {
  // Four plants are enough to fill the second limb, if they're spread out.
  var world = World()
  for x in [370, 720] { _ = world.plant(:cup, Perch { limb: 2, x }) }
  tab = open_saved(world)
  tab.click("Plant Aechmea")
  expect pool_facts(tab)[1] == "6.8 m"
  tab.click("Move up")
  expect pool_facts(tab)[1] == "12.2 m"
}

test "a plant can be swapped for another kind until a tadpole moves in" {
  tab = open_game()
  tab.click("Next pool")
  tab.type("Kind", "Aechmea")
  expect pool_facts(tab)[0].ends_with("of 46 mm")
  tab.click("Next pool")
  expect tab.value("Kind") == "cup" and tab.is_enabled("Kind")

  // She houses and feeds it on tick 267, so by tick 400 it has had 133 ticks of hunger and of
  // growth.
  wait(20s)
  expect tab.is_disabled("Kind") and tab.is_visible("Pumi’s tadpole is content.")
  expect tab.texts(css("#hunger, #grown")) == ["13%", "12%"]
}

test "in the dry season the forecast is mist, and the panel says that a pool dries twice as fast" {
  tab = open_saved(gardener.play_until(it => it.tick == 16_190))
  for _ in 0..2 { tab.click("Next pool") }
  expect tab.texts(css(".forecast li")) == ["Day 18 Dry", "Day 19 Mist", "Day 20 Mist"]
  expect pool_facts(tab)[4] == "9 mm a day"
  wait(1s)
  expect pool_facts(tab)[4] == "12 mm a day, twice as fast"
}

test "the panel hangs a wick, says what it's filling or why it rests, and takes it off" {
  tab = open_game()
  expect wick_text(tab) == "None."
  tab.click("Hang a wick")
  expect wick_text(tab) == "Resting: it would drip to the ground."
  tab.click("Previous pool")
  tab.click("Hang a wick")
  expect wick_text(tab) == "Resting: pool B is full, or nearly."
  tab.click("Next pool")
  tab.type("Tilt", "15")
  expect wick_text(tab) == "Filling pool C."
  tab.click("Next pool")
  tab.click("Hang a wick")
  expect wick_text(tab) == "Resting: this pool is dry."

  // Now that it's tilted, pool B is the one that Pumi likes best.
  tab.click("Previous pool")
  wait(14s)
  expect wick_text(tab) == "Resting: a tadpole lives here."
  tab.click("Take it off")
  expect wick_text(tab) == "None."
}
