import json
import test_tabs { BrowserTab, TestColor, becomes_true, css, wait }
import ../helpers { color_at, drag, open_game, open_saved, paused }
import ../rules/gardener
import ../rules/playing { play_to, with_three_housed }
import ../rules/saves { seventh_day }
import ../rules/tree { Perch }
import ../rules/world { World }

with test_tabs

fn facts(tab: BrowserTab) -> List<Text> { tab.texts(css(".mothers .facts dd")) }
fn round(tab: BrowserTab) -> List<Text> { tab.texts(css(".round li")) }

test "the first mother says what she likes, and carries a tadpole to the pool that suits her best" {
  tab = open_game()
  wait(8s)
  expect facts(tab) == [
    "Blue-jeans, first of her line",
    "16–32 mm deep, 8.6–13.0 m up",
    "Carrying a tadpole to pool D",
    "3 tadpoles",
  ]

  expect round(tab).is_empty()
}

test "her round is listed hungriest first, and bringing a far pool closer shortens it" {
  set_time_limit(2m)
  tab = open_game()

  // She housed one in pool D on tick 267 and one in B on tick 604, and then found D at 48%.
  tab.click("4×")
  wait(11s)
  tab.click("Pause")
  expect round(tab) == ["Pool D was 48% hungry", "Pool B was 30% hungry"]
  expect facts(tab)[3..] == ["1 tadpole, but no free pool suits", "about 23 s"]
  expect tab.count(css(".wanting")) == 1

  // The new round is 180 + 745 + 605 units of hopping, and 84 ticks of pauses.
  drag(tab, (905, 480), (330, 495))
  expect facts(tab)[4] == "about 19 s"
}

test "a vacant pool says what she'd hold against it, and gets a heart once she likes it" {
  tab = open_game()
  tab.click("Previous pool")
  expect tab.has_text(css(".tenant"), "It’s too high for Pumi.")
  for _ in 0..2 { tab.click("Next pool") }
  expect tab.has_text(css(".tenant"), "It’s too shallow for Pumi.")
  wait(250ms)
  expect color_at(tab, 586, 548).r < 200
  drag(tab, (540, 500), (450, 500))
  expect becomes_true(5s, () => tab.has_text(css(".tenant"), "Pumi likes it."))
  wait(250ms)
  expect color_at(tab, 496, 546).r == 255
}

test "a froglet comes back with her mother's tastes, and can be followed" {
  set_time_limit(2m)
  tab = open_game()
  tab.click("4×")
  expect becomes_true(30s, () => tab.is_visible("Lluvia"))
  tab.click("Lluvia")
  expect facts(tab)[..2] == ["Blue-jeans, daughter of Pumi", "16–32 mm deep, 8.6–13.0 m up"]
  tab.click("Gota")
  expect facts(tab)[..2] == ["Emerald, first of her line", "30–46 mm deep, 5.8–10.2 m up"]
}

test "the verdict on a pool and its heart go by the taste of the mother who's followed" {
  // Gota likes the deep pool E on the lowest limb, and hasn't yet put a tadpole in it.
  tab = paused(open_saved(gardener.play_until(it => it.colony.mother(2) is not none)))
  for _ in 0..3 { tab.click("Next pool") }
  expect tab.has_text(css(".tenant"), "It’s too deep and too low for Pumi.")
  wait(250ms)
  expect color_at(tab, 586, 675).r < 200
  tab.click("Gota")
  expect tab.has_text(css(".tenant"), "Gota likes it.")
  wait(250ms)
  expect color_at(tab, 586, 675) == TestColor { r: 63, g: 220, b: 122, a: 255 }
}

test "a mother whose tadpole is about to starve has a warning, though her round is a short one" {
  var world = json.decode<World>(seventh_day)
  play_to(edit world, 14_273)

  tab = paused(open_saved(world))
  tab.click("Miel")
  expect facts(tab)[4] == "about 31 s, and a tadpole may starve"

  // Her tadpole in pool F does starve, ten seconds from now.
  play_to(edit world, 14_474)
  expect world.colony.journal.entries[0].event == :died(11, 5, :starved)
}

test "her panel warns before a tadpole starves in a nursery that has been scattered" {
  var world = with_three_housed()
  world.move(3, Perch { limb: 4, x: 1000 })

  // The one in pool C starves on tick 1,982.
  play_to(edit world, 1782)
  tab = open_saved(world)
  expect facts(tab)[4].ends_with(", and a tadpole may starve")
}
