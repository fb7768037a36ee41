import test_tabs { css, wait }
import ../helpers { open_game, open_saved }
import ../rules/gardener

with test_tabs

test "following the first goal's advice meets it, and it stays met" {
  tab = open_game()
  expect tab.texts(css(".goal header > *")) == ["Link three pools", "0 of 7 done"]
  tab.type("Tilt", "15")
  wait(1s)
  expect tab.is_visible("Done: Link three pools")
  tab.type("Tilt", "0")
  wait(1s)
  expect tab.texts(css(".goal header > *")) == ["House three tadpoles", "1 of 7 done"]
  expect tab.count(css(".toast")) == 1
}

test "the last goal is celebrated once, with the branch's figures, and then the game goes on" {
  finished = gardener.play_until(it => it.next_goal() is none)
  tab = open_saved(gardener.play_until(it => it.tick == finished.tick - 10))
  wait(1s)

  // Four of the frogs came as strangers.
  frogs = finished.colony.family.frogs
  latest = frogs.sorted_by(frog => -frog.generation)[0].generation
  expect tab.texts(css(".celebration dd"))
    == ["{finished.tick / 900 + 1}", "{frogs.size - 4}", "{latest}"]
  tab.click("Keep tending")
  wait(2s)
  tab.reload()
  wait(1s)
  expect tab.is_visible("7 of 7 done") and tab.count(css(".celebration")) == 0
}
