import test_tabs { css, wait }
import ../helpers { open_game, open_saved, pool_facts, pool_title }
import ../rules/gardener
import ../rules/saves { seventh_day }

with test_tabs

test "following the first goal's advice meets it, and it stays met" {
  tab = open_game()
  expect tab.texts(css(".goal header > *")) == ["Link three pools", "0 of 10 done"]
  tab.type("Tilt", "15")
  wait(1s)
  expect tab.is_visible("Done: Link three pools")
  tab.type("Tilt", "0")
  wait(1s)
  expect tab.texts(css(".goal header > *")) == ["House three tadpoles", "1 of 10 done"]
  expect tab.count(css(".toast")) == 1
}

test "the README's example meets the first goal, just as it says" {
  tab = open_game()
  expect pool_title(tab) == "Pool B" and pool_facts(tab)[2] == "rain, pool A"
  for _ in 0..3 { tab.press("e") }
  expect tab.texts(css("#tilt")) == ["15° right"] and pool_facts(tab)[3] == "pool C"
  wait(1s)
  expect tab.is_visible("Done: Link three pools")
  expect tab.texts(css(".goal h2")) == ["House three tadpoles"]
}

test "the last goal is celebrated once, with the branch's figures, and then the game goes on" {
  finished = gardener.play_until(it => it.next_goal() is none, plan: :wicks_and_moves)
  tab = open_saved(gardener.play_until(it => it.tick == finished.tick - 10, plan: :wicks_and_moves))
  wait(1s)

  // Four of the frogs came as strangers.
  frogs = finished.colony.family.frogs
  latest = frogs.sorted_by(frog => -frog.generation)[0].generation
  expect tab.texts(css(".celebration dd"))
    == ["{finished.tick / 900 + 1}", "{frogs.size - 4}", "{latest}"]
  tab.click("Keep tending")
  wait(2s)
  tab.reload()
  wait(1s)
  expect tab.is_visible("10 of 10 done") and tab.count(css(".celebration")) == 0
}

test "the seventh goal isn't celebrated, and leads on to the wicks" {
  tab = open_saved(gardener.play_until(it => it.tick == 12_400))
  expect tab.is_visible("6 of 10 done")
  wait(1s)
  expect tab.texts(css(".goal header > *")) == ["Have a wick draw a drop", "7 of 10 done"]
  expect tab.count(css(".celebration")) == 0
}

test "a save from the first release keeps its goals, and has no wicks" {
  tab = open_game(save: seventh_day)
  expect tab.is_visible("5 of 10 done") and tab.is_visible("Hang a wick")
}
