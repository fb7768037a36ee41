import test_tabs
import ../helpers { open_game, open_saved, pool_facts, pool_title }
import ../rules/gardener

with test_tabs

test "pups are planted and selected until there are none left" {
  tab = open_game()
  expect tab.is_visible("3 left")
  tab.click("Plant Aechmea")
  expect pool_title(tab) == "Pool E" and pool_facts(tab)[0] == "0 of 46 mm"
  tab.double_click("Plant Neoregelia")
  expect pool_title(tab) == "Pool G" and pool_facts(tab)[0] == "0 of 20 mm"
  expect tab.is_disabled("Plant Guzmania") and tab.is_visible("Each froglet earns another")
}

test "the ninth froglet's pup can be planted, and the branch is then full" {
  tab = open_saved(gardener.play_until(it => it.colony.family.froglet_count() == 9))
  expect tab.is_visible("1 left")
  tab.click("Plant Guzmania")
  expect pool_title(tab) == "Pool P" and tab.is_visible("The branch is full")
  expect tab.is_disabled("Plant Guzmania")
}
