import test_tabs { css, wait }
import ../helpers { open_game, open_saved }
import ../rules/world { World }

with test_tabs

test "a day takes 45 seconds, or a quarter of that at top speed, and a pause stops it" {
  tab = open_game()
  expect tab.texts(css(".forecast li")) == ["Day 1 Showers", "Day 2 Showers", "Day 3 Drizzle"]
  tab.click("4×")
  wait(11s)
  tab.click("Pause")
  wait(5s)
  expect tab.texts(css(".forecast li"))[0] == "Day 1 Showers"
  tab.click("1×")
  wait(3s)
  expect tab.texts(css(".forecast li")) == ["Day 2 Showers", "Day 3 Drizzle", "Day 4 Downpour"]
}

test "time stands still while the notebook or the help is open" {
  tab = open_saved(World())
  tab.click(each("Field notebook", "How to play"))
  fallen = tab.texts(css("#fallen"))
  wait(2s)
  expect tab.texts(css("#fallen")) == fallen
  tab.click("Close")
  wait(2s)
  expect tab.texts(css("#fallen")) != fallen
}
