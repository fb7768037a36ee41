import test_tabs { css, wait }
import ../helpers { open_game }

with test_tabs

test "a day takes 45 seconds, or a quarter of that at top speed, and a pause stops it" {
  tab = open_game()
  expect tab.texts(css(".forecast li")) == ["Day 1 Showers", "Day 2 Showers", "Day 3 Drizzle"]
  tab.click("4×")
  wait(11s)
  tab.click("Pause")
  wait(5s)
  expect tab.texts(css(".forecast li"))[0] == "Day 1 Showers"
  tab.click("1×")
  wait(3s)
  expect tab.texts(css(".forecast li")) == ["Day 2 Showers", "Day 3 Drizzle", "Day 4 Downpour"]
}
