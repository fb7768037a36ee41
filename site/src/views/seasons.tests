import test_tabs { BrowserTab, css, role, wait }
import ../helpers { open_game, open_saved }
import ../rules/playing { untouched_until }
import ../rules/saves { twentieth_day }
import ../rules/world { World }

with test_tabs

fn status(tab: BrowserTab) -> Text { tab.texts(css(".season")).join("") }

fn listed(tab: BrowserTab) -> List<Text> {
  tab.click("Field notebook")
  tab.click(role(:tab, "Seasons"))
  rows = tab.texts(css("tbody td")).chunks(3).map(row => row.join(", "))
  tab.click("Close")
  rows
}

test "a new branch has no season on record, and the first is 18 days off" {
  tab = open_saved(World())
  expect status(tab) == "Next dry season: 18 days off"
  tab.click("Field notebook")
  tab.click(role(:tab, "Seasons"))
  expect tab.has_text(css(".notebook"), "No dry season is on record yet.")
}

test "the page counts the days to the season, and the news tells when it begins" {
  tab = open_saved(untouched_until(16_190))
  expect status(tab) == "Next dry season: 1 day off"
  wait(1s)
  expect status(tab) == "Dry season, day 1 of 6: 0 froglets, none lost"
  expect tab.texts(css(".news")) == ["The dry season has begun."]
}

test "a season has a tally even before its first tick is played" {
  tab = open_saved(untouched_until(16_200))
  expect status(tab) == "Dry season, day 1 of 6: 0 froglets, none lost"
}

test "the tally so far goes into the journal and the notebook when the season ends" {
  tab = open_saved(untouched_until(21_590))
  expect status(tab) == "Dry season, day 6 of 6: 5 froglets, 1 lost" and listed(tab).is_empty()
  wait(1s)
  expect status(tab) == "Next dry season: 12 days off" and listed(tab) == ["Best 19–24, 5, 1"]
  tab.click("Field notebook")
  expect tab.texts(css(".journal li")).has("Day 24 The dry season is over: 5 froglets, 1 lost.")
}

test "the notebook lists every finished season, and marks the best" {
  tab = open_saved(untouched_until(72_000))
  expect listed(tab) == ["Best 19–24, 5, 1", "37–42, 4, 0", "55–60, 3, 0", "73–78, 5, 2"]
}

test "wicks, the record and the tally outlast a reload, but not starting over" {
  tab = open_saved(untouched_until(37_700))
  tab.click("Hang a wick")
  tab.reload()
  expect status(tab) == "Dry season, day 6 of 6: 4 froglets, none lost"
  expect listed(tab) == ["Best 19–24, 5, 1"] and tab.is_visible("Take it off")
  tab.click("Start over")
  tab.click("Start a new branch")
  expect status(tab) == "Next dry season: 18 days off"
  expect listed(tab).is_empty() and tab.is_visible("Hang a wick")
}

test "an old save of day 20 loads into mist, and the page says that the season isn't counted" {
  tab = open_game(save: twentieth_day)
  expect tab.texts(css(".forecast li"))[0] == "Day 20 Mist"
  expect status(tab) == "Dry season, day 2 of 6: this one isn’t counted"
}
