import test_tabs { css, role, wait }
import ../helpers { open_saved }
import ../rules/playing { untouched_until }

with test_tabs

// By this tick of day 3, Pumi has two daughters, and the first of them has come back.
const first_daughter_back = 2200

test "the journal lists what has happened, the newest first, and the picture has the latest" {
  tab = open_saved(untouched_until(first_daughter_back))
  tab.click("Field notebook")
  entries = tab.texts(css(".journal li")).reversed()
  expect entries[..4] == [
    "Day 1 Pumi has found the branch.",
    "Day 1 Pumi left a tadpole in pool D.",
    "Day 1 Pumi left a tadpole in pool B.",
    "Day 2 Lluvia has climbed out of pool D, a froglet!",
  ]

  expect entries.has("Day 3 Lluvia has come back to raise her own.")
  expect entries.last() == "Day 3 {tab.texts(css(".news"))[0]}"
}

test "the family has every frog, with her mother and her froglets" {
  tab = open_saved(untouched_until(first_daughter_back))
  tab.click("Field notebook")
  tab.click(role(:tab, "Family"))
  expect tab.texts(css("tbody td")).chunks(6).map(row => row.join(", ")) == [
    "Pumi, Blue-jeans, Unknown, 1, 2, On the branch",
    "Lluvia, Blue-jeans, Pumi, 2, 0, On the branch",
    "Gota, Emerald, Unknown, 1, 0, On the branch",
    "Mora, Blue-jeans, Pumi, 2, 0, Yet to come",
  ]

  expect tab.texts(css("#away")) == ["1 more to come"]
}
