import test_tabs { css }
import ../helpers { open_game, open_saved }
import ../rules/world { World }

with test_tabs

test "the help tells of the first egg" {
  tab = open_saved(World())
  tab.click("How to play")
  expect tab.has_text(css(".help"), "lays a first egg for it to eat as she leaves it")
}

test "the help tells of seasons and wicks, and lists the wick's key" {
  tab = open_saved(World())
  tab.click("How to play")
  for phrase in ["Days 19 to 24 are a dry season", "A wick rests while", "Hang a wick on it"] {
    expect tab.has_text(css(".help"), phrase)
  }
}

test "the help explains Undo, and lists its keys" {
  tab = open_game()
  tab.click("How to play")
  expect tab.texts(css(".help h3")).has("Undo")
  expect tab.has_text(css(".help .shortcuts"), "Undo the latest change")
}
