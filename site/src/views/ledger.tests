import test_tabs { BrowserTab, css, wait }
import ../helpers { open_game, paused }

with test_tabs

fn figures(tab: BrowserTab, selector: Str) -> List<Int> {
  tab.texts(css(selector)).map(text => text.replace(",", "").to_int() else panic("not a number"))
}

test "the four shares add up to the rain that has fallen, during a shower and after it" {
  tab = open_game()
  for _ in 0..10 {
    wait(2s)
    expect figures(tab, "#fallen") == [figures(tab, ".ledger dd").sum()]
  }

  // It rains three and a third drops a tick, for 240 ticks before the game and 320 in it.
  expect figures(tab, "#fallen") == [800 + 1067]
  expect tab.texts(css(".ledger dt")) == ["Held", "Passing down", "Spilled", "Evaporated"]
  [held, falling, spilled, evaporated] = figures(tab, ".ledger dd")[..] else panic("no figures")

  // The three wet pools hold 324 drops when full. By now they have lost 60 to the air, and the
  // shaded one up to 13 of the few that reach it.
  expect 310 <= held <= 330 and falling == 0 and 60 <= evaporated <= 73 and spilled > 1400
}

test "tipping a full plant moves what it pours from Held to Passing down" {
  tab = paused(open_game())
  before = figures(tab, ".ledger dd")
  tab.type("Tilt", "30")

  // It goes from 32 mm to 19, at four drops to the millimeter.
  expect figures(tab, ".ledger dd") == [before[0] - 52, before[1] + 52, before[2], before[3]]
}
