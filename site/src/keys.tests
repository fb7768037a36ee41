import test_tabs { BrowserTab, css, wait }
import ./helpers {
  hold, is_paused, open_game, open_saved, paused, pool_facts, pool_title, saved, scrolled,
  wick_text,
}
import ./rules/plant { Plant }
import ./rules/playing { untouched_until }
import ./rules/world { World }

with test_tabs

test "the keys select, move and tilt a plant while the picture has the focus" {
  tab = open_game()
  for key in ["e", "e", "e", "e", "q"] { tab.press_in(css("#branch"), key) }

  expect tab.texts(css("#tilt")) == ["15° right"]
  for key in ["n", "down"] { tab.press(key) }

  expect pool_title(tab) == "Pool C" and pool_facts(tab)[1] == "6.9 m"
}

test "W hangs a wick on the selected plant, however long it's held, and takes it off" {
  tab = open_game()
  hold(tab, "w", 1)
  expect tab.is_visible("Take it off")
  tab.press("n")
  expect wick_text(tab) == "None."
  for key in ["b", "w"] { tab.press_in(css("#branch"), key) }
  expect pool_title(tab) == "Pool B" and wick_text(tab) == "None."
}

test "straight after a swap, the help's keys do what it says, and other letters do nothing" {
  tab = paused(open_saved(World()))
  for _ in 0..2 { tab.click("Next pool") }
  tab.type("Kind", "Aechmea")
  tab.press_in("Kind", "g")
  expect tab.value("Kind") == "vase"
  tab.press("n")
  expect pool_title(tab) == "Pool A"
  tab.press("b")
  expect pool_title(tab) == "Pool D" and tab.value("Kind") == "vase"
  expect pool_facts(tab)[0] == "32 of 46 mm"
  for is_stopped in [false, true] {
    tab.press("p")
    expect is_paused(tab) == is_stopped
  }

  expect tab.is_focused("Kind")
  tab.press("?")
  expect tab.is_visible(css(".help"))
}

test "the arrows work the list of kinds while it's closed" {
  tab = paused(open_saved(World()))
  for _ in 0..2 { tab.click("Next pool") }
  tab.press_in("Kind", "down")
  expect pool_title(tab) == "Pool D" and saved(tab).garden.plants[3].kind == :vase
}

test "Page Down, Home and End work the slider or the list that has the focus, and don't scroll" {
  (control, values) = each(("Tilt", ["-30", "30", "25"]), ("Kind", ["saucer", "vase", "vase"]))
  tab = paused(open_saved(World()))
  tab.resize(1280, 600)
  tab.focus(control)
  before = scrolled(tab)
  for step, key in ["home", "end", "pagedown"] {
    tab.press(key)
    wait(1s)
    expect tab.value(control) == values[step] and scrolled(tab) == before
  }
}

test "the keys go on working when the list that has the focus is disabled" {
  world = untouched_until(900)
  tab = paused(open_saved(world))
  tab.click("Next pool")
  tab.type("Kind", "Aechmea")
  tab.focus("Kind")
  for key in ["w", "e", "n"] { tab.press(key) }

  expect pool_title(tab) == "Pool D" and tab.is_disabled("Kind")
  tab.press("n")
  expect pool_title(tab) == "Pool A"
  var wanted = copy world.garden.plants
  wanted[2] = Plant { ..wanted[2], kind: :vase, tilt: 5, has_wick: true }
  expect saved(tab).garden.plants == wanted
}

test "whichever control has the focus, the help's letters work, and no letter swaps a plant" {
  set_time_limit(2m)
  tab = paused(open_saved(World()))

  // This gives Undo something to do, so that it takes the focus in its turn.
  tab.type("Kind", "Aechmea")
  tab.focus("Pause")
  for _ in 0..tab.count(css("button:enabled, select, input, [tabindex='0']")) {
    for (key, shown) in [
      ("n", "Pool C, upright, None."),
      ("b", "Pool B, upright, None."),
      ("e", "Pool B, 5° right, None."),
      ("q", "Pool B, upright, None."),
      ("w", "Pool B, upright, Resting: it would drip to the ground."),
      ("z", "Pool B, upright, None."),
    ] {
      tab.press(key)
      expect tab.texts(css(".pool h2, #tilt, #wick")).join(", ") == shown
    }

    for key in ["g", "shift+g", "p"] { tab.press(key) }

    expect not is_paused(tab) and tab.value("Kind") == "vase"
    for key in ["p", "?"] { tab.press(key) }

    expect is_paused(tab) and tab.is_visible(css(".help"))
    for key in ["escape", "tab"] { tab.press(key) }
  }
}

test "no letter swaps a plant from the closed list, whichever kind it is" {
  tab = paused(open_saved(World()))
  tab.type("Kind", each("Neoregelia", "Guzmania", "Aechmea"))
  before = saved(tab).garden.plants.map(it => it.kind)
  for letter in "abcdefghijklmnopqrstuvwxy".chars {
    tab.press_in("Kind", "{letter}")
    expect saved(tab).garden.plants.map(it => it.kind) == before

    // Letters that come quickly are taken for one word.
    tab.focus("Pause")
  }
}
