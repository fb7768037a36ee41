import test_tabs { wait }
import ./helpers { open_game }
import ./rules/world { World }

test "at the start, only the pool under the first plant's spout is heard" {
  expect Set.of(splashing_pools(World().garden)) == Set.of([Size(1)])
}

test "sound is off until it's asked for, and the game plays on with it" with test_tabs {
  tab = open_game()
  expect tab.attribute("Sound", "aria-pressed") == "false"
  tab.click("Sound")
  wait(2s)
  expect tab.attribute("Sound", "aria-pressed") == "true" and tab.browser_messages().is_empty()
}

type Listener { notes: Int = 0 }

Listener is Speaker {
  fn play(edit self, _frequency: F64, _slide: F64, _seconds: F64, _loudness: F64) { @notes += 1 }
}

test "a tab that's hidden in a shower falls silent" with test_tabs, Speaker = Listener {} {
  tab = open_game()
  tab.click("Sound")
  wait(1s)
  tab.hide()
  heard = Speaker.notes
  wait(5s)
  expect heard > 0 and Speaker.notes == heard
}

type Stop = pause | help | notebook | hide

test "the trickles are heard just while time is passing" with test_tabs, Speaker = Listener {} {
  stop = each(Stop.all)
  tab = open_game()
  tab.click("Sound")
  match stop {
    :pause => tab.click("Pause")
    :help => tab.click("How to play")
    :notebook => tab.click("Field notebook")
    :hide => tab.hide()
  }

  heard = Speaker.notes
  wait(2s)
  expect Speaker.notes == heard
  match stop {
    :pause => tab.click("Pause")
    :help | :notebook => tab.click("Close")
    :hide => tab.show()
  }

  wait(1s)
  expect Speaker.notes > heard
}
