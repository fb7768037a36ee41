import test_tabs { css }
import ./helpers {
  in_pixels, on_slider, open_game, paused, plant_at, point_at, pool_facts, pool_title, saved,
  select_d_on_phone, undo_label,
}
import ./rules/tree { Perch }
import ./rules/world { World }

with test_tabs

test "a dialog that opens during a drag ends it, and leaves the plant where it had got to" {
  tab = open_game()
  point_at(tab, 905, 480)
  tab.pointer_down()
  point_at(tab, 450, 635)
  tab.press("?")
  tab.press("escape")
  point_at(tab, 800, 200)
  expect pool_facts(tab)[1] == "6.9 m"
}

test "hiding the tab ends a drag, and leaves the plant where it had got to" {
  tab = paused(open_game())
  point_at(tab, 905, 480)
  tab.pointer_down()
  point_at(tab, 450, 635)
  tab.hide()
  tab.show()
  point_at(tab, 800, 200)
  tab.pointer_up()
  expect plant_at(tab, 3).perch == Perch { limb: 1, x: 450 } and plant_at(tab, 3).depth_mm() == 32
  expect undo_label(tab) == "Undo the move of pool D"
}

test "a drag changes only the plant that was taken hold of, even if another is selected meanwhile" {
  set_time_limit(2m)
  tab = select_d_on_phone()
  (target, x, y) = each(
    (css("#branch"), in_pixels(tab, 905), in_pixels(tab, 480)),
    (css("#branch"), in_pixels(tab, 905), in_pixels(tab, 397)),
    (css("input[type=range]"), on_slider(tab, 0).0, on_slider(tab, 0).1),
  )

  is_finger = each(true, false)
  for step in 0..3 {
    along = x - 30.0 * F64(step)
    if not is_finger { tab.point_at(target, along, y) }
    match (step, is_finger) {
      (0, true) => tab.finger_down(target, along, y)
      (0, false) => tab.pointer_down()
      (_, true) => tab.finger_move(target, along, y)
      (_, false) => {}
    }

    if step == 1 { tab.press("n") }
  }

  if is_finger { tab.finger_up() } else { tab.pointer_up() }
  (before, after) = (World().garden.plants, saved(tab).garden.plants)
  expect pool_title(tab) == "Pool A" and after[..3] == before[..3] and after[3] != before[3]
}
