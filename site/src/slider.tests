import test_tabs { css }
import ./helpers { on_slider, saved, scrolled, select_d_on_phone, tilt_and_depth }
import ./rules/world { World }

with test_tabs

test "a swipe up from either end of the slider scrolls the page, and doesn't tilt" {
  tab = select_d_on_phone()
  (x, y) = on_slider(tab, each(25, -25))
  tab.finger_down("Tilt", x, y)
  expect tilt_and_depth(tab) == "upright, 0, 32 of 32 mm"
  tab.finger_move("Tilt", x, y - 130.0)
  expect tilt_and_depth(tab) == "upright, 0, 32 of 32 mm"
  tab.finger_up()
  expect tilt_and_depth(tab) == "upright, 0, 32 of 32 mm" and tab.is_disabled("Undo")
  expect scrolled(tab) > 100.0
}

test "a finger's drag along the slider tilts, and so does a tap, as one change" {
  tab = select_d_on_phone()
  from = each(0, 30)
  (start, end) = (on_slider(tab, from), on_slider(tab, 30))
  tab.finger_down("Tilt", start.0, start.1)
  if from != 30 {
    tab.finger_move("Tilt", end.0, end.1)
    expect tilt_and_depth(tab) == "30° right, 30, 19 of 19 mm"
  }

  tab.finger_up()
  expect tilt_and_depth(tab) == "30° right, 30, 19 of 19 mm"
  tab.tap("Undo the tilt of pool D")
  expect tilt_and_depth(tab) == "upright, 0, 19 of 32 mm" and tab.is_disabled("Undo")
}

test "no swipe that scrolls the page changes a plant, from whichever control and at any slant" {
  set_time_limit(2m)
  tab = select_d_on_phone()
  tab.resize(390, 960)
  (waver, slant) = each((0.0, 0.0), (12.0, 0.0), (0.0, 60.0), (0.0, 130.0), (-9.0, 110.0))
  controls = css(".pool :is(input, select, button)")
  for box in tab.bounding_boxes(controls) {
    panel = tab.bounding_box(css(".pool"))
    (x, y) = (box.x + box.width * 0.8 - panel.x, box.y + box.height / 2.0 - panel.y)
    inward = if x < panel.width / 2.0 { 1.0 } else { -1.0 }
    tab.finger_down(css(".pool"), x, y)
    if waver != 0.0 { tab.finger_move(css(".pool"), x + waver * inward, y) }
    tab.finger_move(css(".pool"), x + slant * inward, y - 130.0)
    tab.finger_up()
    expect scrolled(tab) > 50.0
    expect saved(tab).garden == World().garden and tilt_and_depth(tab) == "upright, 0, 32 of 32 mm"
    tab.scroll_by(css("#branch"), 0.0, -500.0)
  }
}

test "a finger that catches the page while it's still moving doesn't tap the slider" {
  tab = select_d_on_phone()
  (x, y) = on_slider(tab, 25)
  tab.finger_down("Tilt", x, y)
  tab.scroll_by(css(".goal"), 0.0, 5.0)
  tab.finger_up()
  expect tilt_and_depth(tab) == "upright, 0, 32 of 32 mm" and tab.is_disabled("Undo")
}
