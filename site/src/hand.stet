// Whether the player is partway through a drag or a held key, and what ends all of those at once.
import ./dragging
import ./draw/shapes { Point, point }
import ./game
import ./keys
import ./slider

pub live is_mid_gesture = dragging.is_holding or slider.is_held or keys.is_repeating

// The picture may never hear that the pointer was lifted under a dialog, or in another window.
task let_go_for_sheets {
  run while game.sheet is not none

  let_go()
}

task let_go_on_blur {
  loop {
    await Window.wait_for(["blur"])
    let_go()
  }
}

// Whatever was being dragged stays where it has got to.
pub fn let_go() {
  dragging.let_go()
  slider.let_go()
  keys.release()
}

// Where a pointer is in the window, which scrolling doesn't change.
pub fn in_window(event: PointerEvent) -> Point { point(event.client_x, event.client_y) }
