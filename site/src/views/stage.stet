// The picture. The forest is on one canvas, and all that moves is on another in front of it.
import browser
import ../dragging
import ../draw/scene
import ../game
import ../keys
import ../rules/tree
import ./notebook { News }
import ./painting
import ./undo { UndoButton }

// How many pixels wide the canvases are. That's enough to be sharp in this window, within reason.
var pixels = sharp_width()
var is_small = is_window_small()

fn sharp_width() -> Int {
  wanted = F64(Window.size().0) * window.device_pixel_ratio * 0.8
  wanted.to_int_clamped(tree.width, 2 * tree.width)
}

fn is_window_small() -> Bool { Window.size().0 < 600 }

task follow_window {
  loop {
    await Window.wait_for(["resize"])
    @pixels = sharp_width()
    @is_small = is_window_small()
  }
}

fn paint_forest(pen: CanvasRenderingContext2D) { scene.paint_backdrop(pen, game.is_dry_season) }

fn paint_branch(pen: CanvasRenderingContext2D) {
  focus = scene.Focus {
    pool: game.selected,
    mother: game.followed,
    is_dragging: dragging.is_holding,
    is_small: @is_small,
  }

  scene.paint(pen, game.world, game.fraction, focus)
}

pub view Stage() {
  live pixels_down = @pixels * tree.height / tree.width

  <div class="stage">
    <canvas
      id="forest"
      key={(@pixels, game.is_dry_season)}
      width={@pixels}
      height={@pixels_down}
      aria-hidden="true"
      on.mount={await painting.keep_still(element, paint_forest)}
    ></canvas>
    <canvas
      id="branch"
      width={@pixels}
      height={@pixels_down}
      tabindex="0"
      role="application"
      aria-label="The branch. The arrow keys move the selected plant, Q and E tilt it, and W hangs a wick."
      class.can-grab={dragging.is_over_something}
      class.holding={dragging.is_holding}
      on.pointerdown={dragging.press(event, @is_small)}
      on.pointermove={dragging.follow(event, @is_small)}
      on.pointerup={dragging.release(event)}
      on.pointercancel={dragging.interrupt(event)}
      on.keydown={keys.press(event, keys.in_picture)}
      on.mount={await painting.keep_moving(element, paint_branch)}
    ></canvas>
    <News/>
    <UndoButton/>
  </div>
}
