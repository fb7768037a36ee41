// The two ways to keep a canvas painted. Neither returns, so each is awaited from the canvas's
// on.mount, and stops when the canvas goes. Both outlast a restart of the browser's graphics, which
// wipes every canvas.
import browser

// For a still picture, which is painted now and again after each restart.
pub fn keep_still(canvas: HTMLCanvasElement, paint: fn(CanvasRenderingContext2D)) {
  pen = canvas.get_context("2d") else return
  loop {
    paint(pen)
    _ = await canvas.next_contextrestored()
  }
}

// For a moving picture, which is painted on every frame.
pub fn keep_moving(canvas: HTMLCanvasElement, paint: fn(CanvasRenderingContext2D)) {
  pen = canvas.get_context("2d") else return
  loop {
    paint(pen)
    _ = await Window.next_frame()
  }
}
