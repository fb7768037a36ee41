// The tilt slider, which has to tell a finger that's tilting a plant from one that's scrolling.
import ./dragging
import ./draw/shapes { Point }
import ./game
import ./hand { in_window }

// In pixels. A browser has begun to scroll before a finger has gone this far, if it's going to.
const tap_slack = 16.0

// A finger that's sliding has gone more than this many times as far along as up or down.
const least_flatness = 1.5

// The browser moves the slider as soon as a finger lands on it, even one that goes on to scroll the
// page. So until it's clear what the finger is doing, the tilt that it asks for is held back.
type Intent = unclear(asked: Int?) | sliding | scrolling

// A press on the slider. `start` is where it began in the window.
data Slide { pointer: Int, pool: Size, start: Point, intent: Intent }

var slide: Slide? = none

pub live is_held = @slide is some(slide) and slide.intent != :scrolling

// A finger that stops the page from coasting isn't tapping what it lands on.
task drop_tap_on_scroll {
  loop {
    await Window.wait_for(["scroll", "scrollend"])
    if edit @slide is some(slide) and slide.intent is :unclear(_) { slide.intent = :unclear(none) }
  }
}

pub fn press(event: PointerEvent) {
  if event.button != 0 { return }
  if not dragging.is_holding { game.end_change() }
  intent: Intent = if event.touch or event.pen { :unclear(none) } else { :sliding }
  @slide = Slide { pointer: event.id, pool: game.selected, start: in_window(event), intent }
}

pub fn follow(event: PointerEvent) {
  if edit @slide is some(slide) and slide.pointer == event.id and slide.intent is :unclear(_) {
    moved = in_window(event) - slide.start
    if moved.x.abs() > max(tap_slack, least_flatness * moved.y.abs()) { slide.intent = :sliding }
  }
}

// Hears that the browser has moved the slider, for a pointer or a key.
pub fn slide_to(degrees: Int) {
  if edit @slide is some(slide) {
    if slide.intent is :unclear(_) { slide.intent = :unclear(degrees) }

    // If another plant has been selected since the press, the slider is now that one's.
    if slide.intent != :sliding or slide.pool != game.selected { return }
  }

  game.tilt(game.selected, degrees)
}

pub fn release(event: PointerEvent) {
  held = @slide else return
  if held.pointer != event.id { return }
  is_tap = in_window(event).distance_to(held.start) <= tap_slack and held.pool == game.selected
  if is_tap and held.intent is :unclear(some(degrees)) { game.tilt(held.pool, degrees) }
  let_go()
}

// The browser has taken a finger for a scroll, but may go on moving the slider until it's lifted.
pub fn interrupt(event: PointerEvent) {
  held = @slide else return
  if held.pointer != event.id { return }
  @slide = if event.touch or event.pen { Slide { ..held, intent: :scrolling } } else { none }
}

pub fn end_scroll() {
  if not @is_held { let_go() }
}

pub fn let_go() { @slide = none }
