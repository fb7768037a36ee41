// Dragging a plant, its handle or the tilt slider, and where each drag or key press ends.
import ./draw/bromeliad
import ./draw/marks
import ./draw/shapes { Point, point }
import ./draw/wildlife
import ./game
import ./rules/plant { Plant }
import ./rules/tree

type Part = leaves | handle

// `offset` goes from the pointer to the plant's base or its handle, so that neither jumps when it's
// grabbed. `before` is the plant as it was then, in case the drag is called off.
data Grip { pointer: Int, pool: Size, part: Part, offset: Point, before: Plant }

var grip: Grip? = none

// Where in the window the pointer that has the grip was last heard of.
var held_at = marks.origin

pub live is_holding = @grip is not none
pub var is_over_something = false

// The browser moves the slider as soon as a finger lands on it, even one that goes on to scroll the
// page. So until it's clear what the finger is doing, the tilt that it asks for is held back.
type Intent = unclear(asked: Int?) | sliding | scrolling

// A press on the slider. `start` is where it began in the window.
data Slide { pointer: Int, pool: Size, start: Point, intent: Intent }

var slide: Slide? = none

// In pixels. A browser has begun to scroll before a finger has gone this far, if it's going to.
const tap_slack = 16.0

// A key that's held also presses the button, or steps the slider or the list, that has the focus.
var is_key_repeating = false

live is_on_slider = @slide is some(slide) and slide.intent != :scrolling
pub live is_mid_gesture = @is_holding or @is_on_slider or @is_key_repeating

// The picture may never hear that the pointer was lifted under a dialog, or in another window.
task let_go_for_sheets {
  run while game.sheet is not none

  let_go()
}

task let_go_on_blur {
  loop {
    await Window.wait_for(["blur"])
    let_go()
  }
}

// A finger that stops the page from coasting isn't tapping what it lands on.
task drop_tap_on_scroll {
  loop {
    await Window.wait_for(["scroll", "scrollend"])
    if edit @slide is some(slide) and slide.intent is :unclear(_) { slide.intent = :unclear(none) }
  }
}

fn in_window(event: PointerEvent) -> Point { point(event.client_x, event.client_y) }

fn in_picture(event: PointerEvent) -> Point {
  point(event.x, event.y) * (F64(tree.width) / event.width)
}

fn grip_under(event: PointerEvent, is_small: Bool) -> Grip? {
  spot = in_picture(event)
  plants = game.world.garden.plants
  handle = marks.handle_at(game.selected_plant)

  // Where two cups overlap, the later one is drawn in front.
  cup = plants.find_last_where(plant => bromeliad.is_on_cup(plant, spot))
  is_on_other_cup = cup is not none and cup != game.selected

  // The handle can be grabbed from further off than it's drawn, and more so on a small screen.
  is_near_handle = spot.distance_to(handle) <= max(20.0, 14.0 * F64(tree.width) / event.width)
  if marks.is_on_handle(game.selected_plant, spot, is_small)
      or (is_near_handle and not is_on_other_cup) {
    return Grip {
      pointer: event.id,
      pool: game.selected,
      part: :handle,
      offset: handle - spot,
      before: game.selected_plant,
    }
  }

  pool = cup else try pool_near(plants, spot)
  offset = bromeliad.base(plants[pool]) - spot
  Grip { pointer: event.id, pool, part: :leaves, offset, before: plants[pool] }
}

fn pool_near(plants: [Plant], spot: Point) -> Size? {
  nearest = try plants.min_by(plant => gap(plant, spot))
  if gap(nearest, spot) > 64 { return none }
  plants.find(nearest)
}

fn gap(plant: Plant, spot: Point) -> Int {
  spot.distance_to(bromeliad.place(plant, 0.0, -28.0)).to_int_clamped()
}

pub fn press(event: PointerEvent, is_small: Bool) {
  if event.button != 0 or @is_holding { return }
  @grip = grip_under(event, is_small)
  @held_at = in_window(event)
  if @grip is some(grip) {
    game.select(grip.pool)
    game.begin_change()
  }

  if mother_under(event) is some(id) { game.follow(id) }
}

fn mother_under(event: PointerEvent) -> Size? {
  game.world.colony.mothers.first_where(frog => {
    feet = wildlife.pose(frog, game.world.garden.plants, game.fraction).feet
    in_picture(event).distance_to(feet + point(0.0, -15.0)) < 28.0
  })?.id
}

pub fn follow(event: PointerEvent, is_small: Bool) {
  held = @grip else {
    @is_over_something = grip_under(event, is_small) is not none
    return
  }

  // The picture also hears of a move when it's scrolled under a pointer that's still.
  if held.pointer != event.id or in_window(event) == @held_at { return }
  @held_at = in_window(event)
  target = in_picture(event) + held.offset
  match held.part {
    :leaves => game.move(held.pool, tree.perch_near(pixel(target.x), pixel(target.y)))
    :handle => {
      arm = target - bromeliad.base(held.before)
      game.tilt(held.pool, arm.x.atan2(max(-arm.y, 20.0)).to_degrees() / marks.handle_swing)
    }
  }
}

fn pixel(position: F64) -> Int { position.round().to_int_clamped(-10_000, 10_000) }

pub fn press_slider(event: PointerEvent) {
  if event.button != 0 { return }
  if not @is_holding { game.begin_change() }
  intent: Intent = if event.touch or event.pen { :unclear(none) } else { :sliding }
  @slide = Slide { pointer: event.id, pool: game.selected, start: in_window(event), intent }
}

pub fn follow_slider(event: PointerEvent) {
  if edit @slide is some(slide) and slide.pointer == event.id and slide.intent is :unclear(_) {
    moved = in_window(event) - slide.start
    if moved.x.abs() > max(tap_slack, 1.5 * moved.y.abs()) { slide.intent = :sliding }
  }
}

// Hears that the browser has moved the slider, for a pointer or a key.
pub fn slide_to(degrees: Int) {
  if edit @slide is some(slide) {
    if slide.intent is :unclear(_) { slide.intent = :unclear(degrees) }

    // If another plant has been selected since the press, the slider is now that one's.
    if slide.intent != :sliding or slide.pool != game.selected { return }
  }

  game.tilt(game.selected, F64(degrees))
}

pub fn release_slider(event: PointerEvent) {
  held = @slide else return
  if held.pointer != event.id { return }
  is_tap = in_window(event).distance_to(held.start) <= tap_slack and held.pool == game.selected
  if is_tap and held.intent is :unclear(some(degrees)) { game.tilt(held.pool, F64(degrees)) }
  @slide = none
}

// The browser has taken a finger for a scroll, but may go on moving the slider until it's lifted.
pub fn interrupt_slider(event: PointerEvent) {
  held = @slide else return
  if held.pointer != event.id { return }
  @slide = if event.touch or event.pen { Slide { ..held, intent: :scrolling } } else { none }
}

pub fn end_scroll() {
  if not @is_on_slider { @slide = none }
}

pub fn press_key(event: KeyEvent) { @is_key_repeating = event.repeat }
pub fn release_key() { @is_key_repeating = false }

pub fn let_go() {
  @grip = none
  @slide = none
  release_key()
}

pub fn release(event: PointerEvent) {
  if @grip?.pointer == event.id { @grip = none }
}

pub fn interrupt(event: PointerEvent) {
  if @grip?.pointer == event.id { put_back() }
}

// Calls off a drag. Any water that it poured out stays poured.
pub fn put_back() {
  held = @grip else return

  // It's put back before it's let go, so that this is part of the drag and leaves nothing to undo.
  game.move(held.pool, held.before.perch)
  game.tilt(held.pool, F64(held.before.tilt))
  @grip = none
}
