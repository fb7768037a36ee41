// Dragging a plant about, or its handle to tilt it, and where each drag or key press ends.
import ./draw/bromeliad
import ./draw/marks
import ./draw/shapes { Point, point }
import ./draw/wildlife
import ./game
import ./rules/plant { Plant }
import ./rules/tree

type Part = leaves | handle

// `offset` goes from the pointer to the plant's base or its handle, so that neither jumps when it's
// grabbed. `before` is the plant as it was then, in case the drag is called off.
data Grip { pointer: Int, pool: Size, part: Part, offset: Point, before: Plant }

var grip: Grip? = none

pub live is_holding = @grip is not none
pub var is_over_something = false

// The pointer that's on the tilt slider, which the browser moves.
var slider_pointer: Int? = none

// A key that's held also presses the button, or steps the slider or the list, that has the focus.
var is_key_repeating = false

pub live is_mid_gesture = @is_holding or @slider_pointer is not none or @is_key_repeating

// The picture may never hear that the pointer was lifted under a dialog, or in another window.
task let_go_for_sheets {
  run while game.sheet is not none

  let_go()
}

task let_go_on_blur {
  loop {
    await Window.wait_for(["blur"])
    let_go()
  }
}

fn in_picture(event: PointerEvent) -> Point {
  point(event.x, event.y) * (F64(tree.width) / event.width)
}

fn grip_under(event: PointerEvent, is_small: Bool) -> Grip? {
  spot = in_picture(event)
  plants = game.world.garden.plants
  handle = marks.handle_at(game.selected_plant)

  // Where two cups overlap, the later one is drawn in front.
  cup = plants.find_last_where(plant => bromeliad.is_on_cup(plant, spot))
  is_on_other_cup = cup is not none and cup != game.selected

  // The handle can be grabbed from further off than it's drawn, and more so on a small screen.
  is_near_handle = spot.distance_to(handle) <= max(20.0, 14.0 * F64(tree.width) / event.width)
  if marks.is_on_handle(game.selected_plant, spot, is_small)
      or (is_near_handle and not is_on_other_cup) {
    return Grip {
      pointer: event.id,
      pool: game.selected,
      part: :handle,
      offset: handle - spot,
      before: game.selected_plant,
    }
  }

  pool = cup else try pool_near(plants, spot)
  offset = bromeliad.base(plants[pool]) - spot
  Grip { pointer: event.id, pool, part: :leaves, offset, before: plants[pool] }
}

fn pool_near(plants: [Plant], spot: Point) -> Size? {
  nearest = try plants.min_by(plant => gap(plant, spot))
  if gap(nearest, spot) > 64 { return none }
  plants.find(nearest)
}

fn gap(plant: Plant, spot: Point) -> Int {
  spot.distance_to(bromeliad.place(plant, 0.0, -28.0)).to_int_clamped()
}

pub fn press(event: PointerEvent, is_small: Bool) {
  if event.button != 0 or @is_holding { return }
  @grip = grip_under(event, is_small)
  if @grip is some(grip) {
    game.select(grip.pool)
    game.begin_change()
  }

  if mother_under(event) is some(id) { game.follow(id) }
}

fn mother_under(event: PointerEvent) -> Size? {
  game.world.colony.mothers.first_where(frog => {
    feet = wildlife.pose(frog, game.world.garden.plants, game.fraction).feet
    in_picture(event).distance_to(feet + point(0.0, -15.0)) < 28.0
  })?.id
}

pub fn follow(event: PointerEvent, is_small: Bool) {
  held = @grip else {
    @is_over_something = grip_under(event, is_small) is not none
    return
  }

  if held.pointer != event.id { return }
  target = in_picture(event) + held.offset
  match held.part {
    :leaves => game.move(held.pool, tree.perch_near(pixel(target.x), pixel(target.y)))
    :handle => {
      arm = target - bromeliad.base(held.before)
      game.tilt(held.pool, arm.x.atan2(max(-arm.y, 20.0)).to_degrees() / marks.handle_swing)
    }
  }
}

fn pixel(position: F64) -> Int { position.round().to_int_clamped(-10_000, 10_000) }

pub fn press_slider(event: PointerEvent) {
  if event.button != 0 { return }
  if not @is_holding { game.begin_change() }
  @slider_pointer = event.id
}

pub fn release_slider(event: PointerEvent) {
  if @slider_pointer == event.id { @slider_pointer = none }
}

pub fn press_key(event: KeyEvent) { @is_key_repeating = event.repeat }
pub fn release_key() { @is_key_repeating = false }

pub fn let_go() {
  @grip = none
  @slider_pointer = none
  release_key()
}

pub fn release(event: PointerEvent) {
  if @grip?.pointer == event.id { @grip = none }
}

pub fn interrupt(event: PointerEvent) {
  if @grip?.pointer == event.id { put_back() }
}

// Calls off a drag. Any water that it poured out stays poured.
pub fn put_back() {
  held = @grip else return

  // It's put back before it's let go, so that this is part of the drag and leaves nothing to undo.
  game.move(held.pool, held.before.perch)
  game.tilt(held.pool, F64(held.before.tilt))
  @grip = none
}
