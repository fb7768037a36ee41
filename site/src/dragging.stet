// The pointer in the picture, where it drags a plant or its handle, or picks a mother to follow.
import ./draw/bromeliad
import ./draw/marks
import ./draw/shapes { Point, point }
import ./draw/wildlife
import ./game
import ./hand { in_window }
import ./rules/plant { Plant }
import ./rules/tree

// The handle can be grabbed from this many of the picture's units away, or from this many pixels if
// that's further, as it is on a small screen.
const handle_range = 20.0
const handle_range_in_pixels = 14.0

// A plant or a frog can be picked from this many units away from its middle, which is a little
// above where it stands.
const plant_range = 64
const plant_middle_height = 28.0
const frog_range = 28.0
const frog_middle_height = 15.0

// The handle counts as at least this far above the plant's base, so that it can't flip over there.
const least_handle_height = 20.0

type Part = leaves | handle

// `offset` goes from the pointer to the plant's base or its handle, so that neither jumps when it's
// grabbed. `before` is the plant as it was then, in case the drag is called off. `held_at` is where
// in the window the pointer was last heard of.
data Grip { pointer: Int, pool: Size, part: Part, offset: Point, before: Plant, held_at: Point }

var grip: Grip? = none

pub live is_holding = @grip is not none
pub var is_over_something = false

pub fn press(event: PointerEvent, is_small: Bool) {
  if event.button != 0 or @is_holding { return }
  if part_under(event, is_small) is some((pool, part)) {
    @grip = grip_on(pool, part, event)
    game.select(pool)
    game.end_change()
  }

  if mother_under(event) is some(id) { game.follow(id) }
}

pub fn follow(event: PointerEvent, is_small: Bool) {
  held = @grip else {
    @is_over_something = part_under(event, is_small) is not none
    return
  }

  // The picture also hears of a move when it's scrolled under a pointer that's still.
  if held.pointer != event.id or in_window(event) == held.held_at { return }
  @grip = Grip { ..held, held_at: in_window(event) }
  target = in_picture(event) + held.offset
  match held.part {
    :leaves => game.set(held.pool, :place(tree.perch_near(rounded(target.x), rounded(target.y))))
    :handle => {
      arm = target - bromeliad.base(held.before)
      swing = arm.x.atan2(max(-arm.y, least_handle_height)).to_degrees()
      game.tilt(held.pool, rounded(swing / marks.handle_swing))
    }
  }
}

pub fn release(event: PointerEvent) {
  if @grip?.pointer == event.id { let_go() }
}

pub fn interrupt(event: PointerEvent) {
  if @grip?.pointer == event.id { put_back() }
}

// Calls off a drag. Any water that it poured out stays poured.
pub fn put_back() {
  held = @grip else return

  // It's put back before it's let go, so that this is part of the drag and leaves nothing to undo.
  game.set(held.pool, :place(held.before.perch))
  game.tilt(held.pool, held.before.tilt)
  let_go()
}

pub fn let_go() { @grip = none }

fn grip_on(pool: Size, part: Part, event: PointerEvent) -> Grip {
  before = game.world.garden.plants[pool]
  anchor = match part {
    :leaves => bromeliad.base(before)
    :handle => marks.handle_at(before)
  }

  offset = anchor - in_picture(event)
  Grip { pointer: event.id, pool, part, offset, before, held_at: in_window(event) }
}

// What a press would take hold of. The handle's drawn circle comes first, then another plant's cup,
// then the space round the handle, and then the selected plant's own cup or the nearest plant.
fn part_under(event: PointerEvent, is_small: Bool) -> (Size, Part)? {
  spot = in_picture(event)
  plants = game.world.garden.plants
  if marks.is_on_handle(game.selected_plant, spot, is_small) { return (game.selected, :handle) }

  // Where two cups overlap, the later one is drawn in front.
  cup = plants.find_last_where(plant => bromeliad.is_on_cup(plant, spot))
  if cup is some(pool) and pool != game.selected { return (pool, :leaves) }
  if is_near_handle(event) { return (game.selected, :handle) }
  (cup else try pool_near(plants, spot), :leaves)
}

fn is_near_handle(event: PointerEvent) -> Bool {
  range = max(handle_range, handle_range_in_pixels * F64(tree.width) / event.width)
  in_picture(event).distance_to(marks.handle_at(game.selected_plant)) <= range
}

fn pool_near(plants: [Plant], spot: Point) -> Size? {
  nearest = try plants.min_by(plant => gap(plant, spot))
  if gap(nearest, spot) > plant_range { return none }
  plants.find(nearest)
}

fn gap(plant: Plant, spot: Point) -> Int {
  spot.distance_to(bromeliad.place(plant, 0.0, -plant_middle_height)).to_int_clamped()
}

fn mother_under(event: PointerEvent) -> Size? {
  game.world.colony.mothers.first_where(frog => {
    feet = wildlife.pose(frog, game.world.garden.plants, game.fraction).feet
    in_picture(event).distance_to(feet + point(0.0, -frog_middle_height)) < frog_range
  })?.id
}

fn in_picture(event: PointerEvent) -> Point {
  point(event.x, event.y) * (F64(tree.width) / event.width)
}

fn rounded(number: F64) -> Int { number.round().to_int_clamped(-10_000, 10_000) }
