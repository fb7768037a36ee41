// The game that's being played, and its clock.
import widgets/toasts
import ./hand
import ./rules/garden { Way }
import ./rules/history { History, Setting }
import ./rules/mother { Mother }
import ./rules/plant { Kind }
import ./rules/weather
import ./rules/world { World }
import ./words

pub var world = World()
pub live is_dry_season = weather.is_dry_season(@world.tick)

// How many times the player has edited the garden. Each step of a drag counts, and so does an undo
// or a pup.
pub var edit_count = 0

var history = History()
pub live latest_change = @history.latest(@world.garden.plants)

// The pool that the side panel is about. At first it's the one that the first goal says to tilt.
const first_selected = 1
pub var selected: Size = first_selected
pub live selected_plant = @world.garden.plants[@selected]

// The mother whose wishes and round are shown. If she has left, it's the one who has stayed
// longest.
var followed_id: Size = 0
pub live followed: Mother? = @world.colony.mother(@followed_id) else @world.colony.mothers.first()

pub table Speed | label: Str | factor: F64 {
  normal        | "1×"       | 1.0
  double        | "2×"       | 2.0
  fast          | "4×"       | 4.0
}

pub var speed = Speed.normal
pub var is_paused = false

// What's open over the game. Time stands still while the player reads it.
pub type Sheet = help | notebook | celebration
pub var sheet: Sheet? = none

// How much of the next tick has passed.
pub var fraction = 0.0

// A hidden tab gets no frames, so a long gap counts as this many milliseconds.
const longest_frame = 250.0

task keep_time {
  run while not @is_paused and @sheet is none

  var last_frame = await Window.next_frame()
  loop {
    now = await Window.next_frame()
    seconds = min(now - last_frame, longest_frame) / 1000.0
    @fraction += seconds * @speed.factor * F64(weather.ticks_per_second)
    last_frame = now
    while @fraction >= 1.0 {
      advance()
      @fraction -= 1.0
    }
  }
}

fn advance() {
  met_before = @world.goals_met.size
  @world.advance()
  for goal in @world.goals_met[met_before..] {
    toasts.show("Done: {goal.title}", kind: :success)
    if @world.next_goal() is none { @sheet = :celebration }
  }
}

pub fn open(chosen: Sheet) { @sheet = chosen }
pub fn close_sheet() { @sheet = none }

pub fn pause() { @is_paused = true }

// The controls call saving.play_at, which also tells any other tab.
pub fn play_at(chosen: Speed) {
  @speed = chosen
  @is_paused = false
}

pub fn follow(mother: Size) { @followed_id = mother }
pub fn select(pool: Size) { @selected = pool }

// Selects the pool that's `step` letters on, going round at either end.
pub fn select_next(step: Int) {
  @selected = (@selected + step).floor_mod(@world.garden.plants.size)
}

// Every move, tilt, swap and wick goes through here, so that it's saved and can be undone.
pub fn set(pool: Size, setting: Setting) {
  if not hand.is_mid_gesture { end_change() }
  @history.set(edit @world, pool, setting)
  @edit_count += 1
}

pub fn nudge(way: Way) {
  set(@selected, :place(@world.garden.step_from(@selected, way)))
}

// Tilts a plant to the step that's nearest to `degrees`.
pub fn tilt(pool: Size, degrees: Int) { set(pool, :tilt(plant.nearest_tilt(degrees))) }

// Hangs a wick on the selected plant, or takes off the one that it has.
pub fn toggle_wick() { set(@selected, :wick(not @selected_plant.has_wick)) }

// What's set from now on is undone separately from what came before.
pub fn end_change() { @history.settle(@world.garden.plants) }

// Takes back the latest change, and selects its plant.
pub fn undo() {
  change = @history.undo(edit @world) else return
  @selected = change.pool
  @edit_count += 1
  if words.undo_hindrance(change, @selected_plant) is some(why) { toasts.show(why, kind: :warning) }
}

// A pup goes wherever there's room, for the player to move it from there.
pub fn plant_pup(kind: Kind) {
  perch = @world.garden.free_perch() else return
  if @world.plant(kind, perch) is some(pool) { @selected = pool }
  @edit_count += 1
}

// Goes back to the pool, the mother and the speed that a first visit has.
pub fn reset_choices() {
  select(first_selected)
  follow(0)
  play_at(:normal)
}

pub fn set_touches(count: Int) { @world.set_touches(count) }

// Puts another game in place of this one, with nothing to undo.
pub fn load(take other: World) {
  if @selected >= other.garden.plants.size { @selected = first_selected }
  @world = other
  @history = History()
}
