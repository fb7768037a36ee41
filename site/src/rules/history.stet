// The player's latest changes to the plants, and taking them back. It's no part of a saved game.
import ./garden_rules
import ./plant { Kind, Plant, Tilt }
import ./tree { Perch }
import ./world { World }

const most_changes = 20

// One of the things about a plant that the player chooses.
pub type Setting = place(Perch) | tilt(Tilt) | kind(Kind) | wick(Bool)

// The same setting, as this plant has it.
fn Setting.on(self, plant: Plant) -> Setting {
  match self {
    :place(_) => :place(plant.perch)
    :tilt(_) => :tilt(plant.tilt)
    :kind(_) => :kind(plant.kind)
    :wick(_) => :wick(plant.has_wick)
  }
}

// Gives a plant this setting, as far as the rules allow.
fn Setting.apply(self, edit world: World, pool: Size) {
  match self {
    :place(perch) => world.move(pool, perch)
    :tilt(tilt) => world.tilt(pool, tilt)
    :kind(kind) => world.replant(pool, kind)
    :wick(has_wick) => world.set_wick(pool, has_wick)
  }
}

// A change keeps only the setting that it replaced, so that undoing it leaves the others alone.
pub data Change { pool: Size, was: Setting }

// Whether the plant is as it was before this change.
pub fn Change.is_undone(self, plants: [Plant]) -> Bool { @was.on(plants[@pool]) == @was }

// Both lists are oldest first. `open` has what the latest drag or press has touched, which it may
// yet put back, so those don't push anything out of `settled` until it's over.
pub type History { pub readonly settled: List<Change> = [], pub readonly open: List<Change> = [] }
  claim @settled.size <= 20

pub fn History.new() -> History { History {} }

// Gives a plant a setting, as part of the latest drag or press, and notes the one that it replaces.
pub fn History.set(edit self, edit world: World, pool: Size, setting: Setting) {
  @note(Change { pool, was: setting.on(world.garden.plants[pool]) }, world.garden.plants)
  setting.apply(edit world, pool)
}

// Only a setting's first value in a drag or a press is kept.
fn History.note(edit self, change: Change, plants: [Plant]) {
  is_noted = @open.any(it => it.pool == change.pool and it.was.on(plants[it.pool]) == change.was)
  if not is_noted { @open.push(change) }
}

// Ends a drag or a press. What it has left as it was doesn't count.
pub fn History.settle(edit self, plants: [Plant]) {
  spec counted = old @settled + (old @open).filter(change => not change.is_undone(plants))
  claim @settled == counted[max(counted.size - 20, 0)..] and @open.is_empty()

  changes = @settled + @open.filter(change => not change.is_undone(plants))
  @settled = changes[max(changes.size - most_changes, 0)..]
  @open = []
}

// The change that Undo would take back.
pub fn History.latest(self, plants: [Plant]) -> Change? {
  var ended = copy self
  ended.settle(plants)
  ended.settled.last()
}

// Takes back the latest change, and returns it. That goes by the same rules as any other change, so
// a tadpole or a neighbor may keep the plant from being as it was. The change is used up even so,
// or those before it would be out of reach.
pub fn History.undo(edit self, edit world: World) -> Change? {
  // It takes back the change that the button names, and leaves those before it in their order.
  claim result == (old self).latest(old world.garden.plants)
  spec counted = old @settled + (old @open).filter(it => not it.is_undone(old world.garden.plants))
  claim result == counted.last() and @open.is_empty()
  claim @settled == counted[max(counted.size - 20, 0)..max(counted.size - 1, 0)]

  // It never turns back the clock, or changes a frog, a tadpole, a goal or the record.
  claim world.tick == old world.tick and identical(world.colony, old world.colony)
  claim world.goals_met == old world.goals_met and world.record == old world.record
  claim if result is some(change) {
    garden_rules.changes_only(change.pool, old world.garden.plants, world.garden.plants)
      and is_put_back(change, old world, world.garden.plants[change.pool])
  } else {
    identical(world, old world)
  }

  @settle(world.garden.plants)
  change = try @settled.pop()
  change.was.apply(edit world, change.pool)
  change
}

// Whether a plant has its old setting, unless a neighbor or a tadpole is in the way, and is
// otherwise the same, with all the water that still fits.
spec fn is_put_back(change: Change, before: World, now: Plant) -> Bool {
  found = before.garden.plants[change.pool]
  water = min(found.water, now.capacity())
  match change.was {
    :place(perch) if before.garden.has_room(perch, moving: change.pool) => now
      == Plant { ..found, perch }
    :place(perch) =>
      now == found or (now == Plant { ..found, perch: now.perch } and now.perch.limb == perch.limb)
    :tilt(tilt) => now == Plant { ..found, tilt, water }
    :kind(_) if before.colony.nursery.tadpoles.has(change.pool) => now == found
    :kind(kind) => now == Plant { ..found, kind, water }
    :wick(has_wick) => now == Plant { ..found, has_wick }
  }
}
