// The player's latest changes to the plants, and taking them back. It's no part of a saved game.
import ./plant { Kind, Plant, Tilt }
import ./tree { Perch }
import ./world { World }

const most_changes = 20

// One of the things about a plant that the player chooses.
pub type Setting = place(Perch) | tilt(Tilt) | kind(Kind) | wick(Bool)

// The same setting, as this plant has it.
fn Setting.on(self, plant: Plant) -> Setting {
  match self {
    :place(_) => :place(plant.perch)
    :tilt(_) => :tilt(plant.tilt)
    :kind(_) => :kind(plant.kind)
    :wick(_) => :wick(plant.has_wick)
  }
}

// A change keeps only the setting that it replaced, so that undoing it leaves the others alone.
pub data Change { pool: Size, was: Setting }

// Whether the plant is as it was before this change.
pub fn Change.is_undone(self, plants: [Plant]) -> Bool { @was.on(plants[@pool]) == @was }

// Both lists are oldest first. `open` has what the latest drag or press has touched, which it may
// yet put back, so those don't push anything out of `settled` until it's over.
pub type History { pub readonly settled: List<Change> = [], pub readonly open: List<Change> = [] }

pub fn History.new() -> History { History {} }

// Notes a setting that's about to be replaced. Only its first value in a drag or a press is kept.
pub fn History.note(edit self, change: Change, plants: [Plant]) {
  is_noted = @open.any(it => it.pool == change.pool and it.was.on(plants[it.pool]) == change.was)
  if not is_noted { @open.push(change) }
}

// Ends a drag or a press. What it has left as it was doesn't count.
pub fn History.settle(edit self, plants: [Plant]) {
  changes = @settled + @open.filter(change => not change.is_undone(plants))
  @settled = changes[max(changes.size - most_changes, 0)..]
  @open = []
}

// The change that Undo would take back.
pub fn History.latest(self, plants: [Plant]) -> Change? {
  var ended = copy self
  ended.settle(plants)
  ended.settled.last()
}

// Takes back the latest change, and returns it. That goes by the same rules as any other change, so
// a tadpole or a neighbor may keep the plant from being as it was. The change is used up even so,
// or those before it would be out of reach.
pub fn History.undo(edit self, edit world: World) -> Change? {
  @settle(world.garden.plants)
  change = try @settled.pop()
  match change.was {
    :place(perch) => world.move(change.pool, perch)
    :tilt(tilt) => world.tilt(change.pool, tilt)
    :kind(kind) => world.replant(change.pool, kind)
    :wick(has_wick) => world.set_wick(change.pool, has_wick)
  }

  change
}
