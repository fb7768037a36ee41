import ./gardener
import ./playing { play_to }

fn press(edit history: History, edit world: World, pool: Size, setting: Setting) {
  history.settle(world.garden.plants)
  history.set(edit world, pool, setting)
}

fn without_water(world: World) -> List<Plant> {
  world.garden.plants.map(plant => Plant { ..plant, water: 0 })
}

// A drag goes by way of some places or tilts, and a press has a single setting.
type Step = drag(List<Perch>) | slide(List<Tilt>) | press(Setting) | undo

test "undoing matches a stack of the last twenty whole gardens" (steps: List<(u8, Step)>) {
  var world = World(), history = History(), earlier = List<List<Plant>>()

  // The list starts almost full, so that a few steps reach its limit.
  for count in 0..18 {
    earlier.push(without_water(world))
    press(edit history, edit world, 0, :wick(count % 2 == 0))
  }

  for (chosen, step) in steps + List.filled(21, (u8(0), Step.undo)) {
    pool = Int(chosen) % 4
    before = without_water(world)
    history.settle(world.garden.plants)
    match step {
      :drag(perches) => for perch in perches { history.set(edit world, pool, :place(perch)) }
      :slide(tilts) => for tilt in tilts { history.set(edit world, pool, :tilt(tilt)) }
      :press(setting) => history.set(edit world, pool, setting)
      :undo => {
        _ = history.undo(edit world)
        expect without_water(world) == (earlier.pop() else before)
      }
    }

    if step is not :undo and without_water(world) != before { earlier.push(before) }
    if earlier.size > 20 { _ = earlier.remove(0) }
    expect (history.latest(world.garden.plants) is none) == earlier.is_empty()
  }
}

test "a move that's undone on tick 900 leaves the clock and the tadpoles as they are" {
  var world = World(), history = History()
  press(edit history, edit world, 2, :place(Perch { limb: 1, x: 760 }))
  play_to(edit world, 900)

  expect history.undo(edit world)?.pool == 2
  expect world.garden.plants[2] == Plant { kind: :cup, perch: Perch { limb: 2, x: 540 } }
  tadpoles = world.colony.nursery.tadpoles
  expect world.tick == 900 and tadpoles.size == 2
  expect tadpoles[1].hunger == 295 and tadpoles[3].hunger == 152
}

test "water that a tilt poured out isn't put back" {
  var world = World(), history = History()
  press(edit history, edit world, 1, :tilt(30))
  _ = history.undo(edit world)
  expect world.garden.plants[1].tilt == 0 and world.garden.plants[1].depth_mm() == 19
}

test "a swap isn't undone with a tadpole in the plant, but the tilt before it is" {
  var world = World(), history = History()
  press(edit history, edit world, 3, :tilt(5))
  press(edit history, edit world, 3, :kind(:saucer))
  while not world.colony.nursery.tadpoles.has(3) {
    expect world.tick < 3000
    world.advance()
  }

  before = copy world
  expect history.undo(edit world) == Change { pool: 3, was: :kind(:cup) } and world == before
  _ = history.undo(edit world)
  expect world.garden.plants[3].tilt == 0 and world.garden.plants[3].kind == :saucer
}

test "a plant whose old place a pup has taken goes beside it, or stays if that limb is full" {
  is_full = each(false, true)
  pups: List<Int> = if is_full { [370, 540, 720] } else { [560] }
  var world = World(), history = History()
  press(edit history, edit world, 2, :place(Perch { limb: 1, x: 700 }))
  for along in pups { _ = world.plant(:vase, Perch { limb: 2, x: along }) }

  var wanted = copy world.garden.plants
  if not is_full { wanted[2].perch = Perch { limb: 2, x: 456 } }
  expect history.undo(edit world)?.pool == 2 and world.garden.plants == wanted
  expect history.latest(world.garden.plants) is none
}

test "a change from the first day can be undone after a dry season, on a full branch" {
  var history = History(), start = World()
  press(edit history, edit start, 1, :tilt(15))
  before = gardener.play_until(it => it.tick == 21_600)
  var world = copy before
  expect history.undo(edit world)?.pool == 1 and world.garden.plants[1].tilt == 0
  expect world.record.finished.size == 1 and world.record == before.record
  expect world.goals_met == before.goals_met and world.colony == before.colony
}
