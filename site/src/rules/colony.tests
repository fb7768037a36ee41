import ./gardener

test "a mother who loses every tadpole keeps her place, though others are waiting for it" {
  world = gardener.play_until(it => it.colony.family.returned == 6)
  var colony = copy world.colony
  newcomer = 5

  // The pools are dry for longer each day than a tadpole can stand.
  dry = world.garden.plants.map(plant => Plant { ..plant, water: 0 })
  var lost = 0
  for tick in world.tick..world.tick + 20_000 {
    colony.live(if tick % 900 < 400 { world.garden.plants[..] } else { dry[..] }, tick)
    lost += colony.journal.entries.count(entry => {
      entry.tick == tick and entry.event is :died(mother, _, _) and mother == newcomer
    })
  }

  expect lost > 3 and colony.family.daughter_count(newcomer) == 0
  expect colony.family.is_anyone_ready(world.tick + 20_000) and colony.mother(newcomer) is not none
}

test "strangers join the queue after the first, fourth and eighth froglets, each with her own taste" {
  frogs = gardener.play_until(it => it.colony.family.froglet_count() == 12).colony.family.frogs
  founders = frogs.filter(frog => frog.mother is none)
  expect founders.map(frog => frog.line) == Line.all
  expect founders.map(frog => frogs.find(frog) else panic("no such frog")) == [0, 2, 6, 11]
  expect founders.map(frog => (frog.taste.depth_mm, frog.taste.height))
    == [(24, 108), (38, 80), (14, 150), (30, 142)]
}

test "granddaughters of two lines house tadpoles only in pools that their own founders like" {
  var world = gardener.play_until(it => it.colony.family.froglet_count() == 12)
  var lines = Set<Line>()
  while lines.size < 2 {
    expect world.tick < 60_000
    world.advance()
    for pool, tadpole in world.colony.nursery.tadpoles {
      frog = world.colony.family.frogs[tadpole.mother]
      if tadpole.growth > 0 or tadpole.hunger != 300 or frog.generation < 3 { continue }
      plant = world.garden.plants[pool]
      expect (plant.depth_mm() - frog.line.depth_mm).abs() <= 8
      expect (plant.height() - frog.line.height).abs() <= 22
      lines.add(frog.line)
    }
  }
}
