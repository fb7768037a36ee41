import ./gardener

test "a mother who loses every tadpole keeps her place, though others are waiting for it" {
  world = gardener.play_until(it => it.colony.family.returned == 6)
  var colony = copy world.colony
  newcomer = 5

  // The pools are dry for longer each day than a tadpole can stand.
  dry = world.garden.plants.map(plant => Plant { ..plant, water: 0 })
  var lost = 0
  for tick in world.tick..world.tick + 20_000 {
    colony.live(if tick % 900 < 400 { world.garden.plants[..] } else { dry[..] }, tick)
    lost += colony.journal.entries.count(entry => {
      entry.tick == tick and entry.event is :died(mother, _, _) and mother == newcomer
    })
  }

  expect lost > 3 and colony.family.daughter_count(newcomer) == 0
  expect colony.family.is_anyone_ready(world.tick + 20_000) and colony.mother(newcomer) is not none
}
