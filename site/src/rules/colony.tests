import json
import ./gardener
import ./journal { Event }
import ./playing { is_every_tadpole_remembered, play_for, play_to }
import ./saves { seventh_day }
import ./tree { Perch }
import ./weather
import ./world { World }

test "a froglet earns a pup, and comes back to house tadpoles of her own" {
  var world = World()
  expect world.pups() == 3
  while world.colony.family.froglet_count() == 0 { world.advance() }
  expect world.pups() == 4
  daughter = world.colony.family.frogs[1]
  expect daughter.mother == 0 and daughter.taste == world.colony.family.frogs[0].taste

  play_for(edit world, 12 * weather.ticks_per_day)
  expect world.colony.family.daughter_count(1) > 0
}

test "through a long game, every frog gets her turn and no tadpole is forgotten" {
  var world = World()
  world.tilt(1, 10)
  _ = world.plant(:vase, Perch { limb: 1, x: 540 })
  for _ in 0..30 * weather.ticks_per_day {
    world.advance()
    expect is_every_tadpole_remembered(world)
    expect 1 <= world.colony.mothers.size <= 4
  }

  expect world.colony.family.returned > 4
  expect json.try_decode<World>(json.encode(world)) == world
}

test "a mother who loses every tadpole keeps her place, though others are waiting for it" {
  world = gardener.play_until(it => it.colony.family.returned == 6)
  var colony = copy world.colony
  newcomer = 5

  // The pools are dry for longer each day than a tadpole can stand.
  dry = world.garden.plants.map(plant => Plant { ..plant, water: 0 })
  var lost = 0
  for tick in world.tick..world.tick + 20_000 {
    _ = colony.live(if tick % 900 < 400 { world.garden.plants[..] } else { dry[..] }, tick)
    lost += colony.journal.entries.count(entry => {
      entry.tick == tick and entry.event is :died(mother, _, _) and mother == newcomer
    })
  }

  expect lost > 3 and colony.family.daughter_count(newcomer) == 0
  expect colony.family.is_anyone_ready(world.tick + 20_000) and colony.mother(newcomer) is not none
}

test "strangers join the queue after the first, fourth and eighth froglets, each with her own taste" {
  frogs = gardener.play_until(it => it.colony.family.froglet_count() == 12).colony.family.frogs
  founders = frogs.filter(frog => frog.mother is none)
  expect founders.map(frog => frog.line) == Line.all
  expect founders.map(frog => frogs.find(frog) else panic("no such frog")) == [0, 2, 6, 11]
  expect founders.map(frog => (frog.taste.depth_mm, frog.taste.height))
    == [(24, 108), (38, 80), (14, 150), (30, 142)]
}

test "granddaughters of two lines house tadpoles only in pools that their own founders like" {
  var world = gardener.play_until(it => it.colony.family.froglet_count() == 12)
  var lines = Set<Line>()
  while lines.size < 2 {
    expect world.tick < 60_000
    world.advance()
    for pool, tadpole in world.colony.nursery.tadpoles {
      frog = world.colony.family.frogs[tadpole.mother]
      if not is_just_housed(tadpole) or frog.generation < 3 { continue }
      plant = world.garden.plants[pool]
      expect (plant.depth_mm() - frog.line.depth_mm).abs() <= 8
      expect (plant.height() - frog.line.height).abs() <= 22
      lines.add(frog.line)
    }
  }
}

// What someone who saw the colony before and after a tick would say had happened.
fn witnessed(before: Colony, after: Colony, plants: [Plant], tick: Int) -> List<Event> {
  var events = List<Event>(), froglet = before.family.frogs.size
  for pool, plant in plants {
    was = before.nursery.tadpoles.get(pool) else continue
    if after.nursery.tadpoles.get(pool) is some(now) and not is_just_housed(now) { continue }
    if was.hunger == 1000 {
      events.push(:died(was.mother, pool, :starved))
    } else if plant.water == 0 {
      events.push(:died(was.mother, pool, :dried_out))
    } else {
      if after.family.frogs[froglet].mother is none { froglet += 1 }
      events.push(:emerged(froglet, pool))
      froglet += 1
    }
  }

  for pool, now in after.nursery.tadpoles {
    if is_just_housed(now) { events.push(:housed(now.mother, pool)) }
  }

  for now in after.mothers {
    was = before.mother(now.id) else {
      events.push(:arrived(now.id))
      continue
    }

    if was.errand is not :leaving and now.errand is :leaving { events.push(:retired(now.id)) }
    if was.errand is :carrying(pool) and now.memory.sightings.last()?.seen_at == tick {
      events.push(:found_taken(now.id, pool))
    }
  }

  events
}

fn is_just_housed(tadpole: nursery.Tadpole) -> Bool {
  tadpole == nursery.Tadpole { mother: tadpole.mother, hunger: 0, fed_at: tadpole.fed_at }
}

// The pools are left alone, then drained, and then dragged about so that nobody can reach them.
fn meddled_with(plant: Plant, tick: Int) -> Plant {
  match tick % 6000 {
    3500..=3999 => Plant { ..plant, water: 0 }
    5000..=5999 => Plant {
      ..plant,
      perch: Perch { ..plant.perch, x: if tick % 40 < 20 { 280 } else { 1000 } },
    }
    else => plant
  }
}

test "the journal tells just what happened, through good times, drought and famine" {
  world = gardener.play_until(it => it.colony.family.returned == 5)
  var colony = copy world.colony, all_told = List<Event>()
  for tick in world.tick..world.tick + 9000 {
    plants = world.garden.plants.map(plant => meddled_with(plant, tick))
    before = copy colony
    _ = colony.live(plants, tick)
    told = colony.journal.entries.filter(entry => entry.tick == tick).map(entry => entry.event)
    happened = witnessed(before, colony, plants, tick)
    expect told.size == happened.size and happened.all(event => told.has(event))
    all_told.extend(told)
  }

  expect all_told.any(event => event is :died(_, _, :starved))
  expect all_told.any(event => event is :died(_, _, :dried_out))
  expect all_told.any(event => event is :emerged(_, _))
  expect all_told.any(event => event is :found_taken(_, _))
  expect all_told.any(event => event is :retired(_))
  expect all_told.any(event => event is :arrived(_))
}

test "wherever the plants are put, no tadpole starves without ten seconds' warning" (
  moves: List<(u8, Perch)>,
) {
  var world = json.decode<World>(seventh_day)
  for (pool, perch) in moves { world.move(Int(pool) % world.garden.plants.size, perch) }

  plants = world.garden.plants
  var colony = copy world.colony, unwarned_at = Map<Size, Int>()
  for tick in world.tick..world.tick + 9000 {
    if tick % 50 == 0 {
      for frog in colony.mothers {
        if not colony.risks_starving(frog, plants, tick) { unwarned_at[frog.id] = tick }
      }
    }

    _ = colony.live(plants, tick)
    for entry in colony.journal.entries.filter(entry => entry.tick == tick) {
      :died(mother, _, :starved) = entry.event else continue
      if unwarned_at.get(mother) is some(last) { expect tick - last >= 200 }
    }
  }
}

test "a mother with a short round has no warning on account of another's tadpole, or an old loss" {
  // Miel, who is frog 11, loses a tadpole on tick 14,473, and the other three lose none.
  (tick, warned) = each((14_273, "11"), (14_483, ""))
  var world = json.decode<World>(seventh_day)
  play_to(edit world, tick)

  expect world.colony.mothers.all(frog => frog.round_ticks(world.garden.plants) <= 650)
  at_risk = world.colony.mothers.filter(frog => {
    world.colony.risks_starving(frog, world.garden.plants, tick)
  })

  expect at_risk.map(frog => "{frog.id}").join(" ") == warned
}
