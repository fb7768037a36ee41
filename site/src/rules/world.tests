import json
import ./garden { Way }
import ./gardener
import ./journal { Entry, Event }
import ./memory { Note }
import ./playing { play_for, play_to, with_three_housed }
import ./saves { eighteen_days, seventh_day }

// What a player can do. A pool's number is taken modulo the number of plants.
type Deed =
  | plant(Kind, Perch)
  | move(pool: u8, Perch)
  | tilt(pool: u8, Tilt)
  | replant(pool: u8, Kind)
  | set_wick(pool: u8, Bool)
  | wait(ticks: u8)

fn perform(edit world: World, deed: Deed) {
  count = world.garden.plants.size
  match deed {
    :plant(kind, perch) => _ = world.plant(kind, perch)
    :move(pool, perch) => world.move(Int(pool) % count, perch)
    :tilt(pool, tilt) => world.tilt(Int(pool) % count, tilt)
    :replant(pool, kind) => world.replant(Int(pool) % count, kind)
    :set_wick(pool, has_wick) => world.set_wick(Int(pool) % count, has_wick)
    :wait(ticks) => play_for(edit world, ticks)
  }
}

// Every tadpole is on its mother's rounds, so none is forgotten.
fn is_every_tadpole_remembered(world: World) -> Bool {
  world.colony.nursery.tadpoles.all((pool, tadpole) => {
    mother = world.colony.mother(tadpole.mother) else return false
    mother.memory.brood().any(note => note.pool == pool)
  })
}

fn has_elbow_room(world: World) -> Bool {
  plants = world.garden.plants
  plants.all(a => {
    plants.count(b => a.perch.limb == b.perch.limb and (a.perch.x - b.perch.x).abs() < 104) == 1
  })
}

test "whatever a player does, nobody is forgotten or crowded, and a save reads back" (
  deeds: List<Deed>,
) {
  var world = World()
  for deed in deeds {
    perform(edit world, deed)
    expect is_every_tadpole_remembered(world) and has_elbow_room(world) and world.pups() >= 0
  }

  expect json.try_decode<World>(json.encode(world)) == world
}

test "a froglet earns a pup, and comes back to house tadpoles of her own" {
  var world = World()
  expect world.pups() == 3
  while world.colony.family.froglet_count() == 0 { world.advance() }
  expect world.pups() == 4
  daughter = world.colony.family.frogs[1]
  expect daughter.mother == 0 and daughter.taste == world.colony.family.frogs[0].taste

  play_for(edit world, 12 * weather.ticks_per_day)
  expect world.colony.family.daughter_count(1) > 0
}

test "each froglet earns a pup, until the branch has sixteen plants" {
  (froglets, plants, pups) = each((6, 12, 1), (9, 15, 1), (10, 16, 0))
  var world = gardener.play_until(it => it.colony.family.froglet_count() == froglets)
  expect world.garden.plants.size == plants and world.pups() == pups

  perch = world.garden.free_perch() else panic("no room")
  expect (world.plant(:cup, perch) is not none) == (pups == 1)
  expect world.garden.plants.size == plants + pups and world.pups() == 0
}

test "through a long game, every frog gets her turn and no tadpole is forgotten" {
  var world = World()
  world.tilt(1, 10)
  _ = world.plant(:vase, Perch { limb: 1, x: 540 })
  for _ in 0..30 * weather.ticks_per_day {
    world.advance()
    expect is_every_tadpole_remembered(world)
    expect 1 <= world.colony.mothers.size <= 4
  }

  expect world.colony.family.returned > 4
  expect json.try_decode<World>(json.encode(world)) == world
}

test "a plant with a tadpole in it can't be swapped, and there's no planting without a pup" {
  var world = World()
  while world.colony.nursery.tadpoles.size == 0 { world.advance() }
  pool = world.colony.nursery.tadpoles.keys()[0]
  world.replant(pool, :vase)
  expect world.garden.plants[pool].kind == :cup
  expect [300, 500, 700, 900].map(x => world.plant(:cup, Perch { limb: 1, x })) == [4, 5, 6, none]
}

test "a plant that's pushed against another stops beside it" {
  var world = World()
  world.move(2, Perch { limb: 2, x: 880 })
  expect world.garden.plants[2].perch == Perch { limb: 2, x: 801 }
}

test "a tilted plant that's moved on a busy branch keeps its kind, tilt and water" {
  var world = gardener.play_until(it => it.garden.plants.size == 10)
  world.tilt(5, 15)
  var wanted = copy world.garden.plants
  expect wanted[5].perch.limb == 3 and wanted[5].tilt == 15 and wanted[5].water > 0

  wanted[5].perch = Perch { limb: 1, x: 800 }
  world.move(5, wanted[5].perch)
  expect world.garden.plants == wanted
}

test "a game from the first release still loads, and plays on" {
  var world = json.decode<World>(seventh_day)
  expect world.tick == 5753 and world.colony.mothers.size == 4

  // The tadpole in pool E was housed before there were first eggs, and isn't given one now.
  expect world.colony.nursery.tadpoles[4].hunger == 452
  world.advance()
  expect world.colony.nursery.tadpoles[4].hunger == 453
  expect world.colony.nursery.tadpoles[4].fed_at is none
  froglets = world.colony.family.froglet_count()
  play_for(edit world, 2 * weather.ticks_per_day)
  expect world.colony.family.froglet_count() > froglets
}

test "a save that mentions what isn't there, or that breaks a rule, isn't read" {
  (from, to) = each(
    // There are 11 pools and 14 frogs, of whom 6 have been called to the branch.
    (`"carrying":6`, `"carrying":11`),
    (`"pool":2,"hunger":221`, `"pool":11,"hunger":221`),
    (`"emerged":[13,2]`, `"emerged":[13,11]`),
    (`"emerged":[13,2]`, `"emerged":[14,2]`),
    (`"arrived":5`, `"arrived":14`),
    (`"id":3`, `"id":6`),
    (`"id":3`, `"id":0`),
    // A tadpole is in no pool, or its mother has retired, or she has forgotten it.
    (`[4,{"mother":5`, `[11,{"mother":5`),
    (`[4,{"mother":5`, `[4,{"mother":1`),
    (`"pool":4,"hunger":300`, `"pool":5,"hunger":300`),
    // A mother is in midair, or her round is out of order, or she knows that her pool is taken.
    (`"x":70,"climbed":485`, `"x":75,"climbed":485`),
    (`"pool":2,"hunger":221`, `"pool":2,"hunger":660`),
    (`"carrying":6`, `"carrying":2`),
  )

  expect seventh_day.contains(from)
  expect json.try_decode<World>(seventh_day.replace(from, to)) is none
}

test "a save with too few plants, or with more than have been earned, isn't read" {
  var garden = Garden()
  for count in 1..=8 {
    _ = garden.plant(:cup, garden.free_perch() else panic("no room"))
    saved = `{"garden":` + json.encode(garden) + "}"
    expect (json.try_decode<World>(saved) is not none) == (4 <= count <= 7)
  }
}

test "whatever a player does to a busy branch, a save reads back and plays on in the same way" (
  deeds: List<Deed>,
) {
  var world = json.decode<World>(seventh_day)
  for deed in deeds { perform(edit world, deed) }

  var reloaded = json.decode<World>(json.encode(world))
  play_for(edit world, 200)
  play_for(edit reloaded, 200)
  expect reloaded == world
}

test "the arrows can take a plant to every limb that a drag can" (deeds: List<Deed>, chosen: u8) {
  var world = json.decode<World>(seventh_day)
  for deed in deeds { perform(edit world, deed) }

  pool = Int(chosen) % world.garden.plants.size
  var dragged = copy world, by_drag = Set<Int>(), by_arrows = Set<Int>()
  for limb in 1..=4 {
    dragged.move(pool, Perch { limb, x: 600 })
    by_drag.add(dragged.garden.plants[pool].perch.limb)
  }

  for way in [Way.down, :down, :down, :up, :up, :up] {
    world.move(pool, world.garden.step_from(pool, way))
    by_arrows.add(world.garden.plants[pool].perch.limb)
  }

  expect by_drag.all(limb => by_arrows.has(limb))
}

test "a world soon becomes what 160 ticks make of it, but nothing that a player has touched" (
  ticks: u8,
  deed: Deed,
) {
  start = json.decode<World>(seventh_day)
  var later = copy start
  play_for(edit later, ticks)
  expect start.soon_becomes(later) == (ticks <= 160) and later.soon_becomes(start) == (ticks == 0)

  var touched = copy later
  perform(edit touched, deed)
  if touched.garden.plants != later.garden.plants and deed is not :wait(_) {
    expect not start.soon_becomes(touched)
  }

  later.set_touches(1)
  expect not start.soon_becomes(later)
}

// Plays until the journal has a new entry of this kind, and returns that.
fn next_entry(edit world: World, is_wanted: fn(Event) -> Bool) -> Entry {
  start = world.tick
  loop {
    expect world.tick < start + 3000
    world.advance()
    found = world.colony.journal.entries.first_where(it => it.tick >= start and is_wanted(it.event))
    if found is some(entry) { return entry }
  }
}

test "on a new branch, the first tadpole has an egg at once, and is a froglet on tick 1,367" {
  var world = World()
  expect next_entry(edit world, event => event is :housed(0, 3)).tick == 267
  expect world.colony.nursery.tadpoles[3].hunger == 0
  expect world.colony.mothers[0].memory.brood() == [Note { pool: 3, hunger: 300, seen_at: 267 }]

  while world.colony.nursery.tadpoles[3].fed_at == 267 { world.advance() }
  expect world.colony.mothers[0].memory.visited.last()
    == Note { pool: 3, hunger: 480, seen_at: 747 }

  first = next_entry(edit world, event => event is :emerged(_, _))
  expect first.tick == 1367 and first.event == :emerged(1, 3)
}

fn is_leaving_pool_c(event: Event) -> Bool { event is :emerged(_, 2) | :died(_, 2, _) }

test "a third tadpole lives to be a froglet, though it comes last in her round" {
  var world = with_three_housed()
  left = next_entry(edit world, is_leaving_pool_c)
  expect left.tick == 2345 and left.event is :emerged(_, _)
}

test "a scattered nursery can still starve, after a warning" {
  var world = with_three_housed()
  world.move(3, Perch { limb: 4, x: 1000 })
  play_to(edit world, 1982 - 200)
  expect world.colony.risks_starving(world.colony.mothers[0], world.garden.plants, world.tick)

  left = next_entry(edit world, is_leaving_pool_c)
  expect left.tick == 1982 and left.event == :died(0, 2, :starved)
}

test "in half an hour of a well-planted branch, 90 tadpoles are housed and one dries out" {
  var housed = 0, starved = 0, dried_out = 0
  _ = gardener.play_until(world => {
    latest = world.colony.journal.entries.filter(entry => entry.tick == world.tick - 1)
    housed += latest.count(entry => entry.event is :housed(_, _))
    starved += latest.count(entry => entry.event is :died(_, _, :starved))
    dried_out += latest.count(entry => entry.event is :died(_, _, :dried_out))
    world.tick == 36_000
  })

  expect housed == 90 and starved == 0 and dried_out == 1
}

test "the first 18 days play just as they did before there were seasons" {
  expect gardener.play_until(it => it.tick == 16_200) == json.decode<World>(eighteen_days)
}

test "whatever a player does in a dry season, and however often it's reloaded, its tally is right" (
  deeds: List<Deed>,
) {
  set_time_limit(2m)
  var world = json.decode<World>(eighteen_days), deaths = Set<Int>()
  for deed in deeds {
    if world.tick > 21_000 { break }
    perform(edit world, deed)
    play_for(edit world, 200)
    world = json.decode<World>(json.encode(world))
    for entry in world.colony.journal.entries {
      if entry.tick >= 16_200 and entry.event is :died(_, _, _) { deaths.add(entry.number) }
    }

    born = world.colony.family.frogs.count(frog => frog.mother is not none and frog.since >= 16_200)
    expect world.record.so_far(world.tick)
      == record.Tally { first_day: 19, froglets: born, lost: deaths.size }
  }
}
