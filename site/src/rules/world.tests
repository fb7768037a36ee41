// What a player can do to a branch.
import json
import ./garden { Way }
import ./gardener
import ./playing { Deed, is_every_tadpole_remembered, perform, play_for }
import ./saves { seventh_day }

fn has_elbow_room(world: World) -> Bool {
  plants = world.garden.plants
  plants.all(a => {
    plants.count(b => a.perch.limb == b.perch.limb and (a.perch.x - b.perch.x).abs() < 104) == 1
  })
}

test "whatever a player does, nobody is forgotten or crowded, and a save reads back" (
  deeds: List<Deed>,
) {
  var world = World()
  for deed in deeds {
    perform(edit world, deed)
    expect is_every_tadpole_remembered(world) and has_elbow_room(world) and world.pups() >= 0
  }

  expect json.try_decode<World>(json.encode(world)) == world
}

test "each froglet earns a pup, until the branch has sixteen plants" {
  (froglets, plants, pups) = each((6, 12, 1), (9, 15, 1), (10, 16, 0))
  var world = gardener.play_until(it => it.colony.family.froglet_count() == froglets)
  expect world.garden.plants.size == plants and world.pups() == pups

  perch = world.garden.free_perch() else panic("no room")
  expect (world.plant(:cup, perch) is not none) == (pups == 1)
  expect world.garden.plants.size == plants + pups and world.pups() == 0
}

test "a plant with a tadpole in it can't be swapped, and there's no planting without a pup" {
  var world = World()
  while world.colony.nursery.tadpoles.size == 0 { world.advance() }
  pool = world.colony.nursery.tadpoles.keys()[0]
  world.replant(pool, :vase)
  expect world.garden.plants[pool].kind == :cup
  expect [300, 500, 700, 900].map(x => world.plant(:cup, Perch { limb: 1, x })) == [4, 5, 6, none]
}

test "a plant that's pushed against another stops beside it" {
  var world = World()
  world.move(2, Perch { limb: 2, x: 880 })
  expect world.garden.plants[2].perch == Perch { limb: 2, x: 801 }
}

test "a tilted plant that's moved on a busy branch keeps its kind, tilt and water" {
  var world = gardener.play_until(it => it.garden.plants.size == 10)
  world.tilt(5, 15)
  var wanted = copy world.garden.plants
  expect wanted[5].perch.limb == 3 and wanted[5].tilt == 15 and wanted[5].water > 0

  wanted[5].perch = Perch { limb: 1, x: 800 }
  world.move(5, wanted[5].perch)
  expect world.garden.plants == wanted
}

test "the arrows can take a plant to every limb that a drag can" (deeds: List<Deed>, chosen: u8) {
  var world = json.decode<World>(seventh_day)
  for deed in deeds { perform(edit world, deed) }

  pool = Int(chosen) % world.garden.plants.size
  var dragged = copy world, by_drag = Set<Int>(), by_arrows = Set<Int>()
  for limb in 1..=4 {
    dragged.move(pool, Perch { limb, x: 600 })
    by_drag.add(dragged.garden.plants[pool].perch.limb)
  }

  for way in [Way.down, :down, :down, :up, :up, :up] {
    world.move(pool, world.garden.step_from(pool, way))
    by_arrows.add(world.garden.plants[pool].perch.limb)
  }

  expect by_drag.all(limb => by_arrows.has(limb))
}

test "a world soon becomes what 160 ticks make of it, but nothing that a player has touched" (
  ticks: u8,
  deed: Deed,
) {
  start = json.decode<World>(seventh_day)
  var later = copy start
  play_for(edit later, ticks)
  expect start.soon_becomes(later) == (ticks <= 160) and later.soon_becomes(start) == (ticks == 0)

  var touched = copy later
  perform(edit touched, deed)
  if touched.garden.plants != later.garden.plants and deed is not :wait(_) {
    expect not start.soon_becomes(touched)
  }

  later.set_touches(1)
  expect not start.soon_becomes(later)
}
