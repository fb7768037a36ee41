// Reading saves, including three from older releases. A save that breaks a type's claim can't be
// read, so a new claim has to be true of the games that people already have.
import json
import ./garden { Garden }
import ./gardener
import ./playing { Deed, perform, play_for }
import ./weather
import ./world { World }

// The first release saved this.
pub const seventh_day: Str = embed "saves/seventh_day.json"

// The last release without seasons saved these, after the gardener's first 16,200 and 17,500 ticks.
pub const eighteen_days: Str = embed "saves/eighteen_days.json"
pub const twentieth_day: Str = embed "saves/twentieth_day.json"

test "a game from the first release still loads, and plays on" {
  var world = json.decode<World>(seventh_day)
  expect world.tick == 5753 and world.colony.mothers.size == 4

  // The tadpole in pool E was housed before there were first eggs, and isn't given one now.
  expect world.colony.nursery.tadpoles[4].hunger == 452
  world.advance()
  expect world.colony.nursery.tadpoles[4].hunger == 453
  expect world.colony.nursery.tadpoles[4].fed_at is none
  froglets = world.colony.family.froglet_count()
  play_for(edit world, 2 * weather.ticks_per_day)
  expect world.colony.family.froglet_count() > froglets
}

test "the first 18 days play just as they did before there were seasons" {
  expect gardener.play_until(it => it.tick == 16_200) == json.decode<World>(eighteen_days)
}

test "a save that mentions what isn't there, or that breaks a rule, isn't read" {
  (from, to) = each(
    // There are 11 pools and 14 frogs, of whom 6 have been called to the branch.
    (`"carrying":6`, `"carrying":11`),
    (`"pool":2,"hunger":221`, `"pool":11,"hunger":221`),
    (`"emerged":[13,2]`, `"emerged":[13,11]`),
    (`"emerged":[13,2]`, `"emerged":[14,2]`),
    (`"arrived":5`, `"arrived":14`),
    (`"id":3`, `"id":6`),
    (`"id":3`, `"id":0`),
    // A tadpole is in no pool, or its mother has retired, or she has forgotten it.
    (`[4,{"mother":5`, `[11,{"mother":5`),
    (`[4,{"mother":5`, `[4,{"mother":1`),
    (`"pool":4,"hunger":300`, `"pool":5,"hunger":300`),
    // A mother is in midair, or her round is out of order, or she knows that her pool is taken.
    (`"x":70,"climbed":485`, `"x":75,"climbed":485`),
    (`"pool":2,"hunger":221`, `"pool":2,"hunger":660`),
    (`"carrying":6`, `"carrying":2`),
  )

  expect seventh_day.contains(from)
  expect json.try_decode<World>(seventh_day.replace(from, to)) is none
}

test "a save with too few plants, or with more than have been earned, isn't read" {
  var garden = Garden()
  for count in 1..=8 {
    _ = garden.plant(:cup, garden.free_perch() else panic("no room"))
    saved = `{"garden":` + json.encode(garden) + "}"
    expect (json.try_decode<World>(saved) is not none) == (4 <= count <= 7)
  }
}

test "whatever a player does to a busy branch, a save reads back and plays on in the same way" (
  deeds: List<Deed>,
) {
  var world = json.decode<World>(seventh_day)
  for deed in deeds { perform(edit world, deed) }

  var reloaded = json.decode<World>(json.encode(world))
  play_for(edit world, 200)
  play_for(edit reloaded, 200)
  expect reloaded == world
}
