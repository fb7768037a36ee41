import ./gardener
import ./journal { Entry, Event }
import ./memory { Note }
import ./playing { play_to, with_three_housed }
import ./tree { Perch }
import ./world { World }

// Raises one tadpole in a pool of this depth, feeding it at a steady interval.
fn raise(depth_mm: Size, ticks_between_eggs: Int) -> (Fate, Int) {
  plants = [Plant { kind: :cup, perch: Perch { limb: 1, x: 500 }, water: depth_mm * 4 }]
  var nursery = Nursery(), tick = 0
  nursery.house(0, 7)
  loop {
    tick += 1
    if nursery.age(plants).first() is some(departure) {
      expect departure.mother == 7 and nursery.tadpoles.size == 0
      return (departure.fate, tick)
    }

    if tick % ticks_between_eggs == 0 { _ = nursery.feed(0, 7, tick) }
  }
}

expect raise(20, 100) == (:froglet, 1100)
expect raise(5, 100) == (:froglet, 2200)
expect raise(0, 100) == (:dried_out, 400)
expect raise(20, 5000) == (:starved, 701)

// Each egg is worth 650 ticks, so this one is fed just in time once, and not the second time.
expect raise(20, 700) == (:starved, 1351)

test "a tadpole that's fed less often grows more slowly" {
  // Between eggs, it's content for 199 ticks, hungry for 300 and starving for the rest.
  expect raise(20, 650) == (:froglet, 3 * 650 + 53)
}

test "a mother feeds only her own tadpole, and sees its hunger from before the egg" {
  var nursery = Nursery()
  nursery.house(2, 7)
  expect nursery.feed(2, 8, 0) is none and nursery.feed(1, 7, 0) is none
  expect nursery.feed(2, 7, 0) == 300
  expect nursery.tadpoles[2].hunger == 0
}

// Plays until the journal has a new entry of this kind, and returns that.
fn next_entry(edit world: World, is_wanted: fn(Event) -> Bool) -> Entry {
  start = world.tick
  loop {
    expect world.tick < start + 3000
    world.advance()
    found = world.colony.journal.entries.first_where(it => it.tick >= start and is_wanted(it.event))
    if found is some(entry) { return entry }
  }
}

test "on a new branch, the first tadpole has an egg at once, and is a froglet on tick 1,367" {
  var world = World()
  expect next_entry(edit world, event => event is :housed(0, 3)).tick == 267
  expect world.colony.nursery.tadpoles[3].hunger == 0
  expect world.colony.mothers[0].memory.brood() == [Note { pool: 3, hunger: 300, seen_at: 267 }]

  while world.colony.nursery.tadpoles[3].fed_at == 267 { world.advance() }
  expect world.colony.mothers[0].memory.visited.last()
    == Note { pool: 3, hunger: 480, seen_at: 747 }

  first = next_entry(edit world, event => event is :emerged(_, _))
  expect first.tick == 1367 and first.event == :emerged(1, 3)
}

fn is_leaving_pool_c(event: Event) -> Bool { event is :emerged(_, 2) | :died(_, 2, _) }

test "a third tadpole lives to be a froglet, though it comes last in her round" {
  var world = with_three_housed()
  left = next_entry(edit world, is_leaving_pool_c)
  expect left.tick == 2345 and left.event is :emerged(_, _)
}

test "a scattered nursery can still starve, after a warning" {
  var world = with_three_housed()
  world.move(3, Perch { limb: 4, x: 1000 })
  play_to(edit world, 1982 - 200)
  expect world.colony.risks_starving(world.colony.mothers[0], world.garden.plants, world.tick)

  left = next_entry(edit world, is_leaving_pool_c)
  expect left.tick == 1982 and left.event == :died(0, 2, :starved)
}

test "in half an hour of a well-planted branch, 90 tadpoles are housed and one dries out" {
  var housed = 0, starved = 0, dried_out = 0
  _ = gardener.play_until(world => {
    latest = world.colony.journal.entries.filter(entry => entry.tick == world.tick - 1)
    housed += latest.count(entry => entry.event is :housed(_, _))
    starved += latest.count(entry => entry.event is :died(_, _, :starved))
    dried_out += latest.count(entry => entry.event is :died(_, _, :dried_out))
    world.tick == 36_000
  })

  expect housed == 90 and starved == 0 and dried_out == 1
}
