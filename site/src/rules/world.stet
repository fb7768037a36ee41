// The whole game, and the things that a player can do to it.
import json { Json }
import ./colony { Colony }
import ./colony_rules
import ./garden { Garden }
import ./garden_rules
import ./goals { Goal }
import ./nursery { Nursery }
import ./plant { Kind, Plant, Tilt }
import ./record { Record }
import ./tree { Perch }
import ./weather

// A pup is a young bromeliad that's ready to plant. Each froglet earns another.
const first_pools = 4
const first_pups = 3
pub const most_plants = 16

// `touches` goes up when the player changes a plant or presses play, so that another tab can tell
// that from the mere passing of time. No rule of the game depends on it.
pub type World {
  pub readonly tick: Size = 0,
  pub readonly garden: Garden,
  pub readonly colony: Colony = Colony(),
  pub readonly goals_met: List<Goal> = [],
  pub readonly record: Record = Record(),
  pub readonly touches: Int = 0,
}
  // A save that breaks a claim isn't loaded, whether it's one of these or one of a part's.
  claim first_pools <= @garden.plants.size <= most_plants
  // Every plant was there at the start, or has been earned.
  claim @garden.plants.size <= first_pools + first_pups + @colony.family.froglet_count()
  claim @colony.keeps_within(@garden.plants.size)
  // No season is listed twice, or before it's over.
  claim @record.is_up_to(@tick)
  // A player can't touch the frogs, the clock or the record, and can only move water from a pool
  // into the air.
  claim every method except [advance] {
    identical(@colony, old @colony)
      and @tick == old @tick
      and @goals_met == old @goals_met
      and @record == old @record
      and @garden.fallen == old @garden.fallen
      and @garden.spilled == old @garden.spilled
      and @garden.evaporated == old @garden.evaporated
      and every pool, plant in old @garden.plants { @garden.plants[pool].water <= plant.water }
  }
  // A pup is only ever used up by planting it.
  claim every method except [plant] { @garden.plants.size == old @garden.plants.size }
  // No plant is taken away, and none is swapped while a tadpole lives in it.
  claim every method {
    @garden.plants.size >= old @garden.plants.size
      and every pool, _ in old @colony.nursery.tadpoles {
        @garden.plants[pool].kind == old @garden.plants[pool].kind
      }
  }

pub World is Json

// The game opens in a shower, with one pool already trickling into another, and a third that's dry.
pub fn World.new() -> World {
  var garden = Garden()
  _ = garden.plant(:saucer, Perch { limb: 4, x: 370 })
  _ = garden.plant(:cup, Perch { limb: 3, x: 450 })
  _ = garden.plant(:cup, Perch { limb: 2, x: 540 })
  _ = garden.plant(:cup, Perch { limb: 2, x: 905 })
  garden.reshape(0, :saucer, 10)

  // The rain starts before the clock does, so that there's water in the pools.
  for tick in 0..240 { weather.pass(edit garden, Nursery(), tick) }

  World { garden }
}

pub fn World.advance(edit self) {
  claim @tick == old @tick + 1
  claim colony_rules.is_a_tick_on(old @colony, @colony, @garden.plants, old @tick)
  claim garden_rules.are_arranged_alike(old @garden.plants, @garden.plants)
  claim weather.pass.calls.size == 1
  claim weather.has_rained(old @garden, @garden, old @tick)
  claim weather.spares_tadpoles(old @garden, @garden, old @colony.nursery, old @tick)
  claim record.has_counted(
    old @record,
    @record,
    (old @colony.nursery).next_departures(@garden.plants.size, @garden.plants),
    old @tick,
  )
  claim @goals_met.starts_with(old @goals_met) and @touches == old @touches

  weather.pass(edit @garden, @colony.nursery, @tick)
  if record.begins_season(@tick) { @colony.note_season_began(@tick) }
  departures = @colony.live(@garden.plants, @tick)
  final_tally = @record.count(departures, @tick)
  if record.ends_season(@tick) { @colony.note_season_ended(final_tally, @tick) }
  @tick += 1
  for goal in Goal.all {
    if not @goals_met.has(goal) and goals.is_met(goal, @garden, @colony, @record) {
      @goals_met.push(goal)
    }
  }
}

// Two seconds of play at top speed.
const ticks_in_a_moment = 160

// Whether `later` is just what this world becomes, if it's left alone for at most a moment.
pub fn World.soon_becomes(self, later: World) -> Bool {
  if later.tick - @tick > ticks_in_a_moment { return false }
  var future = copy self
  while future.tick < later.tick { future.advance() }

  future == later
}

pub fn World.set_touches(edit self, count: Int) {
  claim identical(self, World { ..old self, touches: count })

  @touches = count
}

pub fn World.next_goal(self) -> Goal? { Goal.all.first_where(goal => not @goals_met.has(goal)) }

pub fn World.pups(self) -> Int {
  claim result >= 0

  // There are seven plants or pups to begin with, and one more for each birth, up to sixteen.
  claim @garden.plants.size + result == min(7 + @colony.family.births().size, 16)

  min(first_pools + first_pups + @colony.family.froglet_count(), most_plants) - @garden.plants.size
}

// Plants a pup and returns its pool, unless there's no pup or no room.
pub fn World.plant(edit self, kind: Kind, perch: Perch) -> Size? {
  claim (result is not none) == ((old self).pups() > 0 and old @garden.has_room(perch))
  claim if result is some(pool) {
    pool == old @garden.plants.size
      and @garden.plants == old @garden.plants + [Plant { kind, perch }]
  } else {
    @garden.plants == old @garden.plants
  }

  if @pups() <= 0 or not @garden.plant(kind, perch) { return none }
  @garden.plants.size - 1
}

// Moves a plant as close to `perch` as its neighbors on that limb allow.
pub fn World.move(edit self, pool: Size, perch: Perch) {
  require pool < @garden.plants.size

  // Only where it stands changes. Its kind, tilt and water stay, and so does every other plant.
  spec was = old @garden.plants[pool]
  claim @garden.plants[pool] == Plant { ..was, perch: @garden.plants[pool].perch }
  claim @garden.drips == old @garden.drips
  claim garden_rules.changes_only(pool, old @garden.plants, @garden.plants)

  // It goes just where it's put if there's room, and never to some other limb.
  claim if old @garden.has_room(perch, moving: pool) { @garden.plants[pool].perch == perch }
  claim @garden.plants[pool].perch.limb == perch.limb or @garden.plants[pool].perch == was.perch

  if @garden.room_near(perch, moving: pool) is some(free) { _ = @garden.move(pool, free) }
}

pub fn World.tilt(edit self, pool: Size, tilt: Tilt) {
  claim is_reshaped(old @garden, @garden, pool, old @garden.plants[pool].kind, tilt)

  @garden.reshape(pool, @garden.plants[pool].kind, tilt)
}

// Swaps a plant for another kind, unless a tadpole lives in it.
pub fn World.replant(edit self, pool: Size, kind: Kind) {
  claim @colony.nursery.tadpoles.has(pool) or @garden.plants[pool].kind == kind
  claim is_reshaped(
    old @garden,
    @garden,
    pool,
    @garden.plants[pool].kind,
    old @garden.plants[pool].tilt,
  )

  if @colony.nursery.tadpoles.has(pool) { return }
  @garden.reshape(pool, kind, @garden.plants[pool].tilt)
}

// Hangs a wick on a plant, or takes it off.
pub fn World.set_wick(edit self, pool: Size, has_wick: Bool) {
  claim @garden.plants[pool] == Plant { ..old @garden.plants[pool], has_wick }
  claim garden_rules.changes_only(pool, old @garden.plants, @garden.plants)
  claim @garden.drips == old @garden.drips

  @garden.set_wick(pool, has_wick)
}

// Whether one plant has this kind and tilt, in its old place and with all the water that still
// fits, and no other has changed.
spec fn is_reshaped(before: Garden, after: Garden, pool: Size, kind: Kind, tilt: Tilt) -> Bool {
  (was, now) = (before.plants[pool], after.plants[pool])
  now == Plant { ..was, kind, tilt, water: min(was.water, now.capacity()) }
    and garden_rules.changes_only(pool, before.plants, after.plants)
}
