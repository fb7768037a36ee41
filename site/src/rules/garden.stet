// The plants, and the account of every drop that has fallen on them.
import json { Json }
import ./garden_rules {
  are_arranged_alike, changes_only, drops_landing_in, drops_lost, has_come_down, is_at_spout,
  lands_in, meets,
}
import ./plant { Kind, Plant, Tilt }
import ./tree { Perch }

// The least distance between two plants on one limb.
pub const elbow_room = 104

// `speed` is how far it falls in a tick.
pub table Source | speed: Size {
  sky            | 32
  leaf           | 12
}

// Some water in the air. It's usually one drop, but a plant that's tipped pours several at once.
pub data Drip { source: Source, x: Int, y: Int, drops: Size }
pub Drip is Json

// A pool is known by its plant's place in `plants`, which never changes. `wicked` is how many times
// a wick has drawn a drop, which is no part of the account, since the drop is still somewhere.
pub type Garden {
  pub readonly plants: List<Plant> = [],
  pub readonly drips: List<Drip> = [],
  pub readonly fallen: Int = 0,
  pub readonly spilled: Int = 0,
  pub readonly evaporated: Int = 0,
  pub readonly wicked: Int = 0,
}
  // Every drop of rain is held, on its way down, spilled or evaporated, and none is counted twice.
  claim @fallen == @plants.sum(p => p.water) + @drips.sum(d => d.drops) + @spilled + @evaporated
  claim @spilled >= 0 and @evaporated >= 0
  // No pool holds more than its leaves can.
  claim every p in @plants { p.water <= p.capacity() }
  // No two plants are crowded together.
  // allow(slow-guard): there are only sixteen plants.
  claim every pool, p in @plants {
    every earlier in 0..pool { are_apart(@plants[earlier].perch, p.perch) }
  }

pub Garden is Json

spec fn are_apart(a: Perch, b: Perch) -> Bool {
  a.limb != b.limb or (a.x - b.x).abs() >= elbow_room
}

pub fn Garden.new() -> Garden { Garden {} }

pub fn Garden.held(self) -> Int { @plants.sum(p => p.water) }
pub fn Garden.in_the_air(self) -> Int { @drips.sum(d => d.drops) }

// Whether a plant would fit at `perch`, leaving out the one that's `moving` there.
pub fn Garden.has_room(self, perch: Perch, moving: Int? = none) -> Bool {
  claim result == every pool, other in @plants { moving == pool or are_apart(other.perch, perch) }

  for pool, other in @plants {
    is_close = other.perch.limb == perch.limb and (other.perch.x - perch.x).abs() < elbow_room
    if is_close and moving != pool { return false }
  }

  true
}

// The closest perch to `wanted`, on the same limb, where a plant would fit.
pub fn Garden.room_near(self, wanted: Perch, moving: Int? = none) -> Perch? {
  beside_others = @plants.flat_map(p => [p.perch.x - elbow_room, p.perch.x + elbow_room])
  ([Int(wanted.x)] + beside_others)
    .filter_map(x => tree.PerchX.of(x).map(along => Perch { ..wanted, x: along }))
    .filter(perch => @has_room(perch, moving: moving))
    .min_by(perch => (perch.x - wanted.x).abs())
}

pub table Way | arrow: Str | along: Int | upward: Int {
  left        | "←"        | -15        | 0
  down        | "↓"        | 0          | -1
  up          | "↑"        | 0          | 1
  right       | "→"        | 15         | 0
}

// Where a key or a button sends a plant: a little along its limb, or to the next limb with room.
pub fn Garden.step_from(self, pool: Size, way: Way) -> Perch {
  perch = @plants[pool].perch
  if way.upward == 0 {
    return Perch { ..perch, x: (perch.x + way.along).clamp(tree.first_perch_x, tree.last_perch_x) }
  }

  for storeys in 1..tree.top_limb {
    limb = tree.Limb.of(perch.limb + storeys * way.upward) else break
    if @room_near(Perch { ..perch, limb }) is some(free) { return free }
  }

  perch
}

// Somewhere with room for a plant, as low down as there is.
pub fn Garden.free_perch(self) -> Perch? {
  for limb in 1..=tree.top_limb {
    if @room_near(Perch { limb, x: 380 }) is some(perch) { return perch }
  }

  none
}

// Plants an empty bromeliad, or returns false if there's no room for it.
pub fn Garden.plant(edit self, kind: Kind, perch: Perch) -> Bool {
  claim @fallen == old @fallen
  claim result == (old self).has_room(perch)
  claim @plants == if result { old @plants + [Plant { kind, perch }] } else { old @plants }

  if not @has_room(perch) { return false }
  @plants.push(Plant { kind, perch })
  true
}

// Moves a plant with its water, or returns false if there's no room for it.
pub fn Garden.move(edit self, pool: Size, perch: Perch) -> Bool {
  require pool < @plants.size
  claim @fallen == old @fallen
  claim result == (old self).has_room(perch, moving: pool)
  claim @plants[pool]
    == if result { Plant { ..old @plants[pool], perch } } else { old @plants[pool] }
  claim changes_only(pool, old @plants, @plants) and @drips == old @drips

  if not @has_room(perch, moving: pool) { return false }
  @plants[pool].perch = perch
  true
}

// Gives a plant another kind or tilt. What it can no longer hold is poured from its spout.
pub fn Garden.reshape(edit self, pool: Size, kind: Kind, tilt: Tilt) {
  require pool < @plants.size
  claim @fallen == old @fallen and @spilled == old @spilled and @evaporated == old @evaporated
  claim @plants[pool].water == min(old @plants[pool].water, @plants[pool].capacity())
  claim @plants[pool] == Plant { ..old @plants[pool], kind, tilt, water: @plants[pool].water }
  claim changes_only(pool, old @plants, @plants)
  claim every drip in @drips { old @drips.has(drip) or is_at_spout(drip, @plants[pool]) }

  var reshaped = Plant { ..@plants[pool], kind, tilt, water: 0 }
  overflow = pour(edit reshaped, @plants[pool].water)
  @plants[pool] = reshaped
  if overflow is some(drip) { @drips.push(drip) }
}

// Hangs a wick on a plant, or takes it off.
pub fn Garden.set_wick(edit self, pool: Size, has_wick: Bool) {
  require pool < @plants.size

  @plants[pool].has_wick = has_wick
}

// Takes one drop from a pool, as a wick does, and lets it go from the spout.
pub fn Garden.draw_drop(edit self, pool: Size) {
  require pool < @plants.size and @plants[pool].water > 0

  @plants[pool].water -= 1
  @drips.push(Drip {
    source: :leaf,
    x: @plants[pool].spout_x(),
    y: @plants[pool].spout_y(),
    drops: 1,
  })

  @wicked += 1
}

// Lets one drop of rain fall from a point of the picture.
pub fn Garden.rain(edit self, x: Int, y: Int) {
  claim @fallen == old @fallen + 1 and @plants == old @plants
  claim @drips == old @drips + [Drip { source: :sky, x, y, drops: 1 }]

  @drips.push(Drip { source: :sky, x, y, drops: 1 })
  @fallen += 1
}

// Takes one drop from a pool, if it has any.
pub fn Garden.evaporate(edit self, pool: Size) {
  require pool < @plants.size
  claim @fallen == old @fallen and @spilled == old @spilled and @drips == old @drips
  claim @plants[pool] == Plant { ..old @plants[pool], water: max(old @plants[pool].water - 1, 0) }
  claim changes_only(pool, old @plants, @plants)

  if @plants[pool].water == 0 { return }
  @plants[pool].water -= 1
  @evaporated += 1
}

// Moves the water in the air on by a tick. A drip that isn't caught is spilled when it leaves the
// picture.
pub fn Garden.let_fall(edit self) {
  claim @fallen == old @fallen and @evaporated == old @evaporated
  claim are_arranged_alike(old @plants, @plants)
  claim every pool, p in old @plants {
    @plants[pool].water
      == min(p.water + drops_landing_in(pool, old @drips, old @plants), p.capacity())
  }

  claim @spilled == old @spilled + drops_lost(old @drips, old @plants)
  claim every drip in @drips { has_come_down(drip, old @drips, @plants) }

  var still_falling = List<Drip>()
  for done, drip in @drips {
    invariant @plants.sum(p => p.water) + still_falling.sum(d => d.drops) + @spilled
      == (old @plants).sum(p => p.water) + @drips[..done].sum(d => d.drops) + old @spilled
    invariant are_arranged_alike(old @plants, @plants)
    invariant every pool, p in old @plants {
      @plants[pool].water
        == min(p.water + drops_landing_in(pool, @drips[..done], old @plants), p.capacity())
    }

    invariant @spilled == old @spilled + drops_lost(@drips[..done], old @plants)

    next_y = drip.y + drip.source.speed
    caught_by = catcher(@plants, drip.x, drip.y, next_y)
    prove every pool, p in old @plants { meets(drip, p) == meets(drip, @plants[pool]) }
    prove every pool in 0..@plants.size { lands_in(pool, drip, old @plants) == (caught_by == pool) }

    if caught_by is some(pool) {
      if pour(edit @plants[pool], drip.drops) is some(overflow) { still_falling.push(overflow) }
    } else if next_y > tree.height {
      @spilled += drip.drops
    } else {
      still_falling.push(Drip { ..drip, y: next_y })
    }
  }

  @drips = still_falling
}

// Adds water to a pool, and returns what doesn't fit.
fn pour(edit plant: Plant, drops: Size) -> Drip? {
  require plant.water <= plant.capacity()
  claim plant == Plant { ..old plant, water: plant.water }
  claim plant.water == min(old plant.water + drops, plant.capacity())
  claim plant.water + (result?.drops else 0) == old plant.water + drops

  // Overflow is only ever passed downward.
  claim if result is some(drip) { drip.y > plant.rim_y() and is_at_spout(drip, plant) }
  claim (result is none) == (old plant.water + drops <= plant.capacity())

  kept = min(drops, plant.capacity() - plant.water)
  plant.water += kept
  if kept == drops { return none }
  Drip { source: :leaf, x: plant.spout_x(), y: plant.spout_y(), drops: drops - kept }
}

// The first pool that water meets as it falls from `from_y` to `to_y`.
pub fn catcher(plants: [Plant], x: Int, from_y: Int, to_y: Int) -> Size? {
  claim if result is some(pool) {
    pool < plants.size and plants[pool].is_open_to(x) and from_y < plants[pool].rim_y() <= to_y
  }

  // Water never falls through a pool.
  claim every other, plant in plants {
    if plant.is_open_to(x) and from_y < plant.rim_y() <= to_y {
      result is some(pool) and (plants[pool].rim_y(), other) <= (plant.rim_y(), pool)
    }
  }

  var first: Size? = none
  var lowest_y = to_y
  for pool, plant in plants {
    invariant every other, passed in plants[..pool] {
      if passed.is_open_to(x) and from_y < passed.rim_y() <= to_y {
        first is some(found) and (lowest_y, other) <= (passed.rim_y(), found)
      }
    }

    invariant if first is none { lowest_y == to_y }
    invariant if first is some(found) { plants[found].rim_y() == lowest_y }

    if plant.is_open_to(x) and from_y < plant.rim_y() <= lowest_y {
      first = pool
      lowest_y = plant.rim_y()
    }
  }

  first
}

// The pool that catches this one's overflow, or none if that falls to the forest floor.
pub fn Garden.pool_below(self, pool: Size) -> Size? {
  require pool < @plants.size

  // Water never runs uphill, so it can't go round in a circle.
  claim if result is some(below) { @plants[below].rim_y() > @plants[pool].rim_y() }

  catcher(@plants, @plants[pool].spout_x(), @plants[pool].spout_y(), tree.height)
}

// The number of pools that water passes through from this one, including itself.
pub fn Garden.cascade_from(self, pool: Size) -> Int {
  var length = 1, current = pool
  while @pool_below(current) is some(below) {
    length += 1
    current = below
  }

  length
}
